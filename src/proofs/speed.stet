part of speed

// Entering a step faster never makes the car leave it slower.
proof fn faster_in_is_faster_out(car: Car, step: Step, slow: Int, fast: Int, exit: Int) {
  about can_accelerate(car, step, slow, exit), can_accelerate(car, step, fast, exit)
  claim if slow <= fast and can_accelerate(car, step, slow, exit) {
    can_accelerate(car, step, fast, exit)
  }
}
