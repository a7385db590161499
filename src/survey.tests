import ./samples { Sketch, built, left, oval, sample }

test "the center line has no jumps" (sketch: Sketch) {
  survey = Survey.of(built(sketch), :touring, :standing)
  expect survey.line.size == survey.steps.size + 1
  for at in 0..survey.steps.size {
    (from, to) = (survey.line[at], survey.line[at + 1])
    expect 9.99 < (to.x - from.x).hypot(to.y - from.y) < 10.48
  }
}

test "an oval is summed up" {
  // Each half is about 8.2 s of throttle, 3.2 s of braking and 3.9 s in the hairpin.
  survey = Survey.of(oval(10, :tight), :touring, :standing)
  expect survey.closure_text() == "Closed" and survey.clash_text() is none
  expect survey.lap_text() == "925 m in 30.5 s, 2 passing places"
  expect survey.steps_of(PieceRange { first: 1, end: 3 }) == StepRange { first: 40, end: 46 }
}

test "a clash is put down to both of its pieces" {
  survey =
    Survey.of([:straight(3), left, left, :straight(1), left, :straight(2)], :touring, :standing)
  expect survey.clash_text() == "no headroom in 1 square"
  expect survey.has_clash_in(PieceRange { first: 0, end: 1 })
  expect survey.has_clash_in(PieceRange { first: 5, end: 6 })
  expect not survey.has_clash_in(PieceRange { first: 1, end: 5 })
}

test "the sample is a closed circuit with a bridge" {
  survey = sample().survey()
  expect survey.is_closed and survey.clash_text() is none and survey.squares_with(:bridge).size == 1
}
