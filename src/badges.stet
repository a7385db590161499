// Decides where the picture's round badges go, so that one doesn't hide another.
import math { tau }
import ./survey { Point }

// A badge is `stuck` if it should give way, but has no room nearby.
pub type Placement = in_place | moved(Point) | stuck

// Where a badge may move to, best first: so many radii away, and so many sixteenths of a turn from
// east. The diagonals come first, since no straight runs that way.
const distances = [3.0, 4.0, 5.0]
const directions = [2, 6, 10, 14, 0, 4, 8, 12, 1, 3, 5, 7, 9, 11, 13, 15]

// Places a badge for each of `homes`. It gives way to those at `fixed`, and to earlier ones.
// `is_inside` says whether the picture has room for a badge at a point.
pub fn place(
  fixed: [Point],
  homes: [Point],
  radius: F64,
  is_inside: fn(Point) -> Bool,
) -> List<Placement> {
  var placed = Crowd.of(fixed, radius), placements = List<Placement>()

  // A badge that moves keeps clear of later homes too, so that it never pushes another out.
  var taken = Crowd.of(fixed + homes, radius)
  for home in homes {
    if not placed.overlaps(home) {
      placed.add(home)
      placements.push(:in_place)
    } else if nearby(home, radius).first_where(each => is_inside(each) and not taken.overlaps(each))
        is some(spot) {
      placed.add(spot)
      taken.add(spot)
      placements.push(:moved(spot))
    } else {
      placed.add(home)
      placements.push(:stuck)
    }
  }

  placements
}

fn nearby(home: Point, radius: F64) -> List<Point> {
  distances.flat_map(radii => directions.map(sixteenths => {
    (reach, angle) = (radii * radius, tau * F64(sixteenths) / 16.0)
    Point { x: home.x + reach * angle.cos(), y: home.y + reach * angle.sin() }
  }))
}

// The centers of badges, filed by squares one badge wide, as a long track has thousands. Lengths
// are in whole tenths, as the picture writes them, so that rounding can't make two overlap.
type Crowd { diameter: Int, by_square: Map<(Int, Int), Set<(Int, Int)>> }

fn tenths(length: F64) -> Int {
  (10.0 * length).round().to_int() else panic("a track's size is finite")
}

fn Crowd.of(centers: [Point], radius: F64) -> Crowd {
  var crowd = Crowd { diameter: 2 * tenths(radius), by_square: Map() }
  for center in centers { crowd.add(center) }
  crowd
}

fn Crowd.add(edit self, center: Point) {
  (x, y) = (tenths(center.x), tenths(center.y))
  @by_square.get_or_insert((x.floor_div(@diameter), y.floor_div(@diameter)), Set()).add((x, y))
}

fn Crowd.overlaps(self, center: Point) -> Bool {
  (x, y) = (tenths(center.x), tenths(center.y))
  for across in [0, -1, 1] {
    for up in [0, -1, 1] {
      others =
        @by_square.get((x.floor_div(@diameter) + across, y.floor_div(@diameter) + up)) else continue
      if others.any(other => (other.0 - x).pow(2) + (other.1 - y).pow(2) < @diameter.pow(2)) {
        return true
      }
    }
  }

  false
}
