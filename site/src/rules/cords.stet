// The cords that are tangled under the paper. One feeds the machine, and the others are decoys.
import random
import ./invention { Invention }
import ./sheet { Point, distance, point }

pub type Appliance = motor | lamp | kettle | radio

// A cord runs from its appliance to its plug, and then straight off the sheet, heading `outward`.
pub data Cord { key appliance: Appliance, route: List<Point>, outward: Point }

pub fn Cord.plug(self) -> Point { @route[@route.size - 1] }

// The same invention always has the same cords, so that friends get the same hunt.
pub fn lay(invention: Invention) -> List<Cord> {
  driven = invention.driven_gear() else return []
  var rng = random.new(invention.seed)
  var exits = [point(1.0, 0.0), point(0.0, 1.0), point(-1.0, 0.0), point(0.0, -1.0)]
  rng.shuffle(edit exits)
  var taken: List<Point> = [driven.wheel.center()]
  var cords = List<Cord>()
  for i, appliance in Appliance.all {
    start = if appliance == :motor {
      driven.wheel.center()
    } else {
      open_spot(edit rng, edit taken)
    }

    bends = [open_spot(edit rng, edit taken), open_spot(edit rng, edit taken)]
    plug = by_edge(exits[i], 1.5 * rng.float() - 0.75)
    route = rounded([start, bends[0], bends[1], plug - exits[i] * 1500.0, plug])
    cords.push(Cord { appliance, route, outward: exits[i] })
  }

  cords
}

const middle = point(F64(sheet.width / 2), F64(sheet.height / 2))

// `along` goes from -1 to 1 between that edge's corners.
fn by_edge(outward: Point, along: F64) -> Point {
  middle + (outward + outward.perpendicular() * along).times(middle) - outward * 650.0
}

// Of a few random places, takes the one that's farthest from all those taken before.
fn open_spot(edit rng: random.Rng, edit taken: List<Point>) -> Point {
  var best = middle, most_room = 0.0
  for _ in 0..6 {
    spot = middle.times(point(0.25 + 1.5 * rng.float(), 0.4 + 1.2 * rng.float()))
    var room = F64.infinity()
    for other in taken { room = min(room, distance(spot, other)) }
    if room > most_room {
      best = spot
      most_room = room
    }
  }

  taken.push(best)
  best
}

// Cuts off the corners again and again, until the line is a curve.
fn rounded(take corners: List<Point>) -> List<Point> {
  for _ in 0..5 {
    var cut: List<Point> = [corners[0]]
    for i in 1..corners.size {
      cut.extend([corners[i - 1].mix(corners[i], 0.25), corners[i - 1].mix(corners[i], 0.75)])
    }

    cut.push(corners[corners.size - 1])
    corners = cut
  }

  corners
}
