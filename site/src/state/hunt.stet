// The hunt for the plug.
import ../rules/cords { Appliance, Cord }
import ../rules/sheet { Point, distance }
import ./workshop

pub const lens_radius = 1300.0
const plug_reach = 420.0

// The plugs that are out, in the order that they were pulled.
pub var pulled: List<Appliance> = []

pub live laid = cords.lay(workshop.invention)
pub live is_solved = @pulled.has(:motor)

pub fn plug_at(point: Point) -> Cord? {
  @laid.first_where(
    cord => distance(cord.plug(), point) <= plug_reach and not @pulled.has(cord.appliance)
  )
}

pub fn pull(point: Point) {
  claim workshop.invention == old workshop.invention

  if not @is_solved and plug_at(point) is some(cord) { @pulled.push(cord.appliance) }
}

pub fn plug_in() { @pulled = [] }
