// Fills a line with gears. It walks along the line, passes over the gears that are there already,
// and grows a chain wherever it comes to open paper.
import ./chain { Link }
import ./machine { Machine }
import ./sheet { Point }
import ./stroke { Stroke }
import ./wheel { clearance, min_teeth, radius_per_tooth, tooth_reach }

// Paper is open if no teeth are this near, since the smallest gear then fits.
const elbow_room = F64(min_teeth * radius_per_tooth + tooth_reach + clearance)

// A line that starts or stops this near a gear was meant to touch it.
const snap = 420.0

pub data Packed { machine: Machine }

type Packer {
  stroke: Stroke,
  machine: Machine,
  // How far along the stroke the walk has come.
  at: Size = 0,
}

pub fn pack(machine: Machine, trail: [Point]) -> Packed {
  var packer = Packer { stroke: Stroke(trail), machine }
  while packer.at < packer.stroke.points.size {
    packer.step()
    packer.at += 1
  }

  Packed { machine: packer.machine }
}

fn Packer.step(edit self) {
  if @machine.gears_near(@stroke.points[@at], elbow_room).is_empty() { @grow_chain() }
}

fn Packer.grow_chain(edit self) {
  var links = @first_links()
  if links.is_empty() { return }
  while links[links.size - 1].next(@stroke) is some(link) { links.push(link) }
  @machine = links[links.size - 1].machine
  @at = links[links.size - 1].at
}

// A chain starts from an old gear if there's one nearby, and that gear is then its first link.
fn Packer.first_links(self) -> List<Link> {
  nearby = @machine.gears_near(@stroke.points[@at], snap)
  for tip in nearby {
    root = Link { machine: @machine, tip, at: @at }
    if root.sprout(@stroke) is some(link) { return [root, link] }
  }

  if nearby.is_empty() and chain.plant(@machine, @stroke, @at) is some(link) { return [link] }
  []
}
