// Keeps the cars for the finishing track at the rear of the train, behind those that stay coupled.
// There may be nowhere to sort them after the last crossing, and it's far easier to put each in its
// place when it's picked up.
import ./goal { Goal }
import ./job { CarId, Place }
import ./sketch { Sketch }

// `blocks` has where each car ends, if it rides as far as the finish. A joint is where a car of one
// block follows a car of the other, not counting any between them that are set out on the way.
pub type Blocking { blocks: List<Place?>, pub readonly first_joints: List<CarId> }

// A stage that begins at `start` mustn't leave the train more mixed up than it was.
pub fn Blocking.new(start: Sketch, goal: Goal) -> Blocking {
  blocks: List<Place?> = goal.places.map(
    place => if place is :train or place == :track(goal.finish) { place } else { none }
  )
  Blocking { blocks, first_joints: joints_in(blocks, start.string) }
}

pub fn Blocking.accepts(self, sketch: Sketch) -> Bool {
  joints_in(@blocks, sketch.string).size <= max(@first_joints.size, 1)
}

// The joints in the string and on every track.
pub fn Blocking.joints(self, sketch: Sketch) -> Int {
  var joints = joints_in(@blocks, sketch.string).size
  for row in sketch.standing.chunks_by(spot => spot.track) {
    joints += joints_in(@blocks, row.map(spot => spot.car)).size
  }

  joints
}

// The car that follows each joint.
fn joints_in(blocks: [Place?], row: [CarId]) -> List<CarId> {
  var joints = List<CarId>(), previous: Place? = none
  for car in row {
    block = blocks[car] else continue
    if previous is some(other) and other != block { joints.push(car) }
    previous = block
  }

  joints
}
