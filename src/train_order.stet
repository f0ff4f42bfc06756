// Gets the cars for the finishing track to the ends of the train, outside those that stay coupled.
// There may be nowhere to sort them after the last crossing, so on a line with road tracks each is
// put in its place when it's picked up.
import ./goal { Goal }
import ./job { CarId, Place }
import ./sketch { Sketch }

// Limits how mixed up a stage may leave the train. The cars that ride as far as the finish make two
// blocks, and `blocks` has where each of those cars ends. A joint is where a car of one block
// follows a car of the other, not counting any between them that are set out on the way.
// A gap is where cars for the finishing track are between two that stay coupled.
pub type TrainOrder {
  blocks: List<Place?>,
  pub readonly cuts: List<CarId>,  // The joints at which a quick search may cut the train.
  most_gaps: Int,
}

// A stage that begins at `start` mustn't leave the train more mixed up than it was.
pub fn TrainOrder.no_worse(start: Sketch, goal: Goal) -> TrainOrder {
  blocks: List<Place?> = goal.places.map(
    place => if place is :train or place == :track(goal.finish) { place } else { none }
  )
  TrainOrder {
    blocks,
    cuts: joints_in(blocks, start.string),
    most_gaps: gaps_in(blocks, start.string),
  }
}

// A stage that closes a gap, if there is one. It takes the gap that's nearest to an end of the
// train, which needs only three cuts.
pub fn TrainOrder.one_gap_fewer(start: Sketch, goal: Goal) -> TrainOrder? {
  TrainOrder { blocks, cuts: joints, most_gaps } = TrainOrder.no_worse(start, goal)
  if most_gaps == 0 { return none }
  is_behind = gaps_in(blocks, start.string[..start.engine_index() + 1]) > 0
  cuts = if is_behind { joints.first_items(3) } else { joints.last_items(3) }
  TrainOrder { blocks, cuts: copy cuts, most_gaps: most_gaps - 1 }
}

pub fn TrainOrder.accepts(self, sketch: Sketch) -> Bool {
  gaps_in(@blocks, sketch.string) <= @most_gaps
}

fn gaps_in(blocks: [Place?], string: [CarId]) -> Int {
  var runs = string.filter_map(car => blocks[car])
  runs.dedup()
  runs.count(block => block is :train) - 1
}

// The joints in the string and on every track.
pub fn TrainOrder.joints(self, sketch: Sketch) -> Int {
  var joints = joints_in(@blocks, sketch.string).size
  for row in sketch.standing.chunks_by(spot => spot.track) {
    joints += joints_in(@blocks, row.map(spot => spot.car)).size
  }

  joints
}

// The car that follows each joint.
fn joints_in(blocks: [Place?], row: [CarId]) -> List<CarId> {
  var joints = List<CarId>(), previous: Place? = none
  for car in row {
    block = blocks[car] else continue
    if previous is some(other) and other != block { joints.push(car) }
    previous = block
  }

  joints
}
