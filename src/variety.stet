// Keeps a search from spending its whole budget on sketches that are much alike.
//
// To work a town that's shorter than its train, a crew has to break the train up and scatter cars
// that were already in their places. The guide counts all that as going backward, so a search would
// first try every order of those cars, and there are far too many. So a sketch is charged for each
// earlier one with the same outline, and one that's really new gets its turn.
import ./diagram { Direction, TrackId }
import ./effort
import ./goal { Goal }
import ./sketch { Sketch }

// What matters most about a sketch. It leaves out the order of the cars that have nowhere to go.
data Outline {
  track: TrackId,
  heading: Direction,
  load: (Int, Int),  // Roughly how many cars are behind the engine, and ahead of it.
  spotted: Int,  // How many cars stand where they should.
  waiting: List<(TrackId, Int)>,  // For each moving car that stands, its track and the cars there.
  aboard: List<Int> = [],  // For each car that's to be set out, how far it is from the engine.
}

// `is_moving` has the cars that weren't in their places when the search began.
pub type Variety { is_moving: List<Bool>, counts: Map<Outline, Int> }

// These were found by trial, on days with a cramped last town.
const effort_per_repeat = 10 * effort.reversal
const far_from_engine = 3

pub fn Variety.new(start: Sketch, goal: Goal) -> Variety {
  var is_moving = List.filled(goal.places.size, false)
  for car in start.string { is_moving[car] = not goal.is_in_train(car) }
  for spot in start.standing {
    is_moving[spot.car] = goal.places[spot.car] != :track(spot.track)
  }

  Variety { is_moving, counts: Map() }
}

// Counts a sketch, and returns the effort to add to its priority.
pub fn Variety.charge(edit self, sketch: Sketch, goal: Goal) -> Int {
  outline = @outline_of(sketch, goal)
  edit count = @counts.get_or_insert(outline, 0)
  count += 1
  (count - 1) * effort_per_repeat
}

fn Variety.outline_of(self, sketch: Sketch, goal: Goal) -> Outline {
  behind = sketch.engine_index()
  var outline = Outline {
    track: sketch.front_track(),
    heading: sketch.heading,
    load: (roughly(behind), roughly(sketch.string.size - 1 - behind)),
    spotted: sketch.standing.count(spot => goal.places[spot.car] == :track(spot.track)),
    waiting: sketch.standing
      .filter(spot => @is_moving[spot.car])
      .map(spot => (spot.track, sketch.standing.count(other => other.track == spot.track))),
  }

  for index, car in sketch.string {
    if @is_moving[car] and not goal.is_in_train(car) {
      outline.aboard.push((index - behind).clamp(-far_from_engine, far_from_engine))
    }
  }

  outline
}

// Tells counts apart up to four, and then less and less, since one car more matters most in a
// short cut.
fn roughly(cars: Int) -> Int { (4 * cars).isqrt() }
