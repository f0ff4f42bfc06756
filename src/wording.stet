// Puts moves into the words that a crew works from.
import ./diagram { Direction }
import ./footprint { Span }
import ./railroad { Car, Move, Railroad }

// Joins words as in "A, B and C".
pub fn listed(words: [Text]) -> Text {
  [.., last] = words else return ""
  if words.size == 1 { last } else { "{words[..words.size - 1].join(", ")} and {last}" }
}

// Lists coupled cars from west to east.
pub fn consist(cars: [Car]) -> Text { cars.map(car => car.name).join(" ") }

// Returns a sentence for each move. It fails if one of them can't be made.
pub fn instructions(start: Railroad, moves: [Move]) -> List<Text> {
  var railroad = copy start, sentences = List<Text>()
  for index, move in moves {
    before = copy railroad
    railroad.apply(move)
    sentences.push(match move {
      :run(direction, ahead) => {
        next = moves.get(index + 1)
        way = route(before, direction, ahead, next)
        stop = stopping_place(railroad, direction, next)
        "{verb(before.train, direction)} {direction.name} {way}, {stop}."
      }
      :couple(side, _) => coupling(before.train, railroad.train, side)
      :uncouple(side, _) => uncoupling(railroad, side)
    })
  }

  sentences
}

fn end_car(cars: [Car], side: Direction) -> Car {
  cars[if side is :west { 0 } else { cars.size - 1 }]
}

fn verb(train: [Car], direction: Direction) -> Str {
  if train.size == 1 {
    "Run light"
  } else if end_car(train, direction).is_engine() {
    "Pull"
  } else {
    "Shove"
  }
}

// Names each track that the train enters, so that the crew can line the switches.
fn route(before: Railroad, direction: Direction, ahead: [Span], next: Move?) -> Text {
  tracks = before.diagram.tracks
  first = before.footprint.end(direction).track
  var reached = ahead.map(span => span.track)
  reached.dedup()
  if next is some(:couple(side, track)) and side == direction { reached.push_unique(track) }
  entered = reached.filter(track => track != first).map(track => tracks[track].name)
  match entered {
    [] => "along {tracks[first].name}"
    [last] => "onto {last}"
    [.., last] => "through {listed(entered[..entered.size - 1])} onto {last}"
  }
}

// A diagram leaves out the length of its switches, so a run is told by where it ends, and not by
// how far it goes.
fn stopping_place(after: Railroad, direction: Direction, next: Move?) -> Text {
  var then = copy after
  if next is some(move) { then.apply(move) }
  if next is some(:couple(side, _)) and side == direction {
    car = end_car(added(after.train, then.train, side), side.opposite())
    return "up to {car.name}"
  }

  if next is some(:uncouple(_, _)) { return "to spot {left_cars(then)}" }

  rear = after.footprint.end(direction.opposite())
  track = after.diagram.tracks[rear.track]
  feet_in = if direction is :east { rear.west } else { track.length - rear.east }
  if feet_in == 0 and track.switch_at(direction.opposite()) is some(switch) {
    "until clear of switch {switch}"
  } else {
    "until the rear is {feet_in} ft into {track.name}"
  }
}

// The cars that a coupling has added to the train.
fn added(before: [Car], after: [Car], side: Direction) -> List<Car> {
  if side is :west { copy after[..after.size - before.size] } else { copy after[before.size..] }
}

fn coupling(before: [Car], after: [Car], side: Direction) -> Text {
  cars = added(before, after, side)
  joint = "Couple {end_car(before, side).name} to {end_car(cars, side.opposite()).name}"
  if cars.size == 1 { "{joint}." } else { "{joint}, picking up {consist(cars)}." }
}

fn uncoupling(after: Railroad, side: Direction) -> Text {
  left = end_car(after.last_cut().cars, side.opposite())
  "Uncouple {end_car(after.train, side).name} from {left.name}, leaving {left_cars(after)}."
}

// The cars that were uncoupled last, and where they stand, as the cars file would put it.
fn left_cars(railroad: Railroad) -> Text {
  cut = railroad.last_cut()
  "{consist(cut.cars)} on {railroad.diagram.tracks[cut.span.track].name} at {cut.span.west} ft"
}
