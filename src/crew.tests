import random
import ./job { engine }
import ./samples
import ./sketch { Drop }

const east = 3
const mill = 4

// Backs from East into Mill, and comes out again.
fn visit_mill(cars: Str, left_at_mill: Size) -> List<Move> {
  drop = Drop { track: mill, count: left_at_mill }
  steps = [
    Step { motion: :reverse },
    Step { motion: :enter(mill) },
    Step { motion: :reverse, drop },
  ]
  moves_for(samples.read(samples.station, cars), steps, car => car == engine)
}

test "a car is shoved just into the clear, short of one that's standing there" {
  expect visit_mill("on East at 0; A 40; engine 50; on Mill at 0; B 50", 2) == [
    :run(:west, [Span { track: mill, west: 60, east: 100 }]),
    :uncouple(:west, 1),
    :run(:east, []),
  ]
}

test "a standing car is coupled to before it's shoved along" {
  expect visit_mill("on East at 0; A 40; engine 50; on Mill at 40; B 50", 2) == [
    :run(:west, [Span { track: mill, west: 90, east: 100 }]),
    :couple(:west, mill),
    :run(:west, [Span { track: mill, west: 10, east: 40 }]),
    :uncouple(:west, 2),
    :run(:east, []),
  ]
}

test "the train crosses a switch to reach a car that's just beyond it, and again to get clear" {
  expect visit_mill("on East at 0; engine 50; on Mill at 0; A 50; B 50", 1) == [
    :run(:west, []),
    :couple(:west, mill),
    :uncouple(:west, 1),
    :run(:east, [Span { track: east, west: 50, east: 100 }]),
    :uncouple(:west, 1),
  ]
}

test "cars are left on a road track at the end that the train leaves by, however it got there" {
  job = samples.read(
    "Yard - A 500; Line A B 9000 road; East B - 500",
    "on Yard at 0; A 40; engine 50",
  )
  (line, beyond) = (1, 2)
  steps = [Step { motion: :enter(line) }]
    + List.filled(each(0, 2), Step { motion: :reverse })
    + [Step { motion: :enter(beyond), drop: Drop { track: line, count: 1 } }]
  var railroad = copy job.start
  for move in moves_for(job, steps, car => car == engine) { railroad.apply(move) }
  expect railroad.last_cut().span == Span { track: line, west: 8960, east: 9000 }
}

// The names of the cars on a track, from west to east, whether or not they're in the train.
fn names_on(railroad: Railroad, track: TrackId) -> List<Text> {
  var cuts = railroad.standing + [Cut { span: railroad.footprint.end(:west), cars: railroad.train }]
  cuts.retain(cut => cut.span.track == track)
  cuts.sorted_by(cut => cut.span.west).flat_map(cut => cut.cars.map(car => car.name))
}

test "any steps at all can be carried out, and leave the cars as the sketch has them" (seed: u32) {
  var rng = random.new(seed)
  for round in 0..40 {
    job = if round < 20 {
      samples.tangle(edit rng, 7)
    } else {
      samples.road_tangle(edit rng, 7, are_short: round < 35)
    }

    layout = Layout.new(job)
    var sketch = Sketch.new(job), steps = List<Step>()
    for _ in 0..30 {
      if sketch.path.size == 1 {
        expect_same_cars(job, steps, sketch, rng.below(job.shipments.size))
      }

      step = rng.choice(sketch.steps(layout).filter(each => not each.is_doubtful))
        else panic("a train can always reverse")
      sketch.apply(layout, step)
      steps.push(step)
    }
  }
}

fn expect_same_cars(job: Job, steps: [Step], sketch: Sketch, also_kept: CarId) {
  moves = moves_for(job, steps, car => car == engine or car == also_kept)
  for index in 1..moves.size {
    if moves[index - 1] is :run(first, _) and moves[index] is :run(second, _) {
      expect first != second
    }
  }

  var railroad = job.start
  for move in moves { railroad.apply(move) }

  string = if sketch.heading is :east { sketch.string } else { sketch.string.reversed() }
  for track in 0..job.start.diagram.tracks.size {
    standing = sketch.standing.filter(spot => spot.track == track).map(spot => spot.car)
    cars = if track == sketch.front_track() { string } else { standing }
    expect names_on(railroad, track) == cars.map(car => job.shipments[car].car.name)
  }

  engine_at = string.find(engine) else panic("the engine is in the string")
  other_at = string.find(also_kept) else engine_at
  train = string[min(engine_at, other_at)..max(engine_at, other_at) + 1]
  expect railroad.train == train.map(car => job.shipments[car].car)
  expect railroad.footprint.spans.map(span => span.track) == sketch.path
}
