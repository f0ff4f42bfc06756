import ./samples

const west = 0
const main = 1
const east = 3
const mill = 4
const dock = 5

fn start(cars: Str) -> (Layout, Sketch) {
  job = samples.read(samples.station, cars)
  (Layout.new(job), Sketch.new(job))
}

fn drops_with(motion: Motion, sketch: Sketch, layout: Layout) -> List<Drop> {
  sketch.steps(layout).filter(step => step.motion == motion).filter_map(step => step.drop)
}

test "the first string has every car on the engine's track" {
  (_, sketch) = start("on West at 300; A 50; on Mill at 0; B 50; on West at 0; C 50; engine 50")
  expect sketch.string == [1, engine, 2] and sketch.standing == [Spot { track: mill, car: 3 }]
}

test "a train picks up the nearest car first, and reaches back over the switch" {
  (layout, first) = start("on East at 0; engine 50; on Mill at 0; A 50; B 50")
  var sketch = first
  sketch.apply(layout, Step { motion: :reverse })
  sketch.apply(layout, Step { motion: :enter(mill) })
  expect sketch
    == Sketch { heading: :west, path: [east, mill], string: [engine, 2, 1], standing: [] }

  // Either car or both can come out, but the far one can't come alone.
  expect drops_with(:reverse, sketch, layout)
    == [Drop { track: mill, count: 1 }, Drop { track: mill, count: 2 }]
  sketch.apply(layout, Step { motion: :reverse, drop: Drop { track: mill, count: 1 } })
  expect sketch.path == [east] and sketch.standing == [Spot { track: mill, car: 1 }]
}

test "only as many cars as fit can be dropped" {
  (layout, first) = start("on West at 0; A 100; B 100; C 1; engine 50")
  var sketch = first
  sketch.apply(layout, Step { motion: :enter(main) })
  expect drops_with(:enter(east), sketch, layout).filter(drop => drop.track == main)
    == [Drop { track: main, count: 1 }, Drop { track: main, count: 2 }]
}

test "cars are dropped only once the rest of the train is clear of them" {
  (layout, sketch) = start("on West at 0; A 50; B 50; C 50; engine 50")
  expect drops_with(:enter(dock), sketch, layout)
    == [Drop { track: west, count: 2 }, Drop { track: west, count: 3 }]
}

const two_roads = "Yard - A 500; Line1 A B 900 road; Main B C 200; Line2 C D 900 road; East D - 500"

// Whether the train can go on to another track after these steps.
fn can_go_on(cars: Str, steps: [Step]) -> Bool {
  job = samples.read(two_roads, cars)
  layout = Layout.new(job)
  var sketch = Sketch.new(job)
  for step in steps {
    expect sketch.steps(layout).has(step)
    sketch.apply(layout, step)
  }

  sketch.motions(layout) != [:reverse]
}

fn enter(track: TrackId, drop: Drop? = none) -> Step { Step { motion: :enter(track), drop } }

test "a train crosses a road track only with the engine leading, but can always come back" {
  expect can_go_on("on Yard at 0; A 50; engine 50", [enter(1)])
  expect not can_go_on("on Yard at 0; engine 50; A 50", [enter(1)])
  expect can_go_on("on Yard at 0; A 50; engine 50", [enter(1), Step { motion: :reverse }])
}

test "cars that are left on one road track keep the train from crossing another" {
  cars = "on Yard at 0; A 50; engine 50"
  expect can_go_on(cars, [enter(1), enter(2), enter(3, Drop { track: 2, count: 1 })])
  expect not can_go_on(cars, [enter(1), enter(2, Drop { track: 1, count: 1 }), enter(3)])
}

test "a switchback's dock is behind its tail, and nothing is behind a track that has a bypass" {
  job = samples.read(
    "{samples.station}; Lead A C 100; Tail C - 120; Pit - C 180",
    "on West at 0; engine 50",
  )
  layout = Layout.new(job)
  expect layout.behind(7, west) == [8] and layout.behind(6, west) == [7, 8]
  expect [west, main, mill].all(track => layout.behind(track, west).is_empty())
}
