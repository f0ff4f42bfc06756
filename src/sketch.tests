import ./samples

const west = 0
const main = 1
const east = 3
const mill = 4
const dock = 5

fn start(cars: Str) -> (Layout, Sketch) {
  job = samples.read(samples.station, cars)
  (Layout.new(job), Sketch.new(job))
}

fn drops_with(motion: Motion, sketch: Sketch, layout: Layout) -> List<Drop> {
  sketch.steps(layout).filter(step => step.motion == motion).filter_map(step => step.drop)
}

test "the first string has every car on the engine's track" {
  (_, sketch) = start("on West at 300; A 50; on Mill at 0; B 50; on West at 0; C 50; engine 50")
  expect sketch.string == [1, engine, 2] and sketch.standing == [Spot { track: mill, car: 3 }]
}

test "a train picks up the nearest car first, and reaches back over the switch" {
  (layout, first) = start("on East at 0; engine 50; on Mill at 0; A 50; B 50")
  var sketch = first
  sketch.apply(layout, Step { motion: :reverse })
  sketch.apply(layout, Step { motion: :enter(mill) })
  expect sketch
    == Sketch { heading: :west, path: [east, mill], string: [engine, 2, 1], standing: [] }

  // Either car or both can come out, but the far one can't come alone.
  expect drops_with(:reverse, sketch, layout)
    == [Drop { track: mill, count: 1 }, Drop { track: mill, count: 2 }]
  sketch.apply(layout, Step { motion: :reverse, drop: Drop { track: mill, count: 1 } })
  expect sketch.path == [east] and sketch.standing == [Spot { track: mill, car: 1 }]
}

test "only as many cars as fit can be dropped" {
  (layout, first) = start("on West at 0; A 100; B 100; C 1; engine 50")
  var sketch = first
  sketch.apply(layout, Step { motion: :enter(main) })
  expect drops_with(:enter(east), sketch, layout).filter(drop => drop.track == main)
    == [Drop { track: main, count: 1 }, Drop { track: main, count: 2 }]
}

test "cars are dropped only once the rest of the train is clear of them" {
  (layout, sketch) = start("on West at 0; A 50; B 50; C 50; engine 50")
  expect drops_with(:enter(dock), sketch, layout)
    == [Drop { track: west, count: 2 }, Drop { track: west, count: 3 }]
}
