import ./diagram

const west = 0
const main = 1
const siding = 2
const east = 3

fn span(track: TrackId, from: Int, to: Int) -> Span { Span { track, west: from, east: to } }

fn cars(names: [Str]) -> List<Car> { names.map(name => Car { name, length: 50 }) }

// Two cars and an engine, about to enter a runaround.
fn station(main_length: Int) -> Railroad {
  tracks = diagram.parse("West - A 200\nMain A B {main_length}\nSiding A B 100\nEast B - 50")
  Railroad.new(tracks, Cut { span: span(west, 50, 200), cars: cars(["A", "B", "engine"]) })
}

test "the engine runs around its cars" {
  var railroad = station(100)
  railroad.apply(:run(:east, [span(main, 0, 100), span(east, 0, 50)]))
  railroad.apply(:uncouple(:west, 2))
  expect railroad.standing == [Cut { span: span(main, 0, 100), cars: cars(["A", "B"]) }]
  railroad.apply(:run(:west, [span(siding, 0, 100), span(west, 150, 200)]))
  railroad.apply(:couple(:east, main))
  expect railroad.train == cars(["engine", "A", "B"]) and railroad.standing.is_empty()
}

test "cars can't be left a foot over a switch" {
  var railroad = station(99)
  railroad.apply(:run(:east, [span(main, 0, 99), span(east, 0, 50)]))
  expect railroad.apply(:uncouple(:west, 2)) fails :not_in_the_clear
}

test "a standing car stops the train, and moves once it's coupled" {
  var railroad = station(100)
  railroad.place(Cut { span: span(main, 20, 70), cars: cars(["C"]) })
  expect railroad.apply(:run(:east, [span(main, 0, 21)])) fails :cars_in_the_way
  expect railroad.apply(:couple(:east, main)) fails :nothing_to_couple
  railroad.apply(:run(:east, [span(main, 0, 20)]))
  expect railroad.apply(:couple(:west, main)) fails :nothing_to_couple
  railroad.apply(:couple(:east, main))
  railroad.apply(:run(:east, [span(main, 70, 100)]))
  expect railroad.train == cars(["A", "B", "engine", "C"])
  expect railroad.footprint.spans == [span(west, 100, 200), span(main, 0, 100)]
}

expect station(100).apply(:run(:east, [span(east, 0, 50)])) fails :no_track
expect station(100).apply(:uncouple(:east, 1)) fails :needs_engine
expect station(100).apply(:uncouple(:west, 3)) fails :needs_engine

test "cars can't be placed on other cars or past the end of a track" {
  var railroad = station(100)
  railroad.place(Cut { span: span(main, 0, 50), cars: cars(["C"]) })
  car = cars(["D"])
  expect railroad.place(Cut { span: span(main, 49, 99), cars: car }) fails :cars_in_the_way
  expect railroad.place(Cut { span: span(west, 1, 51), cars: car }) fails :cars_in_the_way
  expect railroad.place(Cut { span: span(main, 51, 101), cars: car }) fails :not_in_the_clear
}

const line1 = 1
const town = 2
const line2 = 3

// A train that has run out onto the first of two road tracks, as far as its east end.
fn on_the_road(train: [Str]) -> Railroad {
  tracks = diagram.parse(
    "West - A 200\nLine1 A B 500 road\nTown B C 200\nLine2 C D 500 road\nEast D - 200"
  )
  var railroad =
    Railroad.new(tracks, Cut { span: span(west, 200 - 50 * train.size, 200), cars: cars(train) })
  railroad.apply(:run(:east, [span(line1, 0, 500)]))
  railroad
}

test "a train may come back off a road track either end first, but crosses it engine first" {
  (train, may_cross) = each((["A", "engine"], true), (["engine", "A"], false))
  expect on_the_road(train).apply(:run(:west, [span(line1, 0, 400), span(west, 0, 200)])) succeeds
  across: Move = :run(:east, [span(town, 0, 1)])
  if may_cross {
    expect on_the_road(train).apply(across) succeeds
  } else {
    expect on_the_road(train).apply(across) fails :road_rules
  }
}

test "a train that has crossed can't shove back, though it never got clear of the road track" {
  var railroad = on_the_road(["A", "engine"])
  railroad.apply(:run(:east, [span(town, 0, 1)]))
  railroad.apply(:run(:west, [span(line1, 0, 401)]))
  expect railroad.apply(:run(:west, [span(west, 199, 200)])) fails :road_rules
}

test "coupling to a car beyond a road track is crossing it" {
  var railroad = on_the_road(["engine", "A"])
  railroad.place(Cut { span: span(town, 0, 50), cars: cars(["B"]) })
  expect railroad.apply(:couple(:east, town)) fails :road_rules
}

test "a train crosses the road track where it has left cars, but no other" {
  var railroad = on_the_road(["A", "engine"])
  railroad.apply(:uncouple(:west, 1))
  railroad.apply(:run(:east, [span(town, 0, 200)]))
  expect railroad.apply(:run(:east, [span(line2, 0, 500), span(4, 0, 1)])) fails :road_rules
  expect railroad.apply(:run(:east, [span(line2, 0, 500)])) succeeds
}

// The same station, with one track closed.
fn station_without(closed: TrackId) -> Railroad {
  var tracks = station(100).diagram
  tracks.tracks[closed].is_closed = true
  Railroad.new(tracks, Cut { span: span(west, 50, 200), cars: cars(["A", "B", "engine"]) })
}

expect station_without(west) fails :out_of_service

test "the train can't put a foot on a closed track, or run right through it" {
  expect station_without(main).apply(:run(:east, [span(main, 0, 1)])) fails :out_of_service
  expect station_without(main)
    .apply(:run(:east, [span(main, 0, 100), span(east, 0, 50)])) fails :out_of_service
  expect station_without(east)
    .apply(:run(:east, [span(main, 0, 100), span(east, 0, 1)])) fails :out_of_service
  expect station_without(main)
    .apply(:run(:east, [span(siding, 0, 100), span(east, 0, 50)])) succeeds
}

test "a car on a closed track can't be coupled to, though it's right at the switch" {
  var railroad = station_without(main)
  railroad.place(Cut { span: span(main, 0, 50), cars: cars(["C"]) })
  expect railroad.apply(:couple(:east, main)) fails :out_of_service
}
