import ./samples

fn turned_away(cars: Str, waybills: Str) -> List<Text> {
  job = samples.read(samples.station, cars, waybills)
  wanted = job.car_ids()
  goal = admit(job, Goal.nothing_delivered(job, job.finish), wanted)
  expect spare_feet(job, goal).all(feet => feet >= 0)
  wanted
    .filter(car => goal.places[car] != job.shipments[car].destination)
    .map(car => job.shipments[car].car.name)
}

const train = "on West at 0; engine 50"

expect turned_away("{train}; A 50; B 50", "A to Mill; B to Mill").is_empty()
expect turned_away("{train}; A 50; B 51", "A to Mill; B to Mill") == ["B"]
expect turned_away("{train}; A 51; on Mill at 0; B 50", "A to Mill") == ["A"]
expect turned_away("{train}; A 101; B 100", "A to Mill; B to Mill") == ["A"]

test "cars can change places on full tracks, though a third wants one of them too" {
  cars = "{train}; C 100; on Mill at 0; A 100; on Dock at 0; B 100"
  expect turned_away(cars, "A to Dock; B to Mill; C to Mill") == ["C"]
}

test "a car that has to stay takes the room of one that was to replace it" {
  cars = "{train}; C 100; on Mill at 0; A 100; on Dock at 0; B 100"
  expect turned_away(cars, "A to Dock; C to Mill") == ["C", "A"]
}

test "the train has to fit on the track where it finishes" {
  cars = "{train}; on Mill at 0; A 100; on Dock at 0; B 51"
  expect turned_away(cars, "A to train; B to train; engine to Main") == ["B"]
}
