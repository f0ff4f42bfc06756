import random
import ./budget { steps_per_effort }
import ./conductor
import ./full_day { expect_all_delivered }
import ./inspector
import ./job { Place }
import ./model
import ./obstacles { Blocker, Blockers }
import ./samples
import ./switchlist

// This is a tenth of the default effort, and is enough to search a small job in full.
const full_search = 200_000

fn obstacles_of(tracks: Str, cars: Str, waybills: Str) -> List<(Text, Obstacle)> {
  job = samples.read(tracks, cars, waybills)
  plan(job, full_search).obstacles.map((car, obstacle) => (job.shipments[car].car.name, obstacle))
}

test "cars change places on full spurs that face opposite ways" {
  cars = "on West at 0; engine 50; on Mill at 0; A 100; on Dock at 0; B 100"
  expect obstacles_of(samples.station, cars, "A to Dock; B to Mill").is_empty()
}

fn undelivered(tracks: Str, cars: Str, waybills: Str) -> List<Text> {
  obstacles_of(tracks, cars, waybills).map(((name, _)) => name).sorted()
}

test "two cars change places, though others want the same track" {
  tracks = "Lead - A 200; Stub A - 100; Yard A - 200; Mill A - 100"
  cars = "on Yard at 0; engine 50; BIG 100; IN 50; on Mill at 0; OUT 50; B 50; on Stub at 0; C 50"
  expect undelivered(tracks, cars, "BIG to Mill; IN to Mill; C to Mill; OUT to Yard")
    == ["BIG", "C"]
}

test "two cars change places, when one lacks room and the other is in its way" {
  tracks = "West - A 100; East B - 100; Main A B 200; Siding A B 100; Shed A - 50; Mill - B 50"
  cars = "on Shed at 0; engine 50; on East at 0; A 50; on Mill at 0; B 50; on West at 0; C 50"
  waybills = "A to Shed; B to West; C to Mill; D to West"
  expect undelivered(tracks, "{cars}; on Main at 0; D 50", waybills) == ["A", "D"]
}

test "the engine gets to its finish, when a car has to take its place for that" {
  tracks = "Lead - A 150; Start A - 100; Finish A - 100; Mill A - 100; Pocket A - 50"
  cars = "on Start at 0; engine 50; A 50; on Mill at 0; B 100; on Finish at 0; C 100"
  waybills = "engine to Finish; A to Mill; B to Start; C to Start"
  expect not undelivered(tracks, cars, waybills).has("engine")
}

test "one car's obstacle doesn't hold up the others" {
  cars = "on West at 0; A 60; B 60; C 110; engine 50"
  expect obstacles_of(samples.station, cars, "A to Mill; B to Mill; C to Dock") == [
    ("C", :too_short([Shortfall { track: 5, needed: 110 }])),
    ("B", :no_room(Shortfall { track: 4, needed: 120 })),
  ]
}

// The tail holds the engine and one car, and the pocket holds one more.
const switchback = "Mill - A 150; Pocket - A 50; Tail A - 100"

test "a car is trapped if there's nowhere to put the cars in front of it" {
  cars = "on Tail at 0; engine 50; on Mill at 0; A 50; B 50; C 50"
  expect obstacles_of(switchback, cars, "A to Pocket")
    == [("A", :trapped([Blocker { car: 2, track: 0 }, Blocker { car: 3, track: 0 }], none))]
  expect obstacles_of(switchback, cars, "C to Pocket").is_empty()

  // With a second pocket, it takes both cars to stop it.
  expect obstacles_of("{switchback}; Dock - A 50", cars, "A to Pocket") == [
    (
      "A",
      :blocked(Blockers {
        cars: [Blocker { car: 2, track: 0 }, Blocker { car: 3, track: 0 }],
        has_train: false,
      }),
    ),
  ]
}

test "a car behind one that can never come out is trapped, however many others there are" {
  tracks = "{samples.station}; Lead A C 100; Tail C - 115; Pit - C 150"
  train = "on West at 0; D 41; E 42; F 43; G 44; H 45; engine 60"
  expect obstacles_of(tracks, "{train}; on Pit at 0; A 50; LONG 70", "A to train; H to Mill")
    == [("A", :trapped([Blocker { car: 7, track: 8 }], none))]
}

test "a train that can't finish where it should does its work and comes back" {
  cars = "on West at 0; A 50; B 50; C 50; engine 50"
  job = samples.read(samples.station, cars, "A to Mill; engine to Dock")
  result = plan(job, full_search)
  expect result.obstacles
    == Map.of_pairs([(engine, Obstacle.no_room(Shortfall { track: 5, needed: 150 }))])
  expect conductor.follow(job, switchlist.write(job, result).text())
    == [Place.track(0), :track(4), :train, :train]
}

test "a car that's in the engine's way is given room on the finishing track" {
  tracks = "Start - A 100; Tail C - 50; Main A B 100; Lead B C 100; Mill - A 100; Finish - B 150"
  cars =
    "on Start at 0; engine 50; on Mill at 0; A 50; B 50; on Finish at 0; C 50; on Main at 0; D 50"
  waybills = "engine to Finish; A to train; B to Finish; D to Finish"
  expect undelivered(tracks, cars, waybills) == ["A", "B"]
}

test "a search that runs out of budget says so" {
  job = samples.read(samples.station, "on West at 0; A 50; engine 50", "A to Dock")
  expect plan(job, 3).obstacles.get(1) is some(:gave_up(_))
}

test "when a search gives up, its blockers allow for the deliveries that are made after that" {
  tracks = "T0 - A 2; T1 D - 5; T2 A B 4; T3 B C 3; T4 C D 4; T5 A D 6; T6 B C 3"
  cars = "on T5 at 0; engine 1; on T1 at 0; W 2; X 2; on T6 at 0; Y 3; on T2 at 0; Z 1"
  expect plan(samples.read(tracks, cars, "Y to train; Z to train"), 5000).obstacles.values() == [
    :gave_up(Blockers {
      cars: [Blocker { car: 1, track: 1 }, Blocker { car: 2, track: 1 }],
      has_train: true,
    }),
  ]
}

// Compares a plan with every way that the job could have ended.
fn expect_true_obstacles(job: Job) {
  result = plan(job, full_search)
  places = conductor.follow(job, switchlist.write(job, result).text())
  wanted = model.wanted_places(job)
  endings = model.all_endings(job)
  if endings.has(wanted) { expect places == wanted }

  for car, obstacle in result.obstacles {
    var with_car = copy places
    with_car[car] = wanted[car]
    expect not endings.has(with_car)
    match obstacle {
      // The track alone is to blame, wherever the other cars go.
      :out_of_service(_) | :not_joined(_, _) | :no_runaround | :too_short(_) | :road_rules(_) =>
        expect not endings.any(
          ending => ending[engine] == with_car[engine] and ending[car] == wanted[car]
        )
      :no_room(Shortfall { track, needed }) | :trapped(_, some(Shortfall { track, needed })) => {
        ends_there = job.car_ids().filter(
          other => with_car[if with_car[other] is :train { engine } else { other }] == :track(track)
        )
        expect needed == ends_there.sum(other => job.shipments[other].car.length)
        expect needed > job.start.diagram.tracks[track].length
      }
      :trapped(cars, none) => expect not cars.is_empty()
      :blocked(blockers) => expect not blockers.is_empty()
      :gave_up(_) => panic("a job this small is searched in full")
    }
  }
}

test "a car is reported only if no moves at all could add its delivery" (seed: u32) {
  var rng = random.new(seed)
  expect_true_obstacles(samples.tangle(edit rng, 2))
}

// The model is too slow to try many of these jobs.
test "with three cars too, a car is reported only if no moves at all could add its delivery" {
  set_time_limit(120s)
  for seed in 0..30 {
    var rng = random.new(seed)
    expect_true_obstacles(samples.tangle(edit rng, 3))
  }
}

// Searches in full for each way of adding some of the reported cars to what the plan delivers.
fn expect_nothing_more_to_deliver(job: Job) {
  result = plan(job, steps_per_effort)
  ending = conductor.follow(job, switchlist.write(job, result).text())
  wanted = model.wanted_places(job)
  reported = result.obstacles.keys()
  for bits in 1..1 << reported.size {
    var places = copy ending
    for index, car in reported {
      if ((bits >> index) & 1) == 1 { places[car] = wanted[car] }
    }

    :track(finish) = replace(edit places[engine], :train) else panic("the engine ends on a track")
    goal = Goal { places, finish }
    if room.spare_feet(job, goal).any(feet => feet < 0) { continue }
    var budget = Budget.new(job, steps_per_effort)
    expect Searcher.new(job, finish).find(edit budget, Progress { sketch: Sketch.new(job) }, goal)
      is :impossible
  }
}

test "no cars are reported that could have been delivered together" (seed: u32) {
  var rng = random.new(seed)
  expect_nothing_more_to_deliver(samples.tangle(edit rng, 4))
}

// Most of these cars need another's room.
test "in a crowded yard, no cars are reported that could have been delivered together" {
  set_time_limit(120s)
  for seed in 0..300 {
    var rng = random.new(seed)
    expect_nothing_more_to_deliver(samples.crowded_yard(edit rng))
  }
}

// Returns the obstacles that it has checked.
fn inspect(job: Job, steps: Int) -> List<Obstacle> {
  result = plan(job, steps)
  list = switchlist.write(job, result)
  ending = conductor.follow(job, list.text())
  for car, obstacle in result.obstacles {
    line = list.report.first_where(each => each.starts_with("  {job.shipments[car].car.name} to "))
      else panic("a car with an obstacle is reported")
    inspector.expect_right_obstacle(job, ending, car, obstacle, line)
  }

  result.obstacles.values()
}

test "each obstacle is the right one, even if searches give up" (seed: u32) {
  var rng = random.new(seed)
  job = samples.tangle(edit rng, 5)
  for steps in [200, 5000] { _ = inspect(job, steps) }
}

test "the drawn jobs meet every kind of obstacle" {
  set_time_limit(120s)
  var found = List<Obstacle>()
  for seed in 0..600 {
    var rng = random.new(seed)
    found.append(inspect(samples.tangle(edit rng, 5), if seed % 10 == 0 { 20 } else { 5000 }))
  }

  expect found.count(each => each is :not_joined(_, _)) >= 5
  expect found.count(each => each is :no_runaround) >= 5
  expect found.count(each => each is :too_short([_])) >= 5
  expect found.count(each => each is :too_short([_, _, ..])) >= 5
  expect found.count(each => each is :trapped(_, none)) >= 5
  expect found.count(each => each is :trapped(_, some(_))) >= 5
  expect found.count(each => each is :no_room(_)) >= 5
  expect found.count(each => each is :blocked(_)) >= 5
  expect found.count(each => each is :gave_up(_)) >= 5
}

test "more effort is never advised where one other car is enough to stop a delivery" {
  set_time_limit(480s)
  var found = List<Obstacle>()
  for seed in 0..400 {
    var rng = random.new(seed)
    found.append(inspect(samples.tangle(edit rng, 5), 3))
  }

  expect found.count(each => each is :trapped(_, _)) >= 5
  expect found.count(each => each is :gave_up(_)) >= 5
}

test "with road tracks, a car is reported only if no moves at all could add its delivery" (
  seed: u32,
) {
  var rng = random.new(seed)
  expect_true_obstacles(samples.road_tangle(edit rng, 2))
}

test "with road tracks, no cars are reported that could have been delivered together" (seed: u32) {
  var rng = random.new(seed)
  expect_nothing_more_to_deliver(samples.road_tangle(edit rng, 4))
}

test "with road tracks, each obstacle is the right one" {
  set_time_limit(120s)
  var found = List<Obstacle>()
  for seed in 0..600 {
    var rng = random.new(seed)
    found.append(inspect(samples.road_tangle(edit rng, 4), 5000))
  }

  expect found.count(each => each is :road_rules([_])) >= 5
  expect found.count(each => each is :road_rules([_, _, ..])) >= 1
  expect found.count(each => each is :trapped(_, _)) >= 5
  expect found.count(each => each is :blocked(_)) >= 5
}

test "a car isn't taken across a road track if another could then never come back" {
  tracks = "Yard - A 500; Line A B 9000 road; East B - 500; Mill - B 100"
  job = samples.read(tracks, "on Yard at 0; CAB 30; BOX 50; engine 60", "BOX to Mill")
  _ = expect_all_delivered(job, full_search)
}

const no_runaround =
  "Yard - A 900; Line A B 9000 road; Main B C 600; East C - 900; Dock B - 200; Mill - C 200"

const six_cars = "C1 41; C2 42; C3 43; C4 44; C5 45; C6 46"

test "a car that stays in the train is seen to stop another, however long the train is" {
  (train, waybill, name) = each(
    ("{six_cars}; BOX 50; CAB 30; engine 60", "BOX to Mill", "BOX"),
    ("{six_cars}; engine 60; CAB 30", "engine to East", "engine"),
  )
  expect obstacles_of(no_runaround, "on Yard at 0; {train}", waybill)
    == [("{name}", :blocked(Blockers { cars: [], has_train: true }))]
}

test "with no runaround, the engine leaves its train to fetch cars, and ends between them" {
  job = samples.read(
    no_runaround,
    "on Yard at 0; {six_cars}; BOX 50; engine 60; on Dock at 0; A 50; B 51; C 52",
    "BOX to Mill; A to train; C to train",
  )
  _ = expect_all_delivered(job, full_search)
}

test "a train that's longer than a road track backs up without crossing it" {
  tracks = "Yard - A 500; Mill - A 100; Lead A B 20; Line B C 30 road; East C - 500"
  job = samples.read(tracks, "on Yard at 0; BOX 50; engine 60", "BOX to Mill")
  _ = expect_all_delivered(job, full_search)
}

test "a car can't be left on one road track while the engine just fills the next" {
  tracks = "West - A 600; Main A B 700; Line1 B C 300 road; Line2 C D 200 road; Loop A D 700; Dock D - 200; Mill - B 800"
  cars = "on Dock at 0; engine 200; on Mill at 100; BOX 200"
  expect obstacles_of(tracks, cars, "engine to Loop; BOX to Dock") is [("BOX", :road_rules(_))]
}

test "with short road tracks, a car that's said to be stopped really is" {
  set_time_limit(120s)
  for seed in 0..200 {
    var rng = random.new(seed)
    job = samples.road_tangle(edit rng, 2, are_short: true)
    result = plan(job, full_search)
    places = conductor.follow(job, switchlist.write(job, result).text())
    endings = model.all_endings(job)
    for car, obstacle in result.obstacles {
      var with_car = copy places
      with_car[car] = model.wanted_places(job)[car]
      expect obstacle is :gave_up(_) or not endings.has(with_car)
    }
  }
}

test "with tracks closed, a car is reported only if no moves on the others could deliver it" (
  seed: u32,
) {
  var rng = random.new(seed)
  job = if each(false, true) {
    samples.road_tangle(edit rng, 2)
  } else {
    samples.tangle(edit rng, 2)
  }

  expect_true_obstacles(samples.with_closures(edit rng, job))
}

test "with tracks closed, each obstacle is the right one" {
  set_time_limit(120s)
  var found = List<Obstacle>()
  for seed in 0..1200 {
    var rng = random.new(seed)
    job = if seed % 2 == 0 { samples.road_tangle(edit rng, 4) } else { samples.tangle(edit rng, 5) }
    found.append(
      inspect(samples.with_closures(edit rng, job), if seed % 5 == 0 { 3 } else { 5000 })
    )
  }

  expect found.count(each => each is :out_of_service(_)) >= 5
  expect found.count(each => each is :not_joined(_, _)) >= 5
  expect found.count(each => each is :no_runaround) >= 5
  expect found.count(each => each is :too_short(_)) >= 5
  expect found.count(each => each is :road_rules(_)) >= 1
  expect found.count(each => each is :trapped(_, _)) >= 5
  expect found.count(each => each is :no_room(_)) >= 5
  expect found.count(each => each is :blocked(_)) >= 5
  expect found.count(each => each is :gave_up(_)) >= 5
}

// At the default effort, that many steps take half a minute or less.
test "a hard day of up to six towns takes no more steps than a dozen searches" {
  set_time_limit(120s)
  var rng = random.new(each(0..6))
  job = samples.cramped_turn(edit rng)
  var budget = Budget.new(job, full_search)
  _ = last_draft(edit budget, job)
  expect budget.spent <= 12 * full_search
}
