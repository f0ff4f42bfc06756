import random
import ./conductor
import ./job { Place }
import ./model
import ./obstacles { Blockers }
import ./samples
import ./switchlist

const budget = 200_000

fn obstacles_of(tracks: Str, cars: Str, waybills: Str) -> List<(Text, Obstacle)> {
  job = samples.read(tracks, cars, waybills)
  plan(job, budget).obstacles.map((car, obstacle) => (job.shipments[car].car.name, obstacle))
}

test "cars change places on full spurs that face opposite ways" {
  cars = "on West at 0; engine 50; on Mill at 0; A 100; on Dock at 0; B 100"
  expect obstacles_of(samples.station, cars, "A to Dock; B to Mill").is_empty()
}

test "one car's obstacle doesn't hold up the others" {
  cars = "on West at 0; A 60; B 60; C 110; engine 50"
  expect obstacles_of(samples.station, cars, "A to Mill; B to Mill; C to Dock") == [
    ("C", :too_short([Shortfall { track: 5, needed: 110 }])),
    ("B", :no_room(Shortfall { track: 4, needed: 120 })),
  ]
}

// The tail holds the engine and one car, and the pocket holds one more.
const switchback = "Mill - A 150; Pocket - A 50; Tail A - 100"

test "a car is trapped if there's nowhere to put the cars in front of it" {
  cars = "on Tail at 0; engine 50; on Mill at 0; A 50; B 50; C 50"
  expect obstacles_of(switchback, cars, "A to Pocket")
    == [("A", :blocked(Blockers { cars: [(2, 0), (3, 0)], has_train: false }))]
  expect obstacles_of(switchback, cars, "C to Pocket").is_empty()
}

test "a train that can't finish where it should does its work and comes back" {
  cars = "on West at 0; A 50; B 50; C 50; engine 50"
  job = samples.read(samples.station, cars, "A to Mill; engine to Dock")
  result = plan(job, budget)
  expect result.obstacles
    == Map.of_pairs([(engine, Obstacle.no_room(Shortfall { track: 5, needed: 150 }))])
  expect conductor.follow(job, switchlist.write(job, result).text())
    == [Place.track(0), :track(4), :train, :train]
}

test "a search that runs out of budget says so" {
  job = samples.read(samples.station, "on West at 0; A 50; engine 50", "A to Dock")
  expect plan(job, 3).obstacles.get(1) is some(:gave_up(_))
}

// Compares a plan with every way that the job could have ended.
fn expect_true_obstacles(job: Job) {
  result = plan(job, budget)
  places = conductor.follow(job, switchlist.write(job, result).text())
  wanted = model.wanted_places(job)
  endings = model.all_endings(job)
  if endings.has(wanted) { expect places == wanted }

  for car, obstacle in result.obstacles {
    var with_car = copy places
    with_car[car] = wanted[car]
    expect not endings.has(with_car)
    match obstacle {
      // The track alone is to blame, wherever the other cars go.
      :not_joined(_, _) | :no_runaround | :too_short(_) => expect not endings.any(
        ending => ending[engine] == with_car[engine] and ending[car] == wanted[car]
      )
      :no_room(Shortfall { track, needed }) => {
        ends_there = job.car_ids().filter(
          other => with_car[if with_car[other] is :train { engine } else { other }] == :track(track)
        )
        expect needed == ends_there.sum(other => job.shipments[other].car.length)
        expect needed > job.start.diagram.tracks[track].length
      }
      :blocked(blockers) => expect not blockers.is_empty()
      :gave_up(_) => panic("a job this small is searched in full")
    }
  }
}

test "a car is reported only if no moves at all could add its delivery" (seed: u32) {
  var rng = random.new(seed)
  expect_true_obstacles(samples.tangle(edit rng, 2))
}

test "the same holds with three cars, for which the model is too slow to try many jobs" {
  set_time_limit(120s)
  for seed in 0..30 {
    var rng = random.new(seed)
    expect_true_obstacles(samples.tangle(edit rng, 3))
  }
}
