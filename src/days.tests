// Whole days at the default effort, which a crew could work in full. test/days.sh times them.
import random
import ./conductor
import ./job { Job }
import ./model
import ./planner
import ./railroad { total_length }
import ./samples
import ./switchlist

const budget = 2_000_000
const mile = 5280

const day_files = embed "../test/days/"

fn day(name: Str) -> Job {
  [tracks, cars, waybills] = ["tracks", "cars", "waybills"].map(file => {
    (_, bytes) = day_files.first_where(each => each.0 == "{name}/{file}") else panic("no {file}")
    bytes.utf8_lossy()
  }) else panic("there are three files")

  samples.read(tracks, cars, waybills)
}

// Returns how many feet the train runs.
fn expect_all_delivered(job: Job) -> Int {
  plan = planner.plan(job, budget)
  expect conductor.follow(job, switchlist.write(job, plan).text()) == model.wanted_places(job)
  plan.moves.sum(move => if move is :run(_, ahead) { ahead.sum(span => span.length()) } else { 0 })
}

test "a plain line is worked in one trip, though its pickups are for the yard and the train" {
  set_time_limit(120s)
  expect expect_all_delivered(day("plain_line")) <= 40 * mile
}

test "so is any such line of up to 20 towns" {
  set_time_limit(120s)
  towns = each(8..=20)
  var rng = random.new(towns)
  job = samples.plain_turn(edit rng, towns)
  line = job.start.diagram.tracks.filter(track => track.name.starts_with("Line"))

  // Out and back is twice its length, and the switching adds less than that again.
  expect expect_all_delivered(job) < 4 * line.sum(track => track.length)
}

test "a switchback's dock is served before a car is spotted on its tail" {
  set_time_limit(120s)
  _ = expect_all_delivered(day("switchback"))
}

test "a car that's spotted, or that stays, never shuts off the work behind it" {
  set_time_limit(120s)
  var rng = random.new(each(0..20))
  _ = expect_all_delivered(samples.switchback_turn(edit rng))
}

test "a facing spur in a town with no runaround is served before the train goes there for good" {
  set_time_limit(120s)
  _ = expect_all_delivered(day("no_way_back"))
}

test "a train never passes its last runaround while there's work that it couldn't do after that" {
  set_time_limit(120s)
  var rng = random.new(each(0..30))
  _ = expect_all_delivered(samples.one_way_run(edit rng))
}

test "a long train that can do its work on the way through never goes back over a road" {
  set_time_limit(120s)
  towns = each(2, 3, 4, 5, 6, 8, 12, 20, 30, 40)
  var rng = random.new(towns)
  job = samples.road_run(edit rng, towns)
  plan = planner.plan(job, budget)
  expect switchlist.write(job, plan).is_complete()
  var railroad = copy job.start, feet_taken_east = 0
  for move in plan.moves {
    railroad.apply(move)
    :run(heading, ahead) = move else continue
    has_crossed = ahead.any(span => {
      track = job.start.diagram.tracks[span.track]
      track.is_road and span.length() == track.length
    })

    if has_crossed and heading is :east { feet_taken_east = total_length(railroad.train) }

    // The longest runaround holds 800 ft of cars, and the engine is 60 ft.
    if has_crossed and heading is :west { expect feet_taken_east <= 860 }
  }
}

test "if a cramped town would cut the train off, the towns before it are still worked" {
  set_time_limit(120s)
  job = day("cramped_town")
  list = switchlist.write(job, planner.plan(job, budget / 10))
  _ = conductor.follow(job, list.text())
  expect list.report.all(line => line.contains("Ind3") or line.contains("Ind4"))
}

test "a car on a lead in a town with no runaround is fetched on the way home" {
  set_time_limit(120s)
  _ = expect_all_delivered(
    samples.read(
      "Lead2 Y2 E2 250; Yard E0 - 2500; East - E2 1500; Ind1a - W1 124; Ind2b - W2 186; Mill1q - Y1 180; Main2 E2 W2 600; Ind2a - W2 186; Mill2p - Y2 180; Main1 E1 W1 900; Mill2q - Y2 180; Mill1p - Y1 180; Line1 W1 E0 2613 road; Pass2 E2 W2 600; Lead1 Y1 W1 250; Ind1b W1 - 124; Line2 W2 E1 9881 road",
      "on Ind2b at 44; C17 40; C16 60; on Ind1b at 23; C7 40; C6 50; on Mill2q at 5; C12 50; on Lead1 at 86; C1 55; on Ind2a at 7; C15 55; C14 50; C13 55; on Mill1p at 20; C5 55; C4 40; on Mill2p at 38; C10 60; C9 50; on Yard at 2185; engine 60; C2 50; C3 40; C11 55; C8 60; C18 50",
      "C15 to train; C10 to train; C7 to train; C4 to train; C12 to train; C13 to train; C1 to train; C6 to train; C3 to Lead1; C9 to train; C18 to Ind2b; C5 to train; C8 to Ind1b; C2 to Lead1; C11 to Mill2p; C17 to train",
    )
  )
}
