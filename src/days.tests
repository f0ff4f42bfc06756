// Whole days of work: first on plain lines, then with switchbacks, and then with road tracks. The
// named ones are in test/days/, where test/days.sh times them.
import random
import ./budget { steps_per_effort }
import ./conductor
import ./full_day { expect_all_delivered }
import ./job { Job }
import ./model
import ./planner
import ./railroad { total_length }
import ./samples
import ./switchlist

const mile = 5280

const day_files = embed "../test/days/"

fn day(name: Str) -> Job {
  [tracks, cars, waybills] = ["tracks", "cars", "waybills"].map(file => {
    (_, bytes) = day_files.first_where(each => each.0 == "{name}/{file}") else panic("no {file}")
    bytes.utf8_lossy()
  }) else panic("there are three files")

  samples.read(tracks, cars, waybills)
}

test "a plain line is worked in one trip, though its pickups are for the yard and the train" {
  set_time_limit(120s)
  expect expect_all_delivered(day("plain_line")).feet_run <= 40 * mile
}

test "a drawn plain line of up to 20 towns is worked in about one trip" {
  set_time_limit(120s)
  towns = each(8..=20)
  var rng = random.new(towns)
  job = samples.plain_turn(edit rng, towns)
  line = job.start.diagram.tracks.filter(track => track.name.starts_with("Line"))

  // Out and back is twice its length, and the switching adds less than that again.
  expect expect_all_delivered(job).feet_run < 4 * line.sum(track => track.length)
}

test "a crew can follow the switchlist for a long line, and it delivers every car" {
  var rng = random.new(each(1, 2))
  _ = expect_all_delivered(samples.branch_line(edit rng, 4), steps_per_effort / 10)
}

test "buried cars come out of deep spurs, and the cars in front are put back" {
  set_time_limit(120s)
  var rng = random.new(each(0..4))
  _ = expect_all_delivered(samples.deep_line(edit rng, 3, is_turn: each(false, true)))
}

test "a town is worked in full, though its runaround and its tail are shorter than the train" {
  set_time_limit(300s)
  var rng = random.new(each(0..6))
  _ = expect_all_delivered(samples.short_tail_turn(edit rng))
}

test "a switchback's dock is served before a car is spotted on its tail" {
  set_time_limit(120s)
  _ = expect_all_delivered(day("switchback"))
}

test "a car that's spotted, or that stays, never shuts off the work behind it" {
  set_time_limit(120s)
  var rng = random.new(each(0..20))
  _ = expect_all_delivered(samples.switchback_turn(edit rng))
}

test "a car rides past its spur to a runaround, and is brought back while the train waits" {
  job = samples.read(
    "Yard - A 500; Line1 A B 9000 road; Main1 B C 300; Dock B - 100; Line2 C D 7000 road; Main2 D E 300; Pass2 D E 300; East E - 500",
    "on Yard at 0; FLAT5 55; BOX7 50; engine 60",
    "BOX7 to Dock; engine to East",
  )
  _ = expect_all_delivered(job, longest_shove: mile)
}

test "a train comes home with the engine at its other end" {
  list = expect_all_delivered(day("three_towns"), longest_shove: mile).list
  expect list.lines().last() is some(finish) and finish.contains("west to east: engine ")
}

test "cars that wait on a road track aren't left at its far end, miles from the work" {
  job = samples.read(
    "Line0 Y W0 15921 road; Pass3 W3 E3 900; Pass1 W1 E1 400; Ind2a - E2 310; Ind0b W0 - 62; Ind1a - E1 124; Ind0a - E0 310; Ind1c W1 - 248; Yard - Y 3000; Ind3a - E3 62; Ind2b W2 - 124; Ind3c - E3 124; Ind3b - E3 62; Main1 W1 E1 400; Main3 W3 E3 900; Main0 W0 E0 900; Pass2 W2 E2 900; Main2 W2 E2 900; Tail E3 - 3000; Ind2c - E2 248; Line3 E2 W3 6106 road; Ind1b W1 - 124; Line1 E0 W1 22665 road; Line2 E1 W2 10288 road",
    "on Yard at 0; C16 55; C17 55; C14 60; C13 42; C11 60; C10 42; C19 50; C15 50; C12 42; C18 50; engine 60; on Ind0a at 119; C1 60; on Ind1c at 0; C2 50; on Ind2a at 0; C3 42; C4 55; C5 50; C6 42; on Ind2b at 0; C7 50; on Ind3b at 6; C8 55; on Ind3c at 9; C9 60",
    "C3 to train; C4 to train; C5 to train; C9 to train; C10 to Ind0a; C11 to Ind0a; C12 to Ind1a; C13 to Ind1c; C14 to Ind1c; C15 to Ind2a; C16 to Ind2a; C17 to Ind2c; C18 to Ind3a; C19 to Ind3c",
  )
  _ = expect_all_delivered(job, longest_shove: mile)
}

test "an ordinary day on a line with road tracks is delivered in full, in one round trip" {
  set_time_limit(300s)
  var rng = random.new(each(0..8))
  list = expect_all_delivered(samples.road_turn(edit rng, ["train"]), longest_shove: mile).list
  expect list.lines().count(line => line.contains("onto Yard")) == 1
}

test "towns that are close together are still worked one at a time" {
  set_time_limit(300s)
  var rng = random.new(each(0..2))
  job = samples.road_turn(edit rng, ["train"])
  tracks = job.start.diagram.tracks
  roads = List.filled_by(tracks.size, track => track).filter(track => tracks[track].is_road)
  [near, far] = [2000, 8000].map(feet => {
    lengths = tracks.map(track => if track.is_road { feet } else { Int(track.length) })
    spaced = samples.altered(job, lengths, roads, model.wanted_places(job), _ => true)
    expect_all_delivered(spaced, longest_shove: mile).list
  }) else panic("there are two lists")

  expect near.lines().size == far.lines().size
}

test "cars for the yard are sorted from those that stay coupled, before the last crossing" {
  set_time_limit(300s)
  var rng = random.new(each(0..4))
  _ = expect_all_delivered(samples.road_turn(edit rng, ["train", "Yard"]), longest_shove: mile)
}

test "a facing spur in a town with no runaround is served before the train goes there for good" {
  set_time_limit(120s)
  _ = expect_all_delivered(day("no_way_back"))
}

test "a train never passes its last runaround while there's work that it couldn't do after that" {
  set_time_limit(120s)
  var rng = random.new(each(0..30))
  _ = expect_all_delivered(samples.one_way_run(edit rng))
}

test "a long train that can do its work on the way through never goes back over a road" {
  set_time_limit(120s)
  towns = each(2, 3, 4, 5, 6, 8, 12, 20, 30, 40)
  var rng = random.new(towns)
  job = samples.road_run(edit rng, towns)
  plan = planner.plan(job, steps_per_effort)
  expect switchlist.write(job, plan).is_complete()
  var railroad = copy job.start, feet_taken_east = 0
  for move in plan.moves {
    railroad.apply(move)
    :run(heading, ahead) = move else continue
    has_crossed = ahead.any(span => {
      track = job.start.diagram.tracks[span.track]
      track.is_road and span.length() == track.length
    })

    if has_crossed and heading is :east { feet_taken_east = total_length(railroad.train) }

    // The longest runaround holds 800 ft of cars, and the engine is 60 ft.
    if has_crossed and heading is :west { expect feet_taken_east <= 860 }
  }
}

test "if a cramped town would cut the train off, the towns before it are still worked" {
  set_time_limit(120s)
  job = day("cramped_town")
  list = switchlist.write(job, planner.plan(job, steps_per_effort / 10))
  _ = conductor.follow(job, list.text())
  expect list.report.all(line => line.contains("Ind3") or line.contains("Ind4"))
}

test "a car on a lead in a town with no runaround is fetched on the way home" {
  set_time_limit(120s)
  _ = expect_all_delivered(
    samples.read(
      "Lead2 Y2 E2 250; Yard E0 - 2500; East - E2 1500; Ind1a - W1 124; Ind2b - W2 186; Mill1q - Y1 180; Main2 E2 W2 600; Ind2a - W2 186; Mill2p - Y2 180; Main1 E1 W1 900; Mill2q - Y2 180; Mill1p - Y1 180; Line1 W1 E0 2613 road; Pass2 E2 W2 600; Lead1 Y1 W1 250; Ind1b W1 - 124; Line2 W2 E1 9881 road",
      "on Ind2b at 44; C17 40; C16 60; on Ind1b at 23; C7 40; C6 50; on Mill2q at 5; C12 50; on Lead1 at 86; C1 55; on Ind2a at 7; C15 55; C14 50; C13 55; on Mill1p at 20; C5 55; C4 40; on Mill2p at 38; C10 60; C9 50; on Yard at 2185; engine 60; C2 50; C3 40; C11 55; C8 60; C18 50",
      "C15 to train; C10 to train; C7 to train; C4 to train; C12 to train; C13 to train; C1 to train; C6 to train; C3 to Lead1; C9 to train; C18 to Ind2b; C5 to train; C8 to Ind1b; C2 to Lead1; C11 to Mill2p; C17 to train",
    )
  )
}
