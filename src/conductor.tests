// Carries out a printed switchlist on the model railroad, going only by its words.
import ./job { Job, Place }
import ./model { Cell, World, number_of }

// Returns where the cars end up, having checked that the undelivered ones are reported and are back
// where they began. That goes for the engine too. No shove may be of more feet than
// `longest_shove`.
pub fn follow(job: Job, switchlist: Str, longest_shove: Int? = none) -> List<Place> {
  var world = World.new(job), reported = List<Int>(), was_east = false
  for line in switchlist.lines() {
    words: List<Text> = line.words().map(word => word.trim_chars(ascii_set(",.:")))
    match words {
      [_, "Run", "light", way, ..] | [_, "Pull" | "Shove", way, ..] => {
        was_east = way == "east"
        expect (words[1] == "Shove") == (world.end_car(was_east) != 0)
        before = world.end(was_east)
        feet = run(edit world, job, was_east, words)
        if words[1] == "Shove" and longest_shove is some(most) { expect feet <= most }

        // It runs out on a road track only until it's clear of the switch, or up to some cars.
        front = world.end(was_east)
        if front != before
            and world.is_in_the_clear()
            and job.start.diagram.tracks[front.track].is_road {
          expect rear_feet_in(world, job, was_east) == 0 or words.has("up")
        }
      }
      [_, "Couple", ours, "to", ..] => {
        expect world.end_car(was_east) == number_of(job, ours)
        couple(edit world, job, was_east, if words.size > 5 { words[7..] } else { words[4..] })
      }
      [_, "Uncouple", ..] => uncouple(edit world, job, words)
      ["Start" | "Finish", "on", track, "at", foot, ..] => {
        expect world.end(false) == cell_at(job, track, foot) and world.is_in_the_clear()
        expect world.train == words[10..].map(name => number_of(job, name))
      }
      [name, "to", ..] => reported.push(number_of(job, name))
      else => expect words.is_empty() or line == "No moves." or line == "Not delivered:"
    }
  }

  places = world.places()
  starts = World.new(job).places()
  for car, wanted in model.wanted_places(job) {
    expect reported.has(car) == (places[car] != wanted)
    if places[car] != wanted { expect places[car] == starts[car] }
  }

  places
}

fn track_named(job: Job, name: Str) -> Int? {
  job.start.diagram.tracks.find_where(track => track.name == name)
}

fn cell_at(job: Job, track: Str, foot: Str) -> Cell {
  Cell {
    track: track_named(job, track) else panic("no track is named {track}"),
    foot: foot.to_int() else panic("{foot} isn't a number"),
  }
}

// Returns how many feet it has gone.
fn run(edit world: World, job: Job, is_east: Bool, words: [Text]) -> Int {
  stop =
    words.find_where(word => word == "up" or word == "to" or word == "until") else panic("no stop")
  var route = words[..stop].filter_map(word => track_named(job, word))
  if words.has("along") { expect route.pop() == world.end(is_east).track }

  var feet = 0
  loop {
    ahead = world.cells_beyond(job, is_east)
      .first_where(cell => cell.track == world.end(is_east).track or route.first() == cell.track)
    if words[stop..] is ["up", "to", name] {
      if ahead is some(cell) and world.car_on(job, cell) == number_of(job, name) { return feet }
    } else if route.is_empty() and has_arrived(world, job, is_east, words[stop..]) {
      return feet
    }

    next = ahead else panic("the train ran off the track")
    expect world.car_on(job, next) is none
    if route.first() == next.track { route.remove(0) }
    expect world.may_reach(job, is_east, next)
    world.roll(job, is_east, next)
    feet += 1
  }
}

fn rear_feet_in(world: World, job: Job, is_east: Bool) -> Int {
  rear = world.end(not is_east)
  if is_east { rear.foot } else { job.start.diagram.tracks[rear.track].length - 1 - rear.foot }
}

fn has_arrived(world: World, job: Job, is_east: Bool, words: [Text]) -> Bool {
  track = job.start.diagram.tracks[world.end(not is_east).track]
  feet_in = rear_feet_in(world, job, is_east)
  match words {
    ["until", "clear", "of", "switch", name] =>
      feet_in == 0 and (if is_east { track.west } else { track.east }) == name
    ["until", "the", "rear", "is", feet, "ft", "into", name] =>
      track.name == name and feet == "{feet_in}"
    ["to", "spot", first, .., "on", name, "at", foot, "ft"] => {
      index = world.train.find(number_of(job, first)) else panic("{first} isn't in the train")
      world.cells[world.train[..index].sum(car => job.shipments[car].car.length)]
        == cell_at(job, name, foot)
    }
    else => panic("a run doesn't say where to stop")
  }
}

fn couple(edit world: World, job: Job, is_east: Bool, names: [Text]) {
  for name in if is_east { copy names } else { names.reversed() } {
    car = number_of(job, name)
    cell = world.cells_beyond(job, is_east).first_where(cell => world.car_on(job, cell) == car)
    expect cell is some(touching) and world.may_reach(job, is_east, touching)
    world.couple(job, is_east, car)
  }
}

fn uncouple(edit world: World, job: Job, words: [Text]) {
  [_, _, kept, "from", left, "leaving", first, .., "on", track, "at", foot, "ft"] =
    words else panic("an uncoupling doesn't say what to leave")
  cars = words[6..words.size - 5].map(name => number_of(job, name))
  is_east = world.train[0] != cars[0]
  expect cars
    == if is_east { world.train.last_items(cars.size) } else { world.train.first_items(cars.size) }
  expect number_of(job, left) == cars[if is_east { 0 } else { cars.size - 1 }]

  spot = cell_at(job, track, foot)
  for _ in cars { expect world.uncouple(job, is_east) }
  expect world.end_car(is_east) == number_of(job, kept)
  expect world.standing[number_of(job, first)] == spot
  expect cars.all(car => world.standing[car]?.track == spot.track)
}
