// Jobs for the tests.
import random { Rng }
import ./diagram { Diagram }
import ./job { Job, Place }
import ./model { number_of }
import ./positions
import ./railroad { Cut }

// Each argument is a file's text, with semicolons between its lines.
pub fn read(tracks: Str, cars: Str, waybills: Str = "") -> Job {
  read_on(diagram.parse(tracks.replace(";", "\n")), cars, waybills)
}

fn read_on(layout: Diagram, cars: Str, waybills: Str) -> Job {
  job.parse(waybills.replace(";", "\n"), positions.parse(cars.replace(";", "\n"), layout))
}

// A runaround, with a spur that trails for an eastbound train and one that faces it.
pub const station =
  "West - A 500; Main A B 200; Siding A B 200; East B - 500; Mill - B 100; Dock A - 100"

// A small and cramped railroad of any shape. Lengths are a few feet, so that exact fits are common.
pub fn tangle(edit rng: Rng, most_cars: Int) -> Job {
  // Each track is (west switch, east switch), where none is a dead end.
  switches = rng.between(1, 4)
  var ends: List<(Int?, Int?)> = [(none, 0), (switches - 1, none)]
  for switch in 1..switches { ends.push((switch - 1, switch)) }
  for _ in 0..rng.between(1, 4) {
    (a, b) = (rng.below(switches), rng.below(switches))
    ends.push(
      if a != b { (min(a, b), max(a, b)) } else if rng.chance(0.5) { (a, none) } else { (none, a) }
    )
  }

  // Now and then, one track is joined to nothing.
  if rng.chance(0.1) { ends.push((none, none)) }

  lengths = ends.map(_ => rng.between(1, 8))
  var tracks = ""
  for track, (west, east) in ends {
    tracks += "T{track} {west.map(n => "S{n}") else "-"} {east.map(n => "S{n}") else "-"} {lengths[track]};"
  }

  var cars = "", waybills = "", filled = List.filled(ends.size, 0), previous: Int? = none
  for car in 0..=rng.between(1, most_cars) {
    track = if previous is some(same) and rng.chance(0.4) { same } else { rng.below(ends.size) }
    gap = if car > 0 and rng.chance(0.3) { 1 } else { 0 }
    length = min(rng.between(1, 3), lengths[track] - filled[track] - gap)
    if length <= 0 { continue }
    name = if car == 0 { "engine" } else { "C{car}" }
    if previous != track or gap > 0 { cars += "on T{track} at {filled[track] + gap};" }
    cars += "{name} {length};"
    filled[track] += gap + length
    previous = track
    if rng.chance(if car == 0 { 0.4 } else { 0.75 }) {
      place = if car > 0 and rng.chance(0.25) { "train" } else { "T{rng.below(ends.size)}" }
      waybills += "{name} to {place};"
    }
  }

  read(tracks, cars, waybills)
}

// A tangle with some road tracks, each of which holds all the cars unless they `are_short`.
pub fn road_tangle(edit rng: Rng, most_cars: Int, are_short: Bool = false) -> Job {
  loop {
    job = tangle(edit rng, most_cars)
    tracks = job.start.diagram.tracks
    places = model.wanted_places(job)
    used = places + model.World.new(job).places()
    var lengths = tracks.map(track => Int(track.length)), roads = List<Int>()
    for id, track in tracks {
      if track.west is none or track.east is none or used.has(:track(id)) { continue }
      if rng.chance(0.3) { continue }
      roads.push(id)
      lengths[id] = if are_short {
        rng.between(1, 4)
      } else {
        job.shipments.sum(each => each.car.length)
      }
    }

    if not roads.is_empty() { return altered(job, lengths, roads, places, _ => true) }
  }
}

// The same job on tracks of these lengths, with only the engine and the cars that it `keeps`. Each
// of those is billed to its place in `places`. Just the `roads` are marked.
pub fn altered(
  job: Job,
  lengths: [Int],
  roads: [Int],
  places: [Place],
  keeps: fn(Int) -> Bool,
) -> Job {
  var layout = job.start.diagram
  for id, edit track in layout.tracks {
    (track.length, track.is_road) = (lengths[id], roads.has(id))
  }

  moved_to(layout, job, places, keeps)
}

// The same on another diagram, whose tracks have the same names.
fn moved_to(other: Diagram, job: Job, places: [Place], keeps: fn(Int) -> Bool) -> Job {
  layout = job.start.diagram
  var cars = "", waybills = ""
  train = Cut { span: job.start.footprint.spans[0], cars: job.start.train }
  for cut in [train] + job.start.standing {
    kept = cut.cars.filter(car => car.is_engine() or keeps(number_of(job, car.name)))
    if kept.is_empty() { continue }
    cars += "on {layout.tracks[cut.span.track].name} at {cut.span.west};"
    for car in kept {
      place = places[number_of(job, car.name)]
      cars += "{car.name} {car.length};"
      waybills += "{car.name} to {if place is :train { "train" } else { place.name(layout) }};"
    }
  }

  read_on(other, cars, waybills)
}

// The same job with one or two tracks closed.
pub fn with_closures(edit rng: Rng, job: Job) -> Job {
  var layout = job.start.diagram
  for _ in 0..rng.between(1, 2) {
    track = (job.start_track() + rng.between(1, layout.tracks.size - 1)) % layout.tracks.size
    layout.tracks[track].is_closed = true
  }

  moved_to(layout, job, model.wanted_places(job), _ => true)
}

// What a conductor would make of a job by hand, cutting out the closed tracks, the cars on them and
// the waybills to them.
pub fn cut_by_hand(job: Job) -> Job {
  starts = model.World.new(job).places()
  var places = model.wanted_places(job)
  for car, edit place in places {
    if model.is_closed(job, place) { place = starts[car] }
  }

  open = Diagram { tracks: job.start.diagram.tracks.filter(track => not track.is_closed) }
  moved_to(open, job, places, car => not model.is_closed(job, starts[car]))
}

// Spurs off one lead, nearly full of cars that are all billed to other spurs. Few can be delivered
// unless others are too.
pub fn crowded_yard(edit rng: Rng) -> Job {
  var tracks = "Lead - A {rng.between(2, 4)};", cars = "", waybills = "", count = 0
  spurs = rng.between(3, 4)
  for spur in 0..spurs {
    var feet = 0
    cars += "on S{spur} at 0;"
    for _ in 0..if count < 4 { rng.between(1, 2) } else { 1 } {
      (name, length) = if count == 0 { ("engine", 1) } else { ("C{count}", rng.between(1, 2)) }
      cars += "{name} {length};"
      waybills += "{name} to S{(spur + rng.between(min(count, 1), spurs - 1)) % spurs};"
      feet += length
      count += 1
    }

    tracks += "S{spur} A - {feet + rng.below(2)};"
  }

  read(tracks, cars, waybills)
}

// The files of a day that's being drawn. Its cars are from `shortest_car` to 60 ft long.
type Files {
  tracks: Text = "",
  train: List<Text> = [],
  standing: Text = "",
  waybills: Text = "",
  shortest_car: Int = 40,
}

// Adds a spur. The next standing cars go on it, from west to east.
fn Files.begin_spur(edit self, name: Str, ends: Str, feet: Int, at: Int = 0) {
  @tracks += "{name} {ends} {feet};"
  @standing += "on {name} at {at};"
}

fn Files.add_standing(edit self, edit rng: Rng, car: Str) {
  @standing += "{car} {rng.between(@shortest_car, 60)};"
}

// Adds a car to the train, with its waybill.
fn Files.add_inbound(edit self, edit rng: Rng, car: Str, spur: Str) {
  @train.push("{car} {rng.between(@shortest_car, 60)};")
  @bill(car, spur)
}

fn Files.bill(edit self, car: Str, place: Str) { @waybills += "{car} to {place};" }

// The train begins on this track, with the engine at its east end.
fn Files.job(self, start: Str) -> Job {
  read(@tracks, "on {start} at 0; {@train.join("")} engine 60; {@standing}", @waybills)
}

// The train begins on Yard, with its cars in any order.
fn Files.job_from_yard(edit self, edit rng: Rng) -> Job {
  rng.shuffle(edit @train)
  @job("Yard")
}

// Stands cars on the latest spur. Some stay, and the rest go to one of the `homes`. Some of those
// are replaced by a car from the train.
fn Files.fill_spur(
  edit self,
  edit rng: Rng,
  name: Str,
  cars: Int,
  homes: [Str],
  share_staying: F64,
  share_replaced: F64,
) {
  for index in 0..cars {
    car = "{name}-{index}"
    @add_standing(edit rng, car)
    if rng.chance(share_staying) { continue }
    @bill(car, homes[rng.below(homes.size)])
    if not rng.chance(1.0 - share_replaced) { @add_inbound(edit rng, "IN-{car}", name) }
  }
}

// Adds a spur of this length with one to three cars, most of which go to one of the `homes`.
fn Files.add_spur(
  edit self,
  edit rng: Rng,
  name: Str,
  ends: Str,
  feet: Int,
  homes: [Str],
  share_replaced: F64 = 0.3,
) {
  @begin_spur(name, ends, feet)
  cars = rng.between(1, min(feet / 60, 3))
  @fill_spur(edit rng, name, cars, homes, share_staying: 0.15, share_replaced: share_replaced)
}

// The ends of a spur that trails for an eastbound train, if it `opens_east`, or else faces it.
fn spur_ends(town: Int, opens_east: Bool) -> Text {
  if opens_east { "- E{town}" } else { "W{town} -" }
}

// Adds one or two spurs, which face either way at either end of a town.
fn Files.add_spurs(edit self, edit rng: Rng, town: Int, homes: [Str]) {
  for index in 0..rng.between(1, 2) {
    switch = if rng.chance(0.5) { "W{town}" } else { "E{town}" }
    ends = if rng.chance(0.5) { "{switch} -" } else { "- {switch}" }
    @add_spur(edit rng, "Spur{town}{"ab"[index..index + 1]}", ends, rng.between(120, 400), homes)
  }
}

// A branch line with room for every delivery. Each station has two spurs that face either way, and
// most have a runaround. Each spur has a car to be collected, and gets one from the train.
pub fn branch_line(edit rng: Rng, stations: Int) -> Job {
  var files = Files { tracks: "Line0 - W0 5000;", train: ["CAB 30;"] }
  for at in 0..stations {
    next = if at + 1 < stations { "W{at + 1}" } else { "-" }
    files.tracks += "Main{at} W{at} E{at} 300; Line{at + 1} E{at} {next} {rng.between(5000, 20_000)};"
    if at == 0 or rng.chance(0.7) { files.tracks += "Siding{at} W{at} E{at} 300;" }
    for name in ["{at}a", "{at}b"] {
      files.begin_spur("Spur{name}", spur_ends(at, not rng.chance(0.5)), 120, at: 10)
      files.add_standing(edit rng, "OUT{name}")
      files.bill("OUT{name}", "train")
      files.add_inbound(edit rng, "IN{name}", "Spur{name}")
    }
  }

  files.bill("engine", "Line{stations}")
  files.job("Line0")
}

// A branch line whose spurs are two to four cars deep. The car at the far end of each is collected,
// so those in front have to come out, and most have no waybill and have to be put back. Every
// station has a runaround, and there's room for every delivery. The train returns to where it began
// if it's a `turn`.
pub fn deep_line(edit rng: Rng, stations: Int, is_turn: Bool) -> Job {
  var files = Files { tracks: "Line0 - W0 1500;", train: ["CAB 30;"] }
  for at in 0..stations {
    next = if at + 1 < stations { "W{at + 1}" } else { "-" }
    files.tracks += "Main{at} W{at} E{at} 300; Siding{at} W{at} E{at} 300;"
    files.tracks += "Line{at + 1} E{at} {next} {rng.between(1500, 5000)};"
    for name in ["{at}a", "{at}b"] {
      depth = rng.between(2, 4)
      var cars: List<Text> = ["OUT{name}"]
      files.bill("OUT{name}", "train")
      for index in 1..depth {
        cars.push("C{name}{index}")
        if index > 1 and rng.chance(0.3) { files.bill("C{name}{index}", "train") }
      }

      opens_east = rng.chance(0.5)
      files.begin_spur("Spur{name}", spur_ends(at, opens_east), depth * 60)
      if not opens_east { cars.reverse() }
      for car in cars { files.add_standing(edit rng, car) }
      if rng.chance(0.7) { files.add_inbound(edit rng, "IN{name}", "Spur{name}") }
    }
  }

  if not is_turn { files.bill("engine", "Line{stations}") }
  files.job("Line0")
}

// A line that's worked out and back, and whose last town has a runaround and a tail that are both
// shorter than the train. The towns before it have no runaround, so the train gets there with cars
// on both ends of the engine. Everything can be delivered, since the tail holds the engine and two
// cars, the line into town holds the rest, and there's room on every spur.
pub fn short_tail_turn(edit rng: Rng) -> Job {
  var files = Files {
    tracks: "Line0 - W0 3000; Pass2 W2 E2 400; Line3 E2 - 200;",
    shortest_car: 42,
  }

  for at in 0..3 {
    files.tracks += "Main{at} W{at} E{at} 400;"
    if at > 0 {
      files.tracks += "Line{at} E{at - 1} W{at} {rng.between(5000, 20_000)};"
    }

    for name in ["{at}a", "{at}b", "{at}c"] {
      depth = rng.between(2, 5)
      opens_east = name == "{at}a" or (name == "{at}b" and rng.chance(0.5))
      files.begin_spur("Spur{name}", spur_ends(at, opens_east), depth * 62)
      for index in 0..depth {
        files.add_standing(edit rng, "C{name}{index}")
        if at == 2 and rng.chance(0.5) { continue }
        files.bill("C{name}{index}", "train")
        if at == 2 and rng.chance(0.3) {
          files.add_inbound(edit rng, "IN{name}{index}", "Spur{name}")
        }
      }
    }
  }

  files.job("Line0")
}

// An ordinary day, out and back through two to six towns with road between them. The last has a
// runaround and a tail that hold the whole train. The others have a short runaround, or none.
// Each car that's collected goes to one of the `homes`.
pub fn road_turn(edit rng: Rng, homes: [Str]) -> Job {
  last = rng.between(1, 5)
  var files = Files { tracks: "Yard - Y 3000; Tail E{last} - 3000;", shortest_car: 42 }
  for at in 0..=last {
    feet = if at == last { 3000 } else { rng.between(300, 900) }
    files.tracks += "Line{at} {if at == 0 { "Y" } else { "E{at - 1}" }} W{at} {rng.between(6000, 9000)} road;"
    files.tracks += "Main{at} W{at} E{at} {feet};"
    if at == last or rng.chance(0.4) { files.tracks += "Pass{at} W{at} E{at} {feet};" }
    for name in ["Spur{at}a", "Spur{at}b"] {
      depth = rng.between(1, 3)
      files.begin_spur(name, spur_ends(at, rng.chance(0.5)), depth * 62)
      files.fill_spur(edit rng, name, depth, homes, share_staying: 0.3, share_replaced: 0.6)
    }
  }

  files.job_from_yard(edit rng)
}

// A day out and back on a line with no road marks, where most towns have a runaround. Some pickups
// are for the yard, and the others stay in the train.
pub fn plain_turn(edit rng: Rng, towns: Int) -> Job {
  var files = Files { tracks: "Yard - E0 5000; East E{towns} - 1500;" }
  for at in 1..=towns {
    files.tracks += "Line{at} E{at - 1} W{at} {rng.between(3000, 12_000)}; Main{at} W{at} E{at} 800;"
    if at == towns or rng.chance(0.7) { files.tracks += "Pass{at} W{at} E{at} 800;" }
    files.add_spurs(edit rng, at, ["train", "Yard"])
  }

  files.job_from_yard(edit rng)
}

// A day out and back through one to three towns, each with a dock that's reached by running into a
// tail and backing up. The tail has a customer too, and holds the engine and at least one car.
pub fn switchback_turn(edit rng: Rng) -> Job {
  towns = rng.between(1, 3)
  mark = if rng.chance(0.3) { "road" } else { "" }
  var files = Files { tracks: "Yard - E0 3000; East E{towns} - 900;" }
  for at in 1..=towns {
    files.tracks += "Line{at} E{at - 1} W{at} 6000 {mark}; Pass{at} W{at} E{at} 600;"
    files.tracks += "Main{at} W{at} M{at} 300; House{at} M{at} E{at} 300;"
    (lead, tail, dock) = if rng.chance(0.5) {
      ("M{at} X{at}", "X{at} -", "- X{at}")
    } else {
      ("X{at} M{at}", "- X{at}", "X{at} -")
    }

    files.tracks += "Lead{at} {lead} 120;"
    files.add_spur(edit rng, "Tail{at}", tail, rng.between(120, 200), ["train"], 0.8)
    files.add_spur(edit rng, "Dock{at}", dock, 180, ["train"], 0.8)
    files.add_spurs(edit rng, at, ["train"])
  }

  files.job_from_yard(edit rng)
}

// A run through a town with a runaround, and then over road tracks to one or two that have none. A
// train that leaves the first town can't come back, though a light engine can. It can bring back
// the cars from a facing spur, and some of those are for the first town.
pub fn one_way_run(edit rng: Rng) -> Job {
  towns = rng.between(2, 3)
  team = if rng.chance(0.5) { "W1 -" } else { "- E1" }
  var files = Files {
    tracks: "Yard - E0 3000; Pass1 W1 E1 1200; Team {team} 400; East E{towns} - 3000;",
    waybills: "engine to East;",
  }

  for at in 1..=towns {
    files.tracks += "Line{at} E{at - 1} W{at} {rng.between(3000, 9000)} road; Main{at} W{at} E{at} 1200;"
    files.add_spur(edit rng, "Trailing{at}", "- W{at}", 180, ["train", "East"], 0.7)
    files.add_spur(edit rng, "Facing{at}", "W{at} -", 120, ["train", "East", "Team"], 0.0)
  }

  files.job_from_yard(edit rng)
}

// A run straight through towns with road between them. Each has a short runaround, so that its
// spurs can be served whichever way they face.
pub fn road_run(edit rng: Rng, towns: Int) -> Job {
  var files = Files { tracks: "Yard - E0 9000; East E{towns} - 9000;", waybills: "engine to East;" }
  for at in 1..=towns {
    feet = rng.between(400, 800)
    files.tracks += "Line{at} E{at - 1} W{at} {rng.between(7000, 12_000)} road;"
    files.tracks += "Main{at} W{at} E{at} {feet}; Pass{at} W{at} E{at} {feet};"
    files.add_spurs(edit rng, at, ["train"])
  }

  files.job_from_yard(edit rng)
}

// A day out and back through four to six towns with road between them, and at most 50 cars. The
// last town has a 400 ft runaround and a 200 ft tail, so a train with all the pickups can't be
// turned there.
pub fn cramped_turn(edit rng: Rng) -> Job {
  loop {
    towns = rng.between(4, 6)
    var files = Files { tracks: "Yard - E0 3000; East E{towns} - 200;" }
    for at in 1..=towns {
      files.tracks += "Line{at} E{at - 1} W{at} {rng.between(6000, 20_000)} road; Main{at} W{at} E{at} 400;"
      if at == towns or rng.chance(0.4) { files.tracks += "Pass{at} W{at} E{at} 400;" }
      for name in ["Spur{at}a", "Spur{at}b", "Spur{at}c"] {
        ends = spur_ends(at, not rng.chance(0.5))
        files.add_spur(edit rng, name, ends, 180, ["train"], 0.5)
      }
    }

    job = files.job_from_yard(edit rng)
    if job.shipments.size <= 51 { return job }
  }
}
