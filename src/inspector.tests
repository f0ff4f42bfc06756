// Checks that an obstacle is the right one, by changing the job as it suggests and trying every
// move on the model railroad.
import ./job { Job, Place, engine }
import ./model
import ./obstacles { Blockers, Obstacle, Shortfall }
import ./samples

// `places` is the ending that the obstacle rules out: the plan's own, with this car delivered too.
// `roads` has the tracks that count as marked.
data Complaint { job: Job, car: Int, places: List<Place>, roads: List<Int> }

// `ending` is where the plan leaves everything, and `line` is the car's line in the report. The
// model only has to move the engine and one car, or two, so this is quick however many cars the job
// has.
pub fn expect_right_obstacle(job: Job, ending: [Place], car: Int, obstacle: Obstacle, line: Str) {
  var places = copy ending
  places[car] = model.wanted_places(job)[car]
  tracks = job.start.diagram.tracks
  roads = List.filled_by(tracks.size, track => track).filter(track => tracks[track].is_road)
  complaint = Complaint { job, car, places, roads }
  unmarked = Complaint { ..complaint, roads: [] }
  is_shut_out = complaint.ends(car).any(place => model.is_closed(job, place))
  expect (obstacle is :out_of_service(_)) == is_shut_out
  if not is_shut_out and complaint.works_alone(complaint.lengths()) {
    complaint.expect_traps_named(line)
  }

  match obstacle {
    :out_of_service(track) =>
      expect complaint.ends(car).last_where(place => model.is_closed(job, place)) == :track(track)
    :not_joined(from, to) => unmarked.expect_not_joined(from, to)
    :no_runaround => unmarked.expect_no_runaround()
    :too_short(shortfalls) => unmarked.expect_too_short(shortfalls)
    :road_rules(blamed) => complaint.expect_road_rules(blamed)
    :trapped(cars, no_room) => {
      expect complaint.works_alone(complaint.lengths())
      expect not cars.is_empty() and cars.map(each => each.car) == complaint.traps()
      for each in cars { expect complaint.ends(each.car).has(:track(each.track)) }
      if no_room is some(shortfall) { complaint.expect_no_room(shortfall) }
    }
    :no_room(shortfall) => complaint.expect_no_room(shortfall)
    :blocked(blockers) | :gave_up(blockers) => {
      complaint.expect_on_route(blockers)
      expect complaint.works_alone(complaint.lengths())
      for track, length in complaint.lengths() { expect complaint.feet_ending_on(track) <= length }

      // More effort is only worth a try if none of the cars named would stop it single-handed.
      if obstacle is :gave_up(_) {
        for each in blockers.cars { expect complaint.works_beside(each.car) }
      }
    }
  }
}

fn Complaint.lengths(self) -> List<Int> {
  @job.start.diagram.tracks.map(track => Int(track.length))
}

fn Complaint.last_track(self, car: Int) -> Int {
  if @places[car] is :track(track) { track } else { @last_track(engine) }
}

fn Complaint.feet_ending_on(self, track: Int) -> Int {
  cars = @job.car_ids().filter(car => @last_track(car) == track)
  cars.sum(car => @job.shipments[car].car.length)
}

// Whether the car could be delivered with no other cars about, on tracks of these lengths.
fn Complaint.works_alone(self, lengths: [Int], avoided: [Int] = []) -> Bool {
  alone = samples.altered(@job, lengths, @roads, @places, car => car == @car)
  model.all_endings(alone, avoided).has(model.wanted_places(alone))
}

// Whether the car could be delivered with just one other car about.
fn Complaint.works_beside(self, other: Int) -> Bool {
  pair = samples.altered(@job, @lengths(), @roads, @places, car => car == @car or car == other)
  model.all_endings(pair).has(model.wanted_places(pair))
}

// The cars that would each stop the delivery with no others about, and not for lack of room.
fn Complaint.traps(self) -> List<Int> {
  @job.car_ids().filter(other => {
    if other == engine or other == @car or @ends(other).all(place => place is :train) {
      return false
    }

    three = @job.car_ids().filter(car => car == engine or car == @car or car == other)
    for track, length in @lengths() {
      there = three.filter(car => @last_track(car) == track)
      if there.sum(car => @job.shipments[car].car.length) > length { return false }
    }

    not @works_beside(other)
  })
}

// If any cars trap this one, its line names just those, and says whether it has no room as well.
fn Complaint.expect_traps_named(self, line: Str) {
  traps = @traps()
  if traps.is_empty() { return }
  reason = line.cut(':').1 else panic("the obstacle follows a colon")
  words: List<Text> = reason.words().map(word => word.trim_chars(ascii_set(",.")))
  expect reason.starts_with(" no order of moves gets it past ") and not words.has("train")
  expect @job.car_ids().filter(car => words.has(@job.shipments[car].car.name)) == traps
  track = @last_track(@car)
  expect reason.contains(", and {@job.start.diagram.tracks[track].name} has no room (")
    == (@feet_ending_on(track) > @lengths()[track])
}

// The tracks that the engine could get to, if they were all empty.
fn Complaint.tracks_in_reach(self) -> List<Int> {
  length = @job.shipments[engine].car.length
  light = samples.altered(@job, @lengths().map(feet => max(feet, length)), [], @places, _ => false)
  model.all_endings(light)
    .filter_map(ending => if ending[0] is :track(track) { track } else { none })
}

// Where the car begins and ends, and where the engine ends.
fn Complaint.tracks_to_visit(self) -> List<Int> {
  places = [@job.shipments[@car].origin, @places[@car], @places[engine]]
  places.filter_map(place => if place is :track(track) { Int(track) } else { none })
}

fn Complaint.expect_not_joined(self, from: Int, to: Int) {
  in_reach = @tracks_in_reach()
  expect in_reach.has(from) and not in_reach.has(to) and @tracks_to_visit().has(to)
}

// Longer tracks wouldn't help, and a runaround would.
fn Complaint.expect_no_runaround(self) {
  in_reach = @tracks_in_reach()
  expect @car != engine and @tracks_to_visit().all(track => in_reach.has(track))
  plenty = @job.shipments[engine].car.length + @job.shipments[@car].car.length + 2
  expect not @works_alone(@lengths().map(feet => max(feet, plenty)))

  // With no second way between any two switches, there's one more switch than tracks that join two.
  // A switch with no open track on one side is as good as a dead end.
  tracks = in_reach.map(track => @job.start.diagram.tracks[track])
  switches = Set.of(tracks.filter_map(track => track.west))
    .intersection(Set.of(tracks.filter_map(track => track.east)))
  links = tracks.count(
    track => [track.west, track.east].all(end => end is some(name) and switches.has(name))
  )
  expect links == max(switches.size - 1, 0)
}

// It works with each track as long as it "needs", and not if any one of them is a foot shorter.
fn Complaint.expect_too_short(self, shortfalls: [Shortfall]) {
  expect not shortfalls.is_empty()
  var lengths = @lengths()
  for each in shortfalls {
    expect each.needed > lengths[each.track]
    lengths[each.track] = each.needed
  }

  expect @works_alone(lengths)
  for each in shortfalls {
    var shorter = copy lengths
    shorter[each.track] -= 1
    expect not @works_alone(shorter)
  }
}

// It works with the marks taken off these tracks, and not if any one of them is left on.
fn Complaint.expect_road_rules(self, blamed: [Size]) {
  expect not blamed.is_empty() and blamed.is_sorted()
  others = @roads.filter(road => not blamed.has(road))
  expect others.size + blamed.size == @roads.size
  expect Complaint { ..self, roads: others }.works_alone(@lengths())
  for road in blamed {
    expect not Complaint { ..self, roads: others + [Int(road)] }.works_alone(@lengths())
  }
}

fn Complaint.expect_no_room(self, shortfall: Shortfall) {
  Shortfall { track, needed } = shortfall
  expect @works_alone(@lengths())
  expect track == @last_track(@car)
  expect needed == @feet_ending_on(track) and needed > @lengths()[track]
}

// A route is a set of tracks that would do for this car alone, with none to spare.
fn Complaint.routes(self) -> List<List<Int>> {
  lengths = @lengths()
  tracks = List.filled_by(lengths.size, track => track)
  var routes = List<List<Int>>()

  // A set's subsets all come before it.
  for bits in 0..1 << tracks.size {
    open = tracks.filter(track => ((bits >> track) & 1) == 1)
    if not open.has(@job.start_track()) { continue }
    if routes.any(route => route.all(track => open.has(track))) { continue }
    if @works_alone(lengths, tracks.filter(track => not open.has(track))) { routes.push(open) }
  }

  routes
}

// The cars that are named are all of those that begin or end on some one route.
fn Complaint.expect_on_route(self, blockers: Blockers) {
  others = @job.car_ids().filter(car => car != engine and car != @car)
  named = blockers.cars.map(each => each.car)
  for each in blockers.cars { expect @ends(each.car).has(:track(each.track)) }
  expect blockers.has_train == others.any(car => not named.has(car) and @ends(car).has(:train))
  expect @routes().any(route => {
    on_route = others.filter(car => route.any(track => @ends(car).has(:track(track))))
    named == on_route and blockers.cars.all(each => route.has(each.track))
  })
}

fn Complaint.ends(self, car: Int) -> List<Place> { [@job.shipments[car].origin, @places[car]] }
