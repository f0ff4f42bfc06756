// Turns the steps of a sketch into moves that are exact to the foot. The train goes only as far as
// the next reversal needs it to, and couples to standing cars only if it wants them or meets them.
import ./diagram { Direction, TrackId }
import ./footprint { Span }
import ./job { CarId, Job }
import ./railroad { Car, Cut, Move, Railroad, total_length }
import ./sketch { Layout, Sketch, Step }

// Cars to leave on a track, from the rear of the train. `kept` is the next one, which goes on.
data Setout { track: TrackId, cars: List<Car>, kept: Car }

// All that happens between two reversals. Positions on a leg are in feet from where its first track
// begins, in the direction of travel.
data Leg {
  heading: Direction,
  tracks: List<TrackId>,
  rear: Car,  // The last car of the string as the leg begins.
  setouts: List<Setout> = [],
}

type Crew {
  railroad: Railroad,
  moves: List<Move> = [],
  // The end of the train that has just left cars on the far side of a switch, and is still on it.
  end_on_switch: Direction? = none,
}

// The steps have to end with the whole string on one track. The train is then cut down to the cars
// from the first to the last that `stays_coupled`, which include the engine.
pub fn moves_for(job: Job, steps: [Step], stays_coupled: fn(CarId) -> Bool) -> List<Move> {
  legs = to_legs(job, steps, stays_coupled)
  var crew = Crew { railroad: job.start }
  for index, leg in legs {
    for setout in leg.setouts { crew.set_out(leg, setout) }
    if legs.get(index + 1) is some(next) { crew.get_ready_to_reverse(leg, next) }
  }

  if crew.end_on_switch is some(side) { crew.make(:run(side.opposite(), [])) }
  crew.moves
}

// The first and last legs stay on one track. They couple and uncouple at the train's other end.
fn to_legs(job: Job, steps: [Step], stays_coupled: fn(CarId) -> Bool) -> List<Leg> {
  layout = Layout.new(job)
  var sketch = Sketch.new(job), legs = List<Leg>()
  for _ in 0..2 {
    sketch.begin(:reverse)
    legs.push(Leg.new(job, sketch))
  }

  for step in steps {
    sketch.begin(step.motion)
    match step.motion {
      :reverse => legs.push(Leg.new(job, sketch))
      :enter(track) => legs[legs.size - 1].tracks.push(track)
    }

    if step.drop is some(drop) {
      legs[legs.size - 1].setouts.push(Setout.new(job, drop.track, sketch.string, drop.count))
    }

    sketch.settle(layout, step)
  }

  for is_last in [false, true] {
    if is_last {
      sketch.begin(:reverse)
      legs.push(Leg.new(job, sketch))
    }

    count = sketch.string.find_where(stays_coupled) else panic("the engine stays coupled")
    legs[legs.size - 1].setouts.push(Setout.new(job, sketch.front_track(), sketch.string, count))
  }

  legs
}

fn Leg.new(job: Job, sketch: Sketch) -> Leg {
  Leg { heading: sketch.heading, tracks: sketch.path, rear: job.shipments[sketch.string[0]].car }
}

fn Setout.new(job: Job, track: TrackId, string: [CarId], count: Size) -> Setout {
  cars = string[..count].map(car => job.shipments[car].car)
  Setout { track, cars, kept: job.shipments[string[count]].car }
}

fn Crew.set_out(edit self, leg: Leg, setout: Setout) {
  coupled = @railroad.train.filter(car => setout.cars.has(car))
  if coupled.is_empty() { return }

  // Cars are left at the far end of a track that the train passes through, since it most often
  // comes back for them from there. So they are on any road track that it leaves, whose other end
  // may be miles away. Otherwise they're left as soon as they're in the clear.
  has_backed_in = setout.track == leg.tracks[0] and not @moves.is_empty()
  is_last_track = setout.track == leg.tracks[leg.tracks.size - 1]
  start = @start_of(leg, setout.track)
  if is_last_track or (has_backed_in and not @railroad.diagram.tracks[setout.track].is_road) {
    @move_rear_to(leg, start)
  } else {
    @move_rear_to(leg, start + @length_of(setout.track) - total_length(coupled))
  }

  @make(:uncouple(leg.heading.opposite(), coupled.size))
}

fn Crew.get_ready_to_reverse(edit self, leg: Leg, next: Leg) {
  // Couple to every car ahead, except those that are on the last track and are staying there.
  last_track = next.tracks[0]
  farthest_wanted =
    next.setouts.first_where(setout => setout.track == last_track)?.kept else next.rear
  while @cut_ahead(leg) is some((cut, gap)) {
    if cut.span.track == last_track and @railroad.train.has(farthest_wanted) { break }
    @run(leg, gap)
    @make(:couple(leg.heading, cut.span.track))
  }

  // Get clear of the switch where the two legs part.
  var first_shared = leg.tracks.size - 1
  while first_shared > 0 and next.tracks.has(leg.tracks[first_shared - 1]) { first_shared -= 1 }
  @move_rear_to(leg, @start_of(leg, leg.tracks[first_shared]))

  // Shove cars as far as the track that they'll be left on.
  for setout in next.setouts {
    if leg.tracks[first_shared..].has(setout.track)
        and setout.cars.any(car => @railroad.train.has(car)) {
      @move_rear_to(leg, @start_of(leg, setout.track) - @length_up_to(leg, setout.kept))
    }
  }
}

// Goes forward until the rear of the train is at this position, unless it's already past it.
fn Crew.move_rear_to(edit self, leg: Leg, position: Int) {
  loop {
    feet = position - (@front(leg) - total_length(@railroad.train))
    if feet <= 0 { return }
    if @cut_ahead(leg) is some((cut, gap)) and gap < feet {
      @run(leg, gap)
      @make(:couple(leg.heading, cut.span.track))
    } else {
      @run(leg, feet)
    }
  }
}

fn Crew.run(edit self, leg: Leg, feet: Int) {
  from = @front(leg)
  var ahead = List<Span>(), start = 0
  for track in leg.tracks {
    length = @length_of(track)
    (near, far) = (max(from - start, 0), min(from + feet - start, length))
    if near < far {
      (west, east) = if leg.heading is :east { (near, far) } else { (length - far, length - near) }
      ahead.push(Span { track, west, east })
    }

    start += length
  }

  if from + feet > start { panic("a sketch leaves room for every run") }
  if feet > 0 { @make(:run(leg.heading, ahead)) }
}

fn Crew.make(edit self, move: Move) {
  if @direction_to_run_before(move) is some(direction) { @make(:run(direction, [])) }
  @railroad.apply(move) catch refusal { panic("a planned move was refused: {refusal}") }
  if move is :run(direction, more)
      and edit @moves.last() is some(:run(toward, ahead))
      and toward == direction {
    ahead.extend(more)
  } else {
    @moves.push(move)
  }

  @end_on_switch = if move is :uncouple(side, _)
      and @railroad.last_cut().span.track != @railroad.footprint.end(side).track {
    side
  } else {
    none
  }
}

// On a diagram a switch has no length, so the train can seem to be in place for a move when it has
// yet to cross one. A real crew needs that run on its list, so it gets one of no distance.
fn Crew.direction_to_run_before(self, move: Move) -> Direction? {
  previous = @moves.last()
  match move {
    :run(direction, _) => if @end_on_switch == direction { direction.opposite() } else { none }
    :couple(side, _) => if previous is some(:run(toward, _)) and toward == side {
      none
    } else {
      side
    }
    :uncouple(side, _) => {
      is_on_switch = @end_on_switch is not none or @railroad.footprint.spans.size > 1
      was_at_other_end = previous is some(:couple(end, _) | :uncouple(end, _)) and end != side
      if is_on_switch and was_at_other_end { side } else { none }
    }
  }
}

fn Crew.length_of(self, track: TrackId) -> Int { @railroad.diagram.tracks[track].length }

fn Crew.start_of(self, leg: Leg, track: TrackId) -> Int {
  index = leg.tracks.find(track) else panic("the train stays on its leg")
  leg.tracks[..index].sum(each => @length_of(each))
}

// Where one end of a span is on the leg.
fn Crew.position(self, leg: Leg, span: Span, side: Direction) -> Int {
  from_west = span.end(side)
  feet_in = if leg.heading is :east { from_west } else { @length_of(span.track) - from_west }
  @start_of(leg, span.track) + feet_in
}

fn Crew.front(self, leg: Leg) -> Int {
  @position(leg, @railroad.footprint.end(leg.heading), leg.heading)
}

// The train's length from its rear to the front of this car.
fn Crew.length_up_to(self, leg: Leg, car: Car) -> Int {
  train = @railroad.train
  index = train.find(car) else panic("the cars that go back with the train are coupled")
  total_length(if leg.heading is :east { train[..index + 1] } else { train[index..] })
}

// The next standing cut on the leg, and the distance to it.
fn Crew.cut_ahead(self, leg: Leg) -> (Cut, Int)? {
  front = @front(leg)
  @railroad.standing
    .filter(cut => leg.tracks.has(cut.span.track))
    .map(cut => (cut, @position(leg, cut.span, leg.heading.opposite()) - front))
    .filter(((_, gap)) => gap >= 0)
    .min_by(((_, gap)) => gap)
}
