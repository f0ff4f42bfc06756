// Where every car is, to the foot, and the three things that a crew can do about it. This is the
// referee: it refuses any move that couldn't be made, and knows nothing about planning.
import ./diagram { Diagram, Direction, TrackId }
import ./footprint { Foot, Footprint, Span, extended, outermost }
import ./lines { Length }

// The engine is listed among the cars, under the name `engine`.
pub data Car { name: Text, length: Length }

pub fn Car.is_engine(self) -> Bool { @name == "engine" }

pub fn total_length(cars: [Car]) -> Int { cars.sum(car => car.length) }

// Cars that are coupled to each other, from west to east, and where they stand.
pub data Cut { span: Span, cars: List<Car> }

pub type Move =
  | run(direction: Direction, ahead: List<Span>)  // The leading end passes over these in turn.
  | couple(side: Direction, track: TrackId)
  | uncouple(side: Direction, count: Size)

pub type Refusal =
  | no_track
  | cars_in_the_way
  | nothing_to_couple
  | needs_engine
  | not_in_the_clear
  | road_rules
  | out_of_service

pub type Railroad {
  pub readonly diagram: Diagram,
  pub readonly standing: List<Cut>,
  pub readonly train: List<Car>,  // The engine and all that's coupled to it, from west to east.
  pub readonly footprint: Footprint,
  // While the train is all on one track, the end of that track whose switch it was last over.
  pub readonly last_switch: Direction? = none,
}
  // Standing cars are clear of the switches, and take up their full length.
  claim every cut in @standing { is_parked(@diagram, cut) }
  // No two things are in one place.
  claim are_apart(@standing)
  claim every cut in @standing { not @footprint.overlaps(cut.span) }
  // The train has its engine, and stands on an unbroken stretch of track of its own length.
  claim @train.any(car => car.is_engine())
  claim @footprint.follows(@diagram) and @footprint.length() == @train.sum(car => car.length)
  // No part of the train is on a closed track.
  claim every span in @footprint.spans { not @diagram.tracks[span.track].is_closed }

spec fn is_parked(diagram: Diagram, cut: Cut) -> Bool {
  cut.span.is_on(diagram) and cut.span.length() == cut.cars.sum(car => car.length)
}

spec fn are_apart(cuts: [Cut]) -> Bool {
  every i in 0..cuts.size {
    every j in 0..i { not cuts[i].span.overlaps(cuts[j].span) }
  }
}

spec fn follows_on(diagram: Diagram, first: Span, direction: Direction, ahead: [Span]) -> Bool {
  (ahead.is_empty() or first.meets(diagram, direction, ahead[0]))
    and every i in 1..ahead.size { ahead[i - 1].meets(diagram, direction, ahead[i]) }
}

// The feet under a train and all that it's about to run over, from west to east.
spec fn way(start: [Foot], direction: Direction, ahead: [Span]) -> [Foot] {
  claim result.size >= start.size

  last = ahead.last() else return start
  extended(way(start, direction, ahead[..ahead.size - 1]), direction, last.feet())
}

// How many times a car appears, standing or in the train.
pub spec fn Railroad.count_of(self, car: Car) -> Int {
  @train.count(each => each == car) + @standing.sum(cut => cut.cars.count(each => each == car))
}

// Whether some part of a car, standing or in the train, is over this foot of track.
spec fn Railroad.has_car_over(self, car: Car, foot: Foot) -> Bool {
  is_over(@train, @footprint.feet(), car, foot)
    or any cut in @standing { is_over(cut.cars, cut.span.feet(), car, foot) }
}

// The same, of cars that are coupled in a row on these feet.
spec fn is_over(cars: [Car], feet: [Foot], car: Car, foot: Foot) -> Bool {
  opaque
  any i in 0..feet.size { feet[i] == foot and by_foot(cars).get(i) == car }
}

// Lists each car once for each foot of its length.
spec fn by_foot(cars: [Car]) -> [Car] {
  cars.flat_map(car => range_list(0, car.length).map(_ => car))
}

// Whether this train is a shorter one with a cut on one end, and stands just where those two do.
spec fn Railroad.is_joined_from(self, shorter: Railroad, side: Direction, cut: Cut) -> Bool {
  @train == extended(shorter.train, side, cut.cars)
    and @footprint.feet() == extended(shorter.footprint.feet(), side, cut.span.feet())
}

// Whether this train would cross a road track by a move. A run may go right over one, or a move may
// take the train on from one that it came onto by the other end.
spec fn Railroad.would_cross(self, move: Move, road: Int) -> Bool {
  @diagram.tracks.get(road) is some(track) and track.is_road and match move {
    :run(direction, ahead) => any i in 0..ahead.size {
      ahead[i].track != road
        and if @footprint.end(direction).track == road {
          @has_come_from(direction.opposite())
        } else {
          any j in 0..i { ahead[j].track == road }
        }
    }
    :couple(side, beyond) =>
      @footprint.end(side).track == road and beyond != road and @has_come_from(side.opposite())
    :uncouple(_, _) => false
  }
}

// A train that has never been over a switch might have come from either side.
spec fn Railroad.has_come_from(self, side: Direction) -> Bool {
  @footprint.spans.size > 1 or @last_switch == side or @last_switch is none
}

// The two road rules.
spec fn Railroad.is_fit_to_cross(self, direction: Direction, road: Int) -> Bool {
  opaque
  outermost(@train, direction, 1)[0].is_engine() and every cut in @standing {
    cut.span.track == road or not @diagram.tracks[cut.span.track].is_road
  }
}

spec fn Railroad.is_lawful(self, move: Move) -> Bool {
  opaque
  if move is :run(direction, _) | :couple(direction, _) {
    every road in 0..@diagram.tracks.size {
      if @would_cross(move, road) { @is_fit_to_cross(direction, road) }
    }
  }
}

pub fn Railroad.new(diagram: Diagram, train: Cut) -> Railroad {
  claim if succeeds {
    result.train == train.cars
      and result.footprint.spans == [train.span]
      and result.standing.is_empty()
  }

  if not fits(diagram, train) { fail Refusal.not_in_the_clear }
  if not train.cars.any(car => car.is_engine()) { fail Refusal.needs_engine }
  if diagram.is_closed(train.span.track) { fail Refusal.out_of_service }
  Railroad { diagram, standing: [], train: train.cars, footprint: Footprint.new(train.span) }
}

// Puts cars on the diagram, before any move is made.
pub fn Railroad.place(edit self, cut: Cut) {
  claim @standing == if succeeds { old @standing + [cut] } else { old @standing }
  claim @train == old @train and @footprint == old @footprint

  if not fits(@diagram, cut) { fail Refusal.not_in_the_clear }
  if @has_cars_on(cut.span) or @footprint.overlaps(cut.span) { fail Refusal.cars_in_the_way }
  @standing.push(cut)
}

// The same railroad, with nothing standing on its closed tracks.
pub fn Railroad.without_cars_on_closed_tracks(self) -> Railroad {
  Railroad { ..self, standing: @standing.filter(cut => not @diagram.is_closed(cut.span.track)) }
}

fn fits(diagram: Diagram, cut: Cut) -> Bool {
  cut.span.is_on(diagram) and cut.span.length() == total_length(cut.cars)
}

fn Railroad.has_cars_on(self, span: Span) -> Bool { @standing.any(cut => cut.span.overlaps(span)) }

// The cars that were uncoupled last, if that was the latest move.
pub fn Railroad.last_cut(self) -> read Cut { @standing[@standing.size - 1] }

pub fn Railroad.apply(edit self, move: Move) {
  // No car is lost or appears twice.
  claim every car: Car { @count_of(car) == (old self).count_of(car) }

  // A run moves the train alone, and never through a standing car.
  claim if move is :run(_, _) { @standing == old @standing and @train == old @train }
  claim if succeeds and move is :run(_, ahead) {
    every span in ahead {
      every cut in @standing { not cut.span.overlaps(span) }
    }
  }

  // A run follows unbroken track from the train's leading end, and ends on what it has passed over.
  claim if succeeds and move is :run(direction, ahead) {
    follows_on(@diagram, (old @footprint).end(direction), direction, ahead)
  }

  // The whole train follows its leading end, and stops where the run ends.
  claim if succeeds and move is :run(direction, ahead) {
    @footprint.feet()
      == outermost(way((old @footprint).feet(), direction, ahead), direction, @footprint.length())
  }

  claim if move is :run(_, ahead) {
    every other: Span {
      if @footprint.overlaps(other) {
        (old @footprint).overlaps(other) or any span in ahead { span.overlaps(other) }
      }
    }
  }

  // A standing car stays where it is, unless the train is touching it and couples to it.
  claim every cut in old @standing {
    @standing.has(cut)
      or (move is :couple(side, _) and (old @footprint).end(side).meets(@diagram, side, cut.span))
  }

  // Cars are only left where that end of the train was.
  claim every cut in @standing {
    (old @standing).has(cut)
      or (move is :uncouple(side, _) and (old @footprint).end(side).contains(cut.span))
  }

  // A coupling adds one standing cut to that end of the train, and an uncoupling leaves that many
  // cars from that end. All the cars keep their order and their place on the track.
  claim if succeeds and move is :couple(side, track) {
    any index, cut in old @standing {
      cut.span.track == track
        and @standing == (old @standing).without(index)
        and @is_joined_from(old self, side, cut)
    }
  }

  claim if succeeds and move is :uncouple(side, count) {
    @standing.last() is some(cut)
      and cut.cars.size == count
      and @standing == old @standing + [cut]
      and (old self).is_joined_from(self, side, cut)
  }

  // No car moves by so much as a foot, unless it's in the train during a run.
  claim if move is not :run(_, _) {
    every car: Car {
      every foot: Foot {
        @has_car_over(car, foot) == (old self).has_car_over(car, foot)
      }
    }
  }

  claim @diagram == old @diagram

  // No road track is crossed with a car ahead of the engine, or while cars stand on another.
  claim if succeeds { (old self).is_lawful(move) }

  // The train never passes over a closed track, or disturbs the cars that stand on one.
  claim if succeeds and move is :run(_, ahead) {
    every span in ahead { not @diagram.tracks[span.track].is_closed }
  }

  claim every cut in old @standing {
    if @diagram.tracks[cut.span.track].is_closed { @standing.has(cut) }
  }

  // A train gets clear of a switch by running away from it, or by leaving the cars beyond it.
  claim if succeeds {
    @last_switch == match move {
      :run(direction, ahead)
        if (old @footprint).spans.size > 1
          or ahead.any(span => span.track != (old @footprint).spans[0].track) =>
            direction.opposite()
      :uncouple(side, _) if (old @footprint).spans.size > 1 => side
      else => old @last_switch
    }
  }

  if not @keeps_road_rules(move) { fail Refusal.road_rules }
  match move {
    :run(direction, ahead) => @run(direction, ahead)
    :couple(side, track) => @couple(side, track)
    :uncouple(side, count) => @uncouple(side, count)
  }
}

fn Railroad.keeps_road_rules(self, move: Move) -> Bool {
  claim result == @is_lawful(move)

  :run(direction, _) | :couple(direction, _) = move else return true
  every road in 0..@diagram.tracks.size { not @crosses(move, road) or @may_cross(direction, road) }
}

fn Railroad.crosses(self, move: Move, road: TrackId) -> Bool {
  claim result == @would_cross(move, road)

  @diagram.tracks[road].is_road and match move {
    :run(direction, ahead) => if @footprint.end(direction).track == road {
      not @is_coming_back(direction) and ahead.any(span => span.track != road)
    } else {
      ahead.find_where(span => span.track == road) is some(first)
        and any later in first..ahead.size { ahead[later].track != road }
    }
    :couple(side, track) =>
      @footprint.end(side).track == road and track != road and not @is_coming_back(side)
    :uncouple(_, _) => false
  }
}

// Whether the train is all on one track, and this is the way to the switch that it was last over.
fn Railroad.is_coming_back(self, direction: Direction) -> Bool {
  @footprint.spans.size == 1 and @last_switch == direction
}

fn Railroad.may_cross(self, direction: Direction, road: TrackId) -> Bool {
  claim result == @is_fit_to_cross(direction, road)

  leader = @train[if direction is :west { 0 } else { @train.size - 1 }]
  leader.is_engine()
    and not @standing.any(cut => cut.span.track != road and @diagram.tracks[cut.span.track].is_road)
}

fn Railroad.run(edit self, direction: Direction, ahead: [Span]) {
  if @footprint.spans.size > 1 or ahead.any(span => span.track != @footprint.spans[0].track) {
    @last_switch = direction.opposite()
  }

  for done, span in ahead {
    invariant if done == 0 {
      @footprint == old @footprint
    } else {
      @footprint.end(direction).ends_with(ahead[done - 1], direction)
        and ahead[done - 1].is_on(@diagram)
    }

    invariant follows_on(@diagram, (old @footprint).end(direction), direction, ahead[..done])
    invariant @footprint.feet() == outermost(
      way((old @footprint).feet(), direction, ahead[..done]),
      direction,
      @footprint.length(),
    )

    if @diagram.is_closed(span.track) { fail Refusal.out_of_service }
    if @has_cars_on(span) { fail Refusal.cars_in_the_way }
    if not @footprint.roll(@diagram, direction, span) { fail Refusal.no_track }
  }
}

fn Railroad.couple(edit self, side: Direction, track: TrackId) {
  if @diagram.is_closed(track) { fail Refusal.out_of_service }
  end = @footprint.end(side)
  index = @standing.find_where(
    cut => cut.span.track == track and end.meets(@diagram, side, cut.span)
  ) else fail Refusal.nothing_to_couple
  if not @footprint.grow(@diagram, side, @standing[index].span) { fail Refusal.nothing_to_couple }

  cut = @standing.remove(index)
  @train = if side is :west { cut.cars + @train } else { @train + cut.cars }
}

fn Railroad.uncouple(edit self, side: Direction, count: Size) {
  if count >= @train.size { fail Refusal.needs_engine }
  boundary = if side is :west { count } else { @train.size - count }
  west_part = copy @train[..boundary]
  east_part = copy @train[boundary..]
  (left, kept) = if side is :west { (west_part, east_part) } else { (east_part, west_part) }
  if not kept.any(car => car.is_engine()) { fail Refusal.needs_engine }

  is_over_switch = @footprint.spans.size > 1
  span = @footprint.split_off(side, total_length(left)) else fail Refusal.not_in_the_clear
  if is_over_switch { @last_switch = side }
  @standing.push(Cut { span, cars: left })
  @train = kept
}

// The standing cars on one track never add up to more than its length.
pub proof fn no_track_is_overfull(railroad: Railroad, track: TrackId) {
  require track < railroad.diagram.tracks.size
  claim railroad.standing.sum(cut => feet_on(cut, track)) <= railroad.diagram.tracks[track].length

  spec length = railroad.diagram.tracks[track].length
  fit_between(railroad.standing, track, 0, length)
}

spec fn feet_on(cut: Cut, track: Int) -> Int {
  if cut.span.track == track { cut.cars.sum(car => car.length) } else { 0 }
}

spec fn feet_between(cut: Cut, track: Int, west: Int, east: Int) -> Int {
  is_between = cut.span.track == track and west <= cut.span.west and cut.span.east <= east
  if is_between { cut.span.east - cut.span.west } else { 0 }
}

// Each cut divides the others into those west of it and those east of it.
proof fn fit_between(cuts: [Cut], track: Int, west: Int, east: Int) {
  require are_apart(cuts), west <= east
  claim cuts.sum(cut => feet_between(cut, track, west, east)) <= east - west

  if cuts.last() is some(last) {
    spec rest = cuts[..cuts.size - 1]
    if feet_between(last, track, west, east) == 0 {
      fit_between(rest, track, west, east)
    } else {
      fit_between(rest, track, west, last.span.west)
      fit_between(rest, track, last.span.east, east)
      prove rest.sum(cut => feet_between(cut, track, west, east))
        == rest.sum(cut => feet_between(cut, track, west, last.span.west))
          + rest.sum(cut => feet_between(cut, track, last.span.east, east))
    }
  }
}

proof fn lengths_add_up(cars: [Car]) {
  claim by_foot(cars).size == cars.sum(car => car.length)

  if not cars.is_empty() { lengths_add_up(cars[..cars.size - 1]) }
}

// Joining two rows of cars end to end leaves each car on the feet that it had.
proof fn rows_join_in_place(
  west: [Car],
  west_feet: [Foot],
  east: [Car],
  east_feet: [Foot],
  car: Car,
  foot: Foot,
) {
  require west_feet.size == west.sum(each => each.length)
  claim is_over(west + east, west_feet + east_feet, car, foot)
    == (is_over(west, west_feet, car, foot) or is_over(east, east_feet, car, foot))

  lengths_add_up(west)
}

proof fn cuts_join_in_place(
  longer: Railroad,
  shorter: Railroad,
  side: Direction,
  cut: Cut,
  car: Car,
  foot: Foot,
) {
  about longer.is_joined_from(shorter, side, cut), longer.has_car_over(car, foot)

  require longer.is_joined_from(shorter, side, cut), is_parked(shorter.diagram, cut)

  claim is_over(longer.train, longer.footprint.feet(), car, foot)
    == (is_over(shorter.train, shorter.footprint.feet(), car, foot)
      or is_over(cut.cars, cut.span.feet(), car, foot))

  // The cut may be east of the train.
  rows_join_in_place(shorter.train, shorter.footprint.feet(), cut.cars, cut.span.feet(), car, foot)

  // Or it may be west of it.
  rows_join_in_place(cut.cars, cut.span.feet(), shorter.train, shorter.footprint.feet(), car, foot)
}
