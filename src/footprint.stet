// The stretch of railroad that a train stands on, which may reach across several switches.
import ./diagram { Diagram, Direction, TrackId }
import ./lines { Feet }

// A part of one track, in feet from its west end.
pub data Span { track: TrackId, west: Feet, east: Feet } where west < east

pub fn Span.length(self) -> Int { @east - @west }

// One foot of track, counted from the track's west end.
pub spec data Foot { track: Int, at: Int }

// Each foot of it, from west to east.
pub spec fn Span.feet(self) -> [Foot] {
  range_list(@west, @east).map(at => Foot { track: @track, at })
}

// A list that runs from west to east, with more on one end.
pub spec fn extended<T: Exact>(items: [T], side: Direction, more: [T]) -> [T] {
  if side is :west { more + items } else { items + more }
}

// The items at one end of such a list.
pub spec fn outermost<T: Exact>(items: [T], side: Direction, count: Int) -> [T] {
  if count <= 0 { return [] }
  if count >= items.size { return items }
  if side is :west { items[..count] } else { items[items.size - count..] }
}

pub fn Span.end(self, side: Direction) -> Feet {
  if side is :west { @west } else { @east }
}

pub fn Span.overlaps(self, other: Span) -> Bool {
  @track == other.track and @west < other.east and other.west < @east
}

pub spec fn Span.contains(self, other: Span) -> Bool {
  @track == other.track and @west <= other.west and other.east <= @east
}

pub spec fn Span.ends_with(self, other: Span, side: Direction) -> Bool {
  @track == other.track and @end(side) == other.end(side)
}

// Whether it lies on a real track, clear of the switches at both ends.
pub fn Span.is_on(self, diagram: Diagram) -> Bool {
  @track < diagram.tracks.size and @east <= diagram.tracks[@track].length
}

// Whether `next` begins just where this ends, on the same track or across a switch.
pub fn Span.meets(self, diagram: Diagram, direction: Direction, next: Span) -> Bool {
  if not (@is_on(diagram) and next.is_on(diagram)) { return false }
  (first, second) = if direction is :east { (self, next) } else { (next, self) }
  if first.track == second.track { return first.east == second.west }
  first.east == diagram.tracks[first.track].length
    and second.west == 0
    and diagram.leads(first.track, :east, second.track)
}

// The spans are listed from west to east, one for each track.
pub type Footprint { pub readonly spans: List<Span> }
  claim @spans.size > 0
  claim every i in 0..@spans.size {
    every j in 0..i { not @spans[i].overlaps(@spans[j]) }
  }

pub fn Footprint.new(span: Span) -> Footprint { Footprint { spans: [span] } }

pub spec fn Footprint.length(self) -> Int { @spans.sum(span => span.east - span.west) }

// Each foot of track under the train, from west to east.
pub spec fn Footprint.feet(self) -> [Foot] {
  claim result.size == @length() by { feet_add_up(@spans) }

  @spans.flat_map(span => span.feet())
}

proof fn feet_add_up(spans: [Span]) {
  claim spans.flat_map(span => span.feet()).size == spans.sum(span => span.east - span.west)

  if not spans.is_empty() { feet_add_up(spans[..spans.size - 1]) }
}

// Whether it's one unbroken stretch of the diagram's track.
pub spec fn Footprint.follows(self, diagram: Diagram) -> Bool {
  (every span in @spans { span.is_on(diagram) }) and every i in 1..@spans.size {
    @spans[i - 1].track != @spans[i].track and @spans[i - 1].meets(diagram, :east, @spans[i])
  }
}

fn Footprint.end_index(self, side: Direction) -> Size {
  if side is :west { 0 } else { @spans.size - 1 }
}

pub fn Footprint.end(self, side: Direction) -> Span { @spans[@end_index(side)] }

pub fn Footprint.overlaps(self, other: Span) -> Bool { @spans.any(span => span.overlaps(other)) }

// Adds a span at one end. It returns false if the span doesn't begin there.
pub fn Footprint.grow(edit self, diagram: Diagram, side: Direction, span: Span) -> Bool {
  claim if result { (old self).end(side).meets(diagram, side, span) } else { self == old self }
  claim if result { @feet() == extended((old self).feet(), side, span.feet()) }
  claim if result { @end(side).ends_with(span, side) }
  claim if result { @length() == (old self).length() + span.length() }
  claim if (old self).follows(diagram) { @follows(diagram) }
  claim every other: Span {
    if @overlaps(other) { (old self).overlaps(other) or span.overlaps(other) }
  }

  end = @end(side)
  if not end.meets(diagram, side, span) or @overlaps(span) { return false }

  if span.track == end.track {
    @spans[@end_index(side)] = Span {
      track: span.track,
      west: min(end.west, span.west),
      east: max(end.east, span.east),
    }
  } else if side is :west {
    @spans.insert(0, span)
  } else {
    @spans.push(span)
  }

  true
}

// Takes this many feet off one end, and returns them. They must all be on one track, and can't be
// the whole footprint.
pub fn Footprint.split_off(edit self, side: Direction, feet: Int) -> Span? {
  claim if result is none { self == old self }
  claim if result is some(part) {
    part.length() == feet and @length() == (old self).length() - feet and not @overlaps(part)
  }

  claim if result is some(part) { (old self).feet() == extended(@feet(), side, part.feet()) }
  claim if result is some(part) { (old self).end(side).contains(part) }
  claim @end(side.opposite()).ends_with((old self).end(side.opposite()), side.opposite())
  claim every diagram: Diagram {
    if (old self).follows(diagram) { @follows(diagram) }
  }

  claim every other: Span {
    if @overlaps(other) { (old self).overlaps(other) }
  }

  index = @end_index(side)
  end = copy @spans[index]
  if not 0 < feet <= end.length() { return none }
  if feet == end.length() {
    return if @spans.size > 1 { @spans.remove(index) } else { none }
  }

  boundary = if side is :west { end.west + feet } else { end.east - feet }
  west_part = Span { ..end, east: boundary }
  east_part = Span { ..end, west: boundary }
  @spans[index] = if side is :west { east_part } else { west_part }
  if side is :west { west_part } else { east_part }
}

// Moves over the span ahead, without changing length. It returns false if the span isn't ahead.
pub fn Footprint.roll(edit self, diagram: Diagram, direction: Direction, ahead: Span) -> Bool {
  claim if result { (old self).end(direction).meets(diagram, direction, ahead) }
  claim if result { @end(direction).ends_with(ahead, direction) }
  claim if result {
    @feet() == outermost(extended((old self).feet(), direction, ahead.feet()), direction, @length())
  }

  claim @length() == (old self).length()
  claim if (old self).follows(diagram) { @follows(diagram) }
  claim every other: Span {
    if @overlaps(other) { (old self).overlaps(other) or ahead.overlaps(other) }
  }

  if not @grow(diagram, direction, ahead) { return false }

  rear = direction.opposite()
  var left = ahead.length()
  while left > 0 {
    invariant left >= 0 and @length() == (old self).length() + left

    // Only the rear is given up.
    invariant @feet()
      == outermost(extended((old self).feet(), direction, ahead.feet()), direction, @length())

    feet = min(left, @end(rear).length())
    _ = @split_off(rear, feet) else panic("the footprint has just grown by this much")
    left -= feet
  }

  true
}

// The referee's code and its claims both use `overlaps` and `meets`, so a slip in either would go
// unnoticed there. These say what the two mean, a foot at a time.
pub proof fn overlapping_is_sharing_a_foot(a: Span, b: Span) {
  claim a.overlaps(b) == any foot in a.feet() { b.feet().has(foot) }

  spec first = max(a.west, b.west)
  prove if first < min(a.east, b.east) {
    a.feet()[first - a.west].at == first and b.feet()[first - b.west].at == first
  }
}

pub proof fn meeting_is_having_no_gap(diagram: Diagram, west: Span, east: Span) {
  claim west.meets(diagram, :east, east) == east.meets(diagram, :west, west)
  claim west.meets(diagram, :east, east)
    == ((every foot in west.feet() + east.feet() { foot.is_on(diagram) })
      and west.feet()[west.length() - 1].is_just_west_of(diagram, east.feet()[0]))
}

spec fn Foot.is_on(self, diagram: Diagram) -> Bool {
  diagram.tracks.get(@track) is some(track) and 0 <= @at < track.length
}

// Whether a wheel can roll east from one foot to the other, along a track or through a switch.
spec fn Foot.is_just_west_of(self, diagram: Diagram, next: Foot) -> Bool {
  if @track == next.track { return next.at == @at + 1 }
  from = diagram.tracks.get(@track) else return false
  to = diagram.tracks.get(next.track) else return false
  @at == from.length - 1 and next.at == 0 and from.east is not none and from.east == to.west
}
