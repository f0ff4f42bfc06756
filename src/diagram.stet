// The track diagram. Every track runs from west to east, and each end is at a switch or is a dead
// end. A train can pass from any track on one side of a switch to any track on its other side.
import graph { Graph }
import ./lines { Length, Line, Mistake }

pub type Direction = west | east

pub fn Direction.opposite(self) -> Direction {
  if self is :west { :east } else { :west }
}

// A track's position in its diagram's list.
pub type TrackId = Size

// `west` and `east` name the switches at its ends. `length` is what's clear of those switches.
// A road track is open line between towns, where the road rules apply. A closed track is out of
// service for the day.
pub data Track {
  name: Text,
  west: Text?,
  east: Text?,
  length: Length,
  is_road: Bool = false,
  is_closed: Bool = false,
}

pub fn Track.switch_at(self, end: Direction) -> Str? {
  if end is :west { @west } else { @east }
}

pub data Diagram { tracks: List<Track> }

// Whether a train that leaves `from` in this direction can go straight onto `to`.
pub fn Diagram.leads(self, from: TrackId, direction: Direction, to: TrackId) -> Bool {
  switch = @tracks[from].switch_at(direction) else return false
  @tracks[to].switch_at(direction.opposite()) == switch
}

pub fn Diagram.tracks_beyond(self, from: TrackId, direction: Direction) -> List<TrackId> {
  var beyond = List<TrackId>()
  for to in 0..@tracks.size {
    if @leads(from, direction, to) { beyond.push(to) }
  }

  beyond
}

pub fn Diagram.find(self, name: Str) -> TrackId? { @tracks.find_where(track => track.name == name) }

pub fn Diagram.is_closed(self, track: TrackId) -> Bool { @tracks.get(track)?.is_closed == true }

// Takes a track out of service. It returns false if there's none of that name.
pub fn Diagram.close(edit self, name: Str) -> Bool {
  track = @find(name) else return false
  @tracks[track].is_closed = true
  true
}

// Reads a line such as "Siding A B 400" or "Line B C 9000 road" for each track.
pub fn parse(text: Str) -> Diagram {
  rows = lines.split(text)
  var diagram = Diagram { tracks: [] }
  for line in rows {
    track = parse_track(line)
    if diagram.find(track.name) is not none {
      fail line.mistake("there's already a track named {track.name}")
    }

    diagram.tracks.push(track)
  }

  for id, line in rows { check_switches(diagram, id, line) }
  if track_on_circle(diagram) is some(id) {
    fail rows[id].mistake("going east from {diagram.tracks[id].name} leads back to it")
  }

  diagram
}

fn parse_track(line: Line) -> Track {
  [name, west, east, length, ..] = line.words else fail line.mistake(
    "expected a track's name, its west switch, its east switch and its length"
  )

  if name == "train" {
    fail line.mistake("a track can't be named train, which waybills use")
  }

  is_road = match line.words[4..] {
    [] => false
    ["road"] => true
    ["road", word, ..] => fail line.mistake("expected nothing after `road`, but found {word}")
    [word, ..] => fail line.mistake("expected `road` or nothing after the length, but found {word}")
  }

  track = Track {
    name,
    west: parse_end(west),
    east: parse_end(east),
    length: line.length(length),
    is_road,
  }

  if is_road and (track.west is none or track.east is none) {
    fail line.mistake("a road track can't have a dead end")
  }

  track
}

fn parse_end(word: Str) -> Text? {
  if word == "-" { none } else { word }
}

// A switch that leads nowhere is most likely misspelled.
fn check_switches(diagram: Diagram, id: TrackId, line: Line) {
  for end in Direction.all {
    switch = diagram.tracks[id].switch_at(end) else continue
    if diagram.tracks_beyond(id, end).is_empty() {
      fail line.mistake("no track lies {end.name} of switch {switch} (write - for a dead end)")
    }
  }
}

fn track_on_circle(diagram: Diagram) -> TrackId? {
  eastward = Graph.filled_by(diagram.tracks.size, (edit edges, from) => {
    for to in diagram.tracks_beyond(from, :east) { edges.add(to) }
  })

  _ = eastward.reverse_toposort() catch cycle { return Int(cycle.nodes[0]) }
  none
}
