// A slow, obvious railroad for the tests, in which the train moves a foot at a time. It takes its
// data from a job, and shares no logic with the program.
import ./job { Job, Place }

pub data Cell { track: Int, foot: Int }

// `cells` and `train` run from west to east. `standing` has the west cell of each standing car.
pub data World {
  cells: List<Cell>,
  train: List<Int>,
  standing: List<Cell?>,
  // The tracks under the train's west and east ends when it was last over a switch.
  last_over: (Int, Int)? = none,
}

pub fn number_of(job: Job, name: Str) -> Int {
  job.shipments.find_where(each => each.car.name == name) else panic("no car is named {name}")
}

fn feet(job: Job, car: Int) -> Int { job.shipments[car].car.length }

pub fn World.new(job: Job) -> World {
  span = job.start.footprint.spans[0]
  var world = World {
    cells: List.filled_by(span.east - span.west, foot => Cell {
      track: span.track,
      foot: span.west + foot,
    }),
    train: job.start.train.map(car => number_of(job, car.name)),
    standing: job.shipments.map(_ => none),
  }

  for cut in job.start.standing {
    var foot: Int = cut.span.west
    for car in cut.cars {
      world.standing[number_of(job, car.name)] = Cell { track: cut.span.track, foot }
      foot += car.length
    }
  }

  world
}

pub fn World.end(self, is_east: Bool) -> Cell {
  @cells[if is_east { @cells.size - 1 } else { 0 }]
}

pub fn World.end_car(self, is_east: Bool) -> Int {
  @train[if is_east { @train.size - 1 } else { 0 }]
}

// The cells of open track that touch one end of the train.
pub fn World.cells_beyond(self, job: Job, is_east: Bool) -> List<Cell> {
  tracks = job.start.diagram.tracks
  end = @end(is_east)
  foot = end.foot + if is_east { 1 } else { -1 }
  if 0 <= foot < tracks[end.track].length { return [Cell { ..end, foot }] }

  var cells = List<Cell>()
  for track, other in tracks {
    if other.is_closed { continue }
    if is_east and other.west is not none and other.west == tracks[end.track].east {
      cells.push(Cell { track, foot: 0 })
    } else if not is_east and other.east is not none and other.east == tracks[end.track].west {
      cells.push(Cell { track, foot: other.length - 1 })
    }
  }

  cells
}

pub fn World.car_on(self, job: Job, cell: Cell) -> Int? {
  for car, west in @standing {
    if west is some(at)
        and at.track == cell.track
        and at.foot <= cell.foot < at.foot + feet(job, car) {
      return car
    }
  }

  none
}

// Whether the road rules let one end of the train onto this cell, by rolling or by coupling.
pub fn World.may_reach(self, job: Job, is_east: Bool, cell: Cell) -> Bool {
  tracks = job.start.diagram.tracks
  road = @end(is_east).track
  if cell.track == road or not tracks[road].is_road { return true }
  (west, east) = @last_over else panic("a train gets onto a road track over a switch")
  was_over_other_end = (if is_east { west } else { east }) != road
  has_cars_out =
    @standing.any(car => car is some(at) and at.track != road and tracks[at.track].is_road)
  not was_over_other_end or (@end_car(is_east) == 0 and not has_cars_out)
}

// It forgets the last switch where that doesn't matter, so that there are fewer worlds to try.
fn World.note_switches(edit self, job: Job) {
  if not @is_in_the_clear() {
    @last_over = (@end(false).track, @end(true).track)
  } else if not job.start.diagram.tracks[@cells[0].track].is_road {
    @last_over = none
  }
}

pub fn World.roll(edit self, job: Job, is_east: Bool, onto: Cell) {
  @cells.insert(if is_east { @cells.size } else { 0 }, onto)
  @note_switches(job)
  @cells.remove(if is_east { 0 } else { @cells.size - 1 })
  @note_switches(job)
}

pub fn World.couple(edit self, job: Job, is_east: Bool, car: Int) {
  west = @standing[car].take() else panic("only a standing car can be coupled to")
  cells = List.filled_by(feet(job, car), foot => Cell { ..west, foot: west.foot + foot })
  @cells = if is_east { @cells + cells } else { cells + @cells }
  @train.insert(if is_east { @train.size } else { 0 }, car)
  @note_switches(job)
}

// Leaves the end car standing. It returns false if that's the engine, or is across a switch.
pub fn World.uncouple(edit self, job: Job, is_east: Bool) -> Bool {
  car = @end_car(is_east)
  first = if is_east { @cells.size - feet(job, car) } else { 0 }
  end = first + feet(job, car)
  if car == 0 or @cells[first].track != @cells[end - 1].track { return false }
  @standing[car] = @cells[first]
  @cells.remove_range(first, end)
  @train.retain(each => each != car)
  @note_switches(job)
  true
}

// Where each car is. The engine's place is its track.
pub fn World.places(self) -> List<Place> {
  var places: List<Place> =
    @standing.map(west => if west is some(at) { :track(at.track) } else { :train })
  places[0] = :track(@cells[0].track)
  places
}

pub fn World.is_in_the_clear(self) -> Bool { @end(true).track == @end(false).track }

pub fn wanted_places(job: Job) -> List<Place> {
  [Place.track(job.finish)] + job.shipments[1..].map(each => each.destination)
}

pub fn is_closed(job: Job, place: Place) -> Bool {
  place is :track(track) and job.start.diagram.tracks[track].is_closed
}

// Every way that the job could end, found by trying every foot of every move that keeps off the
// `avoided` tracks.
pub fn all_endings(job: Job, avoided: [Int] = []) -> Set<List<Place>> {
  var endings = Set<List<Place>>(), seen = Set<World>(), waiting: List<World> = [World.new(job)]
  while waiting.pop() is some(world) {
    if seen.has(world) { continue }
    seen.add(world)
    if world.is_in_the_clear() { endings.add(world.places()) }
    for is_east in [false, true] {
      var shorter = copy world
      if shorter.uncouple(job, is_east) { waiting.push(shorter) }
      for cell in world.cells_beyond(job, is_east) {
        if avoided.has(cell.track) or not world.may_reach(job, is_east, cell) { continue }
        var next = copy world
        match world.car_on(job, cell) {
          some(car) => next.couple(job, is_east, car)
          none => next.roll(job, is_east, cell)
        }

        waiting.push(next)
      }
    }
  }

  endings
}
