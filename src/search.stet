// A best-first search for steps that meet a goal.
import ./diagram { TrackId }
import ./effort
import ./goal { Goal }
import ./guide { Guide }
import ./job { Job, Place, engine }
import ./sketch { Layout, Sketch, Step }
import ./variety { Variety }

// Steps from the start of the job, and where they lead.
pub data Progress { sketch: Sketch, steps: List<Step> = [], effort: Int = 0 }

// A search is `impossible` only if it has tried everything that the train can do.
pub type Outcome = found(Progress) | impossible | gave_up

// Most of the steps that are queued are never taken, so their sketches aren't kept.
data Candidate { priority: Int, effort: Int, parent: Size, step: Step }

data Visit { sketch: Sketch, effort: Int, came_by: Candidate? }

// Where a search may split the riders, the cars that are only along for the ride. With fewer places
// it has far fewer steps to try, but may miss a way. Pieces are as long as a runaround, and are
// often all that it takes to turn a long train or to get it out of the way.
type Splitting = nowhere | into_pieces | anywhere

// `greed` is how much more the effort that's left counts than the effort so far. A larger one finds
// a plan sooner, and a smaller one finds a shorter plan. A style that seeks variety finds ways that
// have to get much worse before they get better.
pub table Style | greed: Int | splitting: Splitting | seeks_variety: Bool | percent_of_budget: Int {
  careful       | 1          | :nowhere             | false               | 5
  hasty         | 3          | :nowhere             | false               | 5
  piecemeal     | 2          | :into_pieces         | true                | 5
  curious       | 2          | :anywhere            | true                | 10
  persistent    | 2          | :anywhere            | true                | 50
  exhaustive    | 2          | :anywhere            | false               | 100
}

fn is_better(a: Candidate, b: Candidate) -> Bool { a.priority < b.priority }

// `budget` limits how many steps a search considers, which makes its answer the same on every
// machine, as a time limit wouldn't. `spent` counts the steps of all its searches.
pub data Searcher { layout: Layout, guide: Frozen<Guide>, budget: Int, spent: Int = 0 }

pub fn Searcher.new(job: Job, finish: TrackId, budget: Int) -> Searcher {
  layout = Layout.new(job)
  Searcher { layout, guide: Frozen.of(Guide.new(job, layout, finish)), budget }
}

// A day on which search after search gives up would take far too long at the full budget. So that's
// cut as the day's steps run out, which still leaves enough to find the easy work. They're counted
// in rations, each of which is one full budget for every 50 cars.
table percent_allowed(rations_spent: Int) -> Int {
  0..=3 => 100
  4..=7 => 10
  8..=9 => 1
  else  => 0
}

const cars_per_ration = 50

// The budget of the next search.
pub fn Searcher.next_budget(self) -> Int {
  cars = @layout.car_lengths.size - 1
  ration = @budget * max(cars.ceil_div(cars_per_ration), 1)
  @budget * percent_allowed(@spent / ration) / 100
}

// The same searcher, for a train that finishes on this track.
pub fn Searcher.for_finish(self, job: Job, finish: TrackId) -> Searcher {
  Searcher { ..self, guide: Frozen.of(Guide.new(job, @layout, finish)) }
}

// Carries on from `start`, in the first of these styles that finds a way.
pub fn Searcher.find_by_any(edit self, start: Progress, goal: Goal, styles: [Style]) -> Progress? {
  for style in styles {
    if @find(start, goal, style) is :found(progress) { return progress }
  }

  none
}

pub fn Searcher.find(
  edit self,
  start: Progress,
  goal: Goal,
  style: Style = :exhaustive,
) -> Outcome {
  (outcome, steps) = @find_within(@next_budget(), start, goal, style)
  @spent += steps
  outcome
}

// Searches on a budget of its own, and also returns how many steps it considered.
pub fn Searcher.find_within(
  self,
  budget: Int,
  start: Progress,
  goal: Goal,
  style: Style = :exhaustive,
) -> (Outcome, Int) {
  pieces = @pieces_of(start.sketch, goal, style.splitting)
  twins = twins_of(@layout, goal)
  var visits = List<Visit>(), seen = Set<List<u32>>(), queue = Heap<Candidate>(), considered = 0
  var variety = if style.seeks_variety { Variety.new(start.sketch, goal) } else { none }
  var visit = Visit { sketch: start.sketch, effort: start.effort, came_by: none }

  // Doubtful steps are tried last, and just to see whether the goal is really impossible.
  var doubtful = Heap<Candidate>(), is_guessing = false
  loop {
    key = key_of(@layout, visit.sketch, twins)
    if not seen.has(key) {
      seen.add(key)
      if goal.is_met(visit.sketch) {
        return (
          if is_guessing { :gave_up } else { :found(retrace(start, visits, visit)) },
          considered,
        )
      }

      if considered * 100 >= budget * style.percent_of_budget { return (:gave_up, considered) }
      for step in visit.sketch.steps(@layout) {
        if splits(visit.sketch, step, pieces) { continue }
        var after = copy visit.sketch
        after.apply(@layout, step)
        total = visit.effort + effort_of(@layout, visit.sketch, step)
        var priority = total + style.greed * @guide.estimate(after, goal)
        if edit variety is some(counts) { priority += counts.charge(after, goal) }
        edit heap = if step.is_doubtful { doubtful } else { queue }
        heap.push(Candidate { priority, effort: total, parent: visits.size, step }, is_better)
        considered += 1
      }

      visits.push(visit)
    }

    if queue.peek() is none { is_guessing = true }
    next = queue.pop(is_better)
      else doubtful.pop(is_better)
      else return (if style.splitting is :anywhere { :impossible } else { :gave_up }, considered)
    var sketch = copy visits[next.parent].sketch
    sketch.apply(@layout, next.step)
    visit = Visit { sketch, effort: next.effort, came_by: next }
  }
}

// Numbers the pieces of the train that mustn't be split, and gives each rider the one that it's in.
fn Searcher.pieces_of(self, start: Sketch, goal: Goal, splitting: Splitting) -> List<Int?> {
  var pieces: List<Int?> = goal.places.map(_ => none), piece = 0, feet = 0
  if splitting is :anywhere { return pieces }
  most_feet = if splitting is :into_pieces { @guide.shortest_runaround() } else { none }
  for car in start.string {
    if car == engine or not goal.is_in_train(car) { continue }
    length = @layout.car_lengths[car]
    if most_feet is some(most) and feet + length > most { (piece, feet) = (piece + 1, 0) }
    feet += length
    if goal.order?.cuts.has(car) != true { pieces[car] = piece }
  }

  pieces
}

// Whether a step uncouples two cars of one piece.
fn splits(sketch: Sketch, step: Step, pieces: [Int?]) -> Bool {
  drop = step.drop else return false
  at = if step.motion is :reverse { sketch.string.size - drop.count } else { drop.count }
  piece = pieces[sketch.string[at]] else return false
  pieces[sketch.string[at - 1]] == piece
}

fn effort_of(layout: Layout, sketch: Sketch, step: Step) -> Int {
  moving = match step.motion {
    :reverse => effort.reversal
    :enter(track) => {
      running = if sketch.is_at_exit { 0 } else { layout.effort_along(sketch.front_track()) }
      running + if sketch.standing.any(spot => spot.track == track) { effort.coupling } else { 0 }
    }
  }

  moving + if step.drop is none { 0 } else { effort.uncoupling }
}

// Cars with the same length and the same goal can stand in for each other. This gives each car the
// first such car.
fn twins_of(layout: Layout, goal: Goal) -> List<u32> {
  var firsts = Map<(Place, Int), u32>()
  List.filled_by(goal.places.size, car => {
    if car == engine { return u32(car) }
    firsts.get_or_insert((goal.places[car], layout.car_lengths[car]), u32(car))
  })
}

// Sketches have the same key if the same things can be done from them.
fn key_of(layout: Layout, sketch: Sketch, twins: [u32]) -> List<u32> {
  course = 2 * Int(sketch.is_crossing(layout)) + Int(sketch.heading)
  var key: List<u32> = [u32(course), u32(sketch.path.size), u32(sketch.string.size)]
  for track in sketch.path { key.push(u32(track)) }
  for car in sketch.string { key.push(twins[car]) }
  for spot in sketch.standing { key.extend([u32(spot.track), twins[spot.car]]) }
  key
}

fn retrace(start: Progress, visits: [Visit], last: Visit) -> Progress {
  var steps = List<Step>(), came_by = last.came_by
  while came_by is some(candidate) {
    steps.push(candidate.step)
    came_by = visits[candidate.parent].came_by
  }

  steps.reverse()
  Progress { sketch: last.sketch, steps: start.steps + steps, effort: last.effort }
}
