// A best-first search for steps that meet a goal.
import ./budget { Budget, steps_per_errand }
import ./chart { Chart }
import ./diagram { TrackId }
import ./effort
import ./goal { Goal }
import ./guide { Guide }
import ./job { Job, Place, engine }
import ./sketch { Layout, Sketch, Step }
import ./variety { Variety }

// Steps from the start of the job, and where they lead.
pub data Progress { sketch: Sketch, steps: List<Step> = [], effort: Int = 0 }

// A search is `impossible` only if it has tried everything that the train can do.
pub type Outcome = found(Progress) | impossible | gave_up

// Most of the steps that are queued are never taken, so their sketches aren't kept.
data Candidate { priority: Int, effort: Int, parent: Size, step: Step }

data Visit { sketch: Sketch, effort: Int, came_by: Candidate? }

// Where a search may split the riders, the cars that are only along for the ride. With fewer places
// it has far fewer steps to try, but may miss a way. Pieces are as long as a runaround, and are
// often all that it takes to turn a long train or to get it out of the way.
type Splitting = nowhere | into_pieces | anywhere

// `greed` is how much more the effort that's left counts than the effort so far. A larger one finds
// a plan sooner, and a smaller one finds a shorter plan. A style that seeks variety finds ways that
// have to get much worse before they get better.
pub table Style | greed: Int | splitting: Splitting | seeks_variety: Bool | percent_of_budget: Int {
  careful       | 1          | :nowhere             | false               | 5
  hasty         | 3          | :nowhere             | false               | 5
  piecemeal     | 2          | :into_pieces         | true                | 5
  curious       | 2          | :anywhere            | true                | 10
  persistent    | 2          | :anywhere            | true                | 50
  exhaustive    | 2          | :anywhere            | false               | 100
}

fn is_better(a: Candidate, b: Candidate) -> Bool { a.priority < b.priority }

// An errand may try an easier `layout`, and is still steered by the chart of the real one.
pub data Searcher { layout: Layout, chart: Frozen<Chart> }

pub fn Searcher.new(job: Job, finish: TrackId) -> Searcher {
  layout = Layout.new(job)
  Searcher { layout, chart: Frozen.of(Chart.new(job, layout, finish)) }
}

// Carries on from `start`, in the first of these styles that finds a way.
pub fn Searcher.find_by_any(
  self,
  edit budget: Budget,
  start: Progress,
  goal: Goal,
  styles: [Style],
) -> Progress? {
  for style in styles {
    if @find(edit budget, start, goal, style) is :found(progress) { return progress }
  }

  none
}

// It considers as many steps as the budget allows, unless it's given its own `most_steps`. Either
// way they're charged to the day.
pub fn Searcher.find(
  self,
  edit budget: Budget,
  start: Progress,
  goal: Goal,
  style: Style = :exhaustive,
  most_steps: Int? = none,
) -> Outcome {
  (outcome, steps) = @explore(start, goal, style, most_steps else budget.next_search())
  budget.charge(:search(steps))
  outcome
}

// The one kind of search that isn't charged to the day. The budget module says why.
pub fn Searcher.find_for_errand(self, start: Sketch, goal: Goal) -> Outcome {
  @explore(Progress { sketch: start }, goal, :exhaustive, steps_per_errand).0
}

// Also returns how many steps it considered.
fn Searcher.explore(
  self,
  start: Progress,
  goal: Goal,
  style: Style,
  most_steps: Int,
) -> (Outcome, Int) {
  guide = Guide.new(@chart, goal)
  pieces = @pieces_of(start.sketch, goal, style.splitting)
  twins = twins_of(@layout, goal)
  var visits = List<Visit>(), seen = Set<List<u32>>(), queue = Heap<Candidate>(), considered = 0
  var variety = if style.seeks_variety { Variety.new(start.sketch, goal) } else { none }
  var visit = Visit { sketch: start.sketch, effort: start.effort, came_by: none }

  // Doubtful steps are tried last, and just to see whether the goal is really impossible.
  var doubtful = Heap<Candidate>(), is_guessing = false
  loop {
    key = key_of(@layout, visit.sketch, twins)
    if not seen.has(key) {
      seen.add(key)
      if goal.is_met(visit.sketch) {
        return (
          if is_guessing { :gave_up } else { :found(retrace(start, visits, visit)) },
          considered,
        )
      }

      if considered * 100 >= most_steps * style.percent_of_budget { return (:gave_up, considered) }
      for step in visit.sketch.steps(@layout) {
        if splits(visit.sketch, step, pieces) { continue }
        var after = copy visit.sketch
        after.apply(@layout, step)
        total = visit.effort + effort_of(@layout, visit.sketch, step)
        var priority = total + style.greed * guide.estimate(after)
        if edit variety is some(counts) { priority += counts.charge(after, goal) }
        edit heap = if step.is_doubtful { doubtful } else { queue }
        heap.push(Candidate { priority, effort: total, parent: visits.size, step }, is_better)
        considered += 1
      }

      visits.push(visit)
    }

    if queue.peek() is none { is_guessing = true }
    next = queue.pop(is_better)
      else doubtful.pop(is_better)
      else return (if style.splitting is :anywhere { :impossible } else { :gave_up }, considered)
    var sketch = copy visits[next.parent].sketch
    sketch.apply(@layout, next.step)
    visit = Visit { sketch, effort: next.effort, came_by: next }
  }
}

// Numbers the pieces of the train that mustn't be split, and gives each rider the one that it's in.
fn Searcher.pieces_of(self, start: Sketch, goal: Goal, splitting: Splitting) -> List<Int?> {
  var pieces: List<Int?> = goal.places.map(_ => none), piece = 0, feet = 0
  if splitting is :anywhere { return pieces }
  most_feet = if splitting is :into_pieces { @chart.shortest_runaround() } else { none }
  for car in start.string {
    if car == engine or not goal.is_in_train(car) { continue }
    length = @layout.car_lengths[car]
    if most_feet is some(most) and feet + length > most { (piece, feet) = (piece + 1, 0) }
    feet += length
    if goal.order?.cuts.has(car) != true { pieces[car] = piece }
  }

  pieces
}

// Whether a step uncouples two cars of one piece.
fn splits(sketch: Sketch, step: Step, pieces: [Int?]) -> Bool {
  drop = step.drop else return false
  at = if step.motion is :reverse { sketch.string.size - drop.count } else { drop.count }
  piece = pieces[sketch.string[at]] else return false
  pieces[sketch.string[at - 1]] == piece
}

fn effort_of(layout: Layout, sketch: Sketch, step: Step) -> Int {
  moving = match step.motion {
    :reverse => effort.reversal
    :enter(track) => {
      running = if sketch.is_at_exit { 0 } else { layout.effort_along(sketch.front_track()) }
      running + if sketch.standing.any(spot => spot.track == track) { effort.coupling } else { 0 }
    }
  }

  moving + if step.drop is none { 0 } else { effort.uncoupling }
}

// Cars with the same length and the same goal can stand in for each other. This gives each car the
// first such car.
fn twins_of(layout: Layout, goal: Goal) -> List<u32> {
  var firsts = Map<(Place, Int), u32>()
  List.filled_by(goal.places.size, car => {
    if car == engine { return u32(car) }
    firsts.get_or_insert((goal.places[car], layout.car_lengths[car]), u32(car))
  })
}

// Sketches have the same key if the same things can be done from them.
fn key_of(layout: Layout, sketch: Sketch, twins: [u32]) -> List<u32> {
  course = 2 * Int(sketch.is_crossing(layout)) + Int(sketch.heading)
  var key: List<u32> = [u32(course), u32(sketch.path.size), u32(sketch.string.size)]
  for track in sketch.path { key.push(u32(track)) }
  for car in sketch.string { key.push(twins[car]) }
  for spot in sketch.standing { key.extend([u32(spot.track), twins[spot.car]]) }
  key
}

fn retrace(start: Progress, visits: [Visit], last: Visit) -> Progress {
  var steps = List<Step>(), came_by = last.came_by
  while came_by is some(candidate) {
    steps.push(candidate.step)
    came_by = visits[candidate.parent].came_by
  }

  steps.reverse()
  Progress { sketch: last.sketch, steps: start.steps + steps, effort: last.effort }
}
