// Finds cars that can be delivered together, though none of them can be by itself. A group starts
// as one car, and grows by each car whose delivery could remove what's in its way.
import ./budget { Budget }
import ./goal { Goal }
import ./job { CarId, Job, engine }
import ./obstacles { Errand, Obstacle }
import ./room
import ./search { Progress, Searcher }

// Every search carries on from `progress`. The hunt ends when the day has spent `stop_at`.
type Hunt { progress: Progress, stop_at: Int }

type Attempt = found(Progress) | needs_one_of(List<CarId>)

// Carries on from `progress` to a goal that delivers more than `goal`. `obstacles` has why
// each of the other cars can't be added alone. It spends about as much as two searches in all.
pub fn find(
  searcher: Searcher,
  edit budget: Budget,
  job: Job,
  goal: Goal,
  progress: Progress,
  obstacles: Map<CarId, Obstacle>,
) -> (Goal, Progress)? {
  // A car that was too hard to search for alone would use up the budget of any group.
  reported =
    job.car_ids().filter(car => obstacles.get(car) is some(each) and each is not :gave_up(_))
  hopeful = reported.filter(car => obstacles.get(car) is some(each) and not each.is_final())

  // What the track diagram rules out depends on where the train finishes.
  with_engine = reported.filter(car => {
    hopeful.has(engine) and not Errand.new(job, car, job.finish).is_impossible(searcher)
  })

  without_engine = hopeful.filter(car => car != engine)
  hunt = Hunt { progress, stop_at: budget.spent + 2 * budget.next_search() }
  var queue = Deque.of(hopeful.map(car => List.filled(1, car))), seen = Set<List<CarId>>()
  while budget.spent < hunt.stop_at and queue.pop_front() is some(group) {
    better = goal.delivering(job, group)
    helpers = match hunt.attempt(searcher, edit budget, job, group, better) {
      :found(further) => return (better, further)
      :needs_one_of(cars) => cars
    }

    may_join = if group.has(engine) { with_engine } else { without_engine }
    for car in may_join.filter(car => helpers.has(car) and not group.has(car)) {
      larger = (group + [car]).sorted()
      if seen.has(larger) { continue }
      seen.add(larger)
      queue.push_back(larger)
    }
  }

  none
}

fn Hunt.attempt(
  self,
  searcher: Searcher,
  edit budget: Budget,
  job: Job,
  group: [CarId],
  goal: Goal,
) -> Attempt {
  budget.charge(:measuring_a_group)
  if room.spare_feet(job, goal).find_where(feet => feet < 0) is some(track) {
    return :needs_one_of(
      job.car_ids().filter(car => room.track_of(goal, goal.places[car]) == track)
    )
  }

  budget.charge(:inspecting_a_group)
  for car in group {
    if Errand.new(job, car, goal.finish).first_stopper_on_route(searcher, job, goal)
        is some(other) {
      return :needs_one_of([other])
    }
  }

  // A car that has room, and is reported, has already been searched for in full.
  if group.size == 1 { return :needs_one_of(job.car_ids()) }

  // One hard group leaves half of the budget for the rest.
  match searcher.find(edit budget, @progress, goal, most_steps: (@stop_at - budget.spent) / 2) {
    :found(progress) => :found(progress)
    :impossible => :needs_one_of(job.car_ids())
    :gave_up => :needs_one_of([])
  }
}
