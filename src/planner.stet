// Chooses which cars to deliver, finds the moves, and names an obstacle for each of the rest.
import ./budget { Budget }
import ./crew
import ./diagram { TrackId }
import ./goal { Goal }
import ./groups
import ./job { CarId, Job, engine }
import ./obstacles { Errand, Obstacle, Shortfall }
import ./railroad { Move }
import ./room
import ./search { Outcome, Progress, Searcher }
import ./sketch { Sketch }
import ./stages { Staged }
import ./tactics

// The engine has an obstacle if the train can't finish where it should.
pub data Plan { moves: List<Move>, obstacles: Map<CarId, Obstacle> }

// `progress` always meets `goal`.
type Draft { searcher: Searcher, goal: Goal, progress: Progress, obstacles: Map<CarId, Obstacle> }

// `full_search` is the most steps that any one search considers. With no clock to read, the plan is
// the same on every machine.
pub fn plan(job: Job, full_search: Int) -> Plan uses nothing {
  (open, ids) = job.on_open_tracks()
  var budget = Budget.new(open, full_search)
  work = plan_open_job(edit budget, open)
  var obstacles = Map<CarId, Obstacle>()
  for car, obstacle in work.obstacles { obstacles[ids[car]] = obstacle.renumbered(ids) }
  for car in job.car_ids() {
    if job.closure_stopping(car) is some(track) { obstacles[car] = :out_of_service(track) }
  }

  Plan { moves: work.moves, obstacles }
}

// Nothing in this job begins or ends on a closed track.
fn plan_open_job(edit budget: Budget, job: Job) -> Plan {
  draft = last_draft(edit budget, job)
  moves = crew.moves_for(job, draft.progress.steps, car => draft.goal.is_in_train(car))
  Plan { moves, obstacles: draft.obstacles }
}

fn last_draft(edit budget: Budget, job: Job) -> Draft {
  var draft = first_draft(edit budget, job, job.finish)
    else first_draft(edit budget, job, job.start_track())
    else panic("doing nothing is a plan")

  while draft.add_deliveries(edit budget, job) {}
  draft
}

// Tries for all the cars, and leaves out any that get stuck. It returns none if it can't get the
// train to `finish`.
fn first_draft(edit budget: Budget, job: Job, finish: TrackId) -> Draft? {
  searcher = Searcher.new(job, finish)
  if Errand.new(job, engine, finish).track_obstacle(searcher) is not none { return none }

  var wanted = List<CarId>(), obstacles = Map<CarId, Obstacle>()
  for car in job.car_ids() {
    if job.shipments[car].destination == job.shipments[car].origin { continue }
    match Errand.new(job, car, finish).track_obstacle(searcher) {
      some(obstacle) => obstacles[car] = obstacle
      none => wanted.push(car)
    }
  }

  loop {
    goal = room.admit(job, Goal.nothing_delivered(job, finish), wanted)
    if room.spare_feet(job, goal)[finish] < 0 { return none }
    match best_way(searcher, edit budget, job, goal) {
      :found(progress) => return Draft { searcher, goal, progress, obstacles }
      :stuck([]) => return none
      :stuck(cars) => wanted.retain(car => not cars.has(car))
    }
  }
}

fn is_stopped(searcher: Searcher, job: Job, goal: Goal, car: CarId) -> Bool {
  Errand.new(job, car, goal.finish).first_stopper_on_route(searcher, job, goal) is not none
}

// One search for the whole job does best on a small one, and stages do best on a long line.
fn best_way(searcher: Searcher, edit budget: Budget, job: Job, goal: Goal) -> Staged {
  // Leaving out the cars that move may make room for one that's standing in the engine's way.
  moving = job.car_ids().filter(car => goal.places[car] != job.shipments[car].origin)
  if is_stopped(searcher, job, goal, engine) { return :stuck(moving) }
  stopped = moving.filter(car => is_stopped(searcher, job, goal, car))
  if not stopped.is_empty() { return :stuck(stopped) }

  start = Progress { sketch: Sketch.new(job) }
  match stages.work_through(searcher, edit budget, job, goal) {
    :found(staged) => {
      whole =
        searcher.find_by_any(edit budget, start, goal, tactics.quick) else return :found(staged)
      :found(if whole.effort <= staged.effort { whole } else { staged })
    }
    :stuck(cars) => if searcher.find(edit budget, start, goal) is :found(whole) {
      :found(whole)
    } else {
      :stuck(cars)
    }
  }
}

fn Draft.is_done(self, job: Job, car: CarId) -> Bool {
  if car == engine {
    @goal.finish == job.finish
  } else {
    @goal.places[car] == job.shipments[car].destination
  }
}

// Tries each job that's left over, and records why it can't be done. It
// returns true if it added one, since that may have cleared the way for another.
fn Draft.add_deliveries(edit self, edit budget: Budget, job: Job) -> Bool {
  var has_added = false
  for car in job.car_ids() {
    if @is_done(job, car) or (@obstacles.get(car) is some(known) and known.is_final()) { continue }
    if @add_delivery(edit budget, job, car) is some(obstacle) {
      @obstacles[car] = obstacle
    } else {
      has_added = true
    }
  }

  has_added or @add_group(edit budget, job)
}

// Where to search from, to deliver more. With no road track every move can be undone, so whatever
// could be done from the start can still be done from the end of the plan. A crossing may be for
// good.
fn Draft.restart_point(self, job: Job) -> Progress {
  if @searcher.layout.has_roads() { Progress { sketch: Sketch.new(job) } } else { @progress }
}

fn Draft.add_delivery(edit self, edit budget: Budget, job: Job, car: CarId) -> Obstacle? {
  goal = @goal.delivering(job, [car])
  errand = Errand.new(job, car, goal.finish)
  if errand.track_obstacle(@searcher) is some(obstacle) { return obstacle }

  track = room.track_of(goal, goal.places[car])
  spare = room.spare_feet(job, goal)[track]
  needed = job.start.diagram.tracks[track].length - spare
  no_room = if spare < 0 { Shortfall { track, needed } } else { none }
  from = @restart_point(job)
  traps = errand.all_traps(@searcher, job, goal, from.sketch)
  if not traps.is_empty() { return :trapped(traps, no_room) }
  if no_room is some(shortfall) { return :no_room(shortfall) }

  // A longer train might reach over a short road track, and do what the pair couldn't.
  if not @searcher.layout.has_short_road()
      and errand.first_stopping_rider(@searcher, job, goal) is not none {
    return :blocked(errand.blockers(@searcher, job, @goal))
  }

  // A search that gave up isn't repeated, but the cars in its way may have changed since.
  has_given_up = @obstacles.get(car) is some(:gave_up(_))
  outcome = if has_given_up { :gave_up } else { @search(edit budget, job, from, goal) }
  match outcome {
    :found(progress) => {
      @advance(goal, progress)
      none
    }
    :impossible => :blocked(errand.blockers(@searcher, job, @goal))
    :gave_up => :gave_up(errand.blockers(@searcher, job, @goal))
  }
}

// With road tracks the whole day is planned again, which is too much for one search if it's long.
fn Draft.search(self, edit budget: Budget, job: Job, from: Progress, goal: Goal) -> Outcome {
  if budget.next_search() == 0 { return :gave_up }
  if not @searcher.layout.has_roads() { return @searcher.find(edit budget, from, goal) }
  searcher = Searcher.new(job, goal.finish)
  match stages.work_through(searcher, edit budget, job, goal) {
    :found(staged) => :found(staged)
    :stuck(_) => searcher.find(edit budget, from, goal)
  }
}

// Some cars can only be delivered together, such as two that each need the other's room.
fn Draft.add_group(edit self, edit budget: Budget, job: Job) -> Bool {
  (goal, progress) = groups.find(
    @searcher,
    edit budget,
    job,
    @goal,
    @restart_point(job),
    @obstacles,
  ) else return false
  @advance(goal, progress)
  true
}

fn Draft.advance(edit self, take goal: Goal, take progress: Progress) {
  // An obstacle holds only for the finish that it was found for.
  @obstacles.retain(
    (car, _) => goal.finish == @goal.finish and goal.places[car] == @goal.places[car]
  )
  (@goal, @progress) = (goal, progress)
}
