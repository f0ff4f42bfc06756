// Estimates the effort that's left, to steer the search. It pretends that the train is a point and
// that each block of cars can be handled by itself. A bad estimate can waste moves or time, but
// can't make a wrong plan, and the search never rules anything out because of one.
import ./chart { Chart }
import ./diagram { TrackId }
import ./effort
import ./goal { Goal }
import ./graph { least_along, load, pose, unreachable }
import ./sketch { Sketch }

// Steers one search. Under the road rules, even a car that stays in the train can be on the wrong
// side of the engine. `to_ride_home` then has the effort of taking it to the finish, from each
// load.
pub type Guide { chart: read Chart, goal: read Goal, to_ride_home: [Int]? }

pub fn Guide.new(chart: Chart, goal: Goal) -> Guide {
  to_ride_home: [Int]? = if chart.layout.has_roads() {
    chart.targets[goal.finish].deliver
  } else {
    none
  }

  Guide { chart, goal, to_ride_home }
}

fn to_finish(chart: Chart, goal: Goal, from: TrackId) -> Int {
  match goal.ending {
    :at_finish => chart.between(from, goal.finish)
    :anywhere_on(_, _) => 0
    :made_up(muster) =>
      min(muster.engine[pose(from, :west, true)], muster.engine[pose(from, :east, true)])
  }
}

// Adds up the work on each block of cars that are next to each other and have the same goal. They
// all make the `shared` trip together.
type Tally { shared: Int = 0, sum: Int = 0, largest: Int = 0, longest: Int = 0, cuts: Int = 0 }

fn Tally.add(edit self, work: Int, afterward: Int) {
  @sum += max(work - @shared, 0)
  @largest = max(@largest, work - @shared)
  @longest = max(@longest, work + afterward)
}

pub fn Guide.estimate(self, sketch: Sketch) -> Int {
  work = match @goal.ending {
    :made_up(muster) =>
      muster.cars.map(efforts => add_up(@chart, @goal, sketch, efforts)).min() else unreachable
    :at_finish => add_up(@chart, @goal, sketch, @to_ride_home)
    :anywhere_on(_, _) => add_up(@chart, @goal, sketch, none)
  }

  work + (@goal.order?.joints(sketch) else 0) * effort.extra_cut
}

// `to_ride` has the effort that's left for a car that stays in the train, from each load. This is
// the search's inner loop, which is slower if it reads the chart and the goal through a guide.
fn add_up(chart: Chart, goal: Goal, sketch: Sketch, to_ride: [Int]?) -> Int {
  var tally = Tally {}

  // If the trip to a station counted for each block, the search would rush there and leave cars
  // behind, to be fetched later.
  if goal.ending is :anywhere_on(_, some(stop)) {
    tally.shared = max(chart.to_reach(sketch, stop) - effort.station, 0)
  }

  if goal.ending is :at_finish { tally.longest = chart.to_reach(sketch, goal.finish) }

  for index, car in sketch.string {
    place = goal.places[car]
    if index > 0 {
      if goal.places[sketch.string[index - 1]] == place { continue }
      tally.cuts += 1
    }

    :track(track) = place else continue
    tally.add(chart.to_deliver(sketch, sketch.side_of(index), track), to_finish(chart, goal, track))
  }

  if to_ride is some(efforts) {
    at = sketch.engine_index()
    for (cars, side) in [
      (sketch.string[..at], sketch.heading.opposite()),
      (sketch.string[at + 1..], sketch.heading),
    ] {
      if cars.any(car => goal.is_in_train(car)) {
        tally.add(least_along(sketch, from => efforts[load(from, side)]), 0)
      }
    }
  }

  for index, spot in sketch.standing {
    place = goal.places[spot.car]
    if index > 0 and sketch.standing[index - 1].track == spot.track {
      if goal.places[sketch.standing[index - 1].car] == place { continue }
      tally.cuts += 1
    }

    if place == :track(spot.track) { continue }
    if place is :train and to_ride is some(efforts) {
      tally.add(chart.to_fetch_and(sketch, spot.track, from => efforts[from]), 0)
      continue
    }

    last_track = if place is :track(track) { track } else { spot.track }
    tally.add(chart.to_fetch(sketch, spot.track, place), to_finish(chart, goal, last_track))
  }

  // The blocks share much of their running, so only the longest trip counts in full.
  tally.longest + (tally.sum - tally.largest) / 2 + tally.cuts * effort.extra_cut
}
