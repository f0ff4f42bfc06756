// All that the stages do differently on a plain line and on one with road tracks.
import ./budget { Budget }
import ./diagram { TrackId }
import ./goal { Ending }
import ./itinerary { NextWork }
import ./job { CarId, Place, engine }
import ./muster { Muster }
import ./room
import ./shift { Shift }
import ./survey
import ./tactics
import ./train_order { TrainOrder }

pub trait LineKind {
  // Chooses among the cars that are `waiting`, of which there's at least one.
  next_work(self, shift: Shift, waiting: [CarId]) -> NextWork

  // Gets ready to serve a track. It returns false if the whole train can't come to its station.
  head_for(self, edit shift: Shift, edit budget: Budget, track: TrackId) -> Bool

  // How a stage that puts the cars in these places has to leave the train. It's none if no ending
  // would let the rest of the work be done.
  ending_for(self, shift: Shift, places: [Place]) -> Ending?

  // How mixed up an easy stage may leave the train.
  order_to_keep(self, shift: Shift) -> TrainOrder?

  // Whether a train may go where it can't get home from.
  can_cut_train_off(self) -> Bool
}

// With no road track every move can be undone, so a stage needn't look far ahead.
pub data PlainLine {}

pub PlainLine is LineKind {
  fn next_work(self, shift: Shift, waiting: [CarId]) -> NextWork {
    itinerary.on_plain_line(shift, waiting)
  }

  // The search for the work there will find the way.
  fn head_for(self, edit _shift: Shift, edit _budget: Budget, _track: TrackId) -> Bool { true }

  fn ending_for(self, shift: Shift, places: [Place]) -> Ending? {
    :anywhere_on(shift.open_tracks(places), shift.stop)
  }

  // The train is sorted once, before it goes to its finish.
  fn order_to_keep(self, _shift: Shift) -> TrainOrder? { none }

  fn can_cut_train_off(self) -> Bool { false }
}

// A crossing may be for good, so each stage has to leave the train fit for the rest of the day.
pub type RoadLine { to_fetch_early: List<CarId> }

pub fn RoadLine.new(start: Shift) -> RoadLine {
  RoadLine { to_fetch_early: itinerary.cars_to_fetch_early(start) }
}

pub RoadLine is LineKind {
  fn next_work(self, shift: Shift, waiting: [CarId]) -> NextWork {
    itinerary.on_road_line(shift, waiting, @to_fetch_early)
  }

  // The trip is a stage of its own. A search for the work there would be slow to find that the way
  // to it may begin by going off to a runaround.
  fn head_for(self, edit shift: Shift, edit budget: Budget, track: TrackId) -> Bool {
    if not itinerary.is_in_reach(shift.searcher.chart, shift.progress.sketch, track) {
      return false
    }

    ending = @ending_at(track, shift, shift.places) else return false
    shift.reach(edit budget, shift.places, ending, @order_to_keep(shift), tactics.travel)
  }

  fn ending_for(self, shift: Shift, places: [Place]) -> Ending? {
    @ending_at(shift.stop, shift, places)
  }

  // There may be nowhere to sort the train later.
  fn order_to_keep(self, shift: Shift) -> TrainOrder? {
    TrainOrder.no_worse(shift.progress.sketch, shift.goal)
  }

  fn can_cut_train_off(self) -> Bool { true }
}

// The train is made up for its next crossing, in the town of any `stop`, unless it has no cars or
// all the work that's left is in the town where it finishes.
fn RoadLine.ending_at(self, stop: TrackId?, shift: Shift, places: [Place]) -> Ending? {
  var to_visit = List<TrackId>(), destinations = List<TrackId>()
  for car, last in shift.goal.places {
    if car != engine and places[car] is :train {
      destinations.push_unique(room.track_of(shift.goal, last))
    }

    if shift.places[car] != last {
      to_visit.extend([shift.places[car], last].map(place => room.track_of(shift.goal, place)))
    }
  }

  chart = shift.searcher.chart
  open_tracks = shift.open_tracks(places)
  has_to_turn = itinerary.has_to_turn(shift, @to_fetch_early)
  is_home = places != shift.places and not has_to_turn and survey.are_near_finish(chart, to_visit)
  if destinations.is_empty() or is_home { return :anywhere_on(open_tracks, stop) }
  :made_up(try Muster.new(chart, open_tracks, destinations, stop, has_to_turn))
}
