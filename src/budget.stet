// Limits the steps that a day's searches consider. Counting steps makes the plan the same on every
// machine, as a time limit wouldn't.
import ./job { Job }

// The most steps that one search considers at the default effort, which takes a second or two.
pub const steps_per_effort = 2_000_000

// All that's charged to the day.
pub type Charge =
  // Any search for the day's own moves, whether or not it finds them.
  | search(steps: Int)
  // Groups of cars can be very many, so looking one over is charged even if it gets no search.
  | measuring_a_group
  // This is a flat charge for the errands that are tried for a group's cars.
  | inspecting_a_group

fn Charge.steps(self) -> Int {
  match self {
    :search(steps) => steps
    :measuring_a_group => 100
    :inspecting_a_group => 10_000
  }
}

// An errand's searches aren't charged, and each gets this many steps instead. They find the
// obstacles, which have to be the same whatever the effort, and however little of the day is left.
// An errand has few sketches, so this is enough to try them all, even on a long line.
pub const steps_per_errand = 5_000_000

// There's one for the whole day. A ration is `full_search` steps for every 50 cars.
pub type Budget { full_search: Int, ration: Int, pub readonly spent: Int = 0 }

const cars_per_ration = 50

pub fn Budget.new(job: Job, full_search: Int) -> Budget {
  cars = job.shipments.size - 1
  Budget { full_search, ration: full_search * max(cars.ceil_div(cars_per_ration), 1) }
}

pub fn Budget.charge(edit self, charge: Charge) { @spent += charge.steps() }

// A day on which search after search gives up would take far too long if each got its full steps.
// So they're cut as the rations run out, which still leaves enough to find the easy work.
table percent_allowed(rations_spent: Int) -> Int {
  0..=3 => 100
  4..=7 => 10
  8..=9 => 1
  else  => 0
}

// The most steps that the next search may consider.
pub fn Budget.next_search(self) -> Int { @full_search * percent_allowed(@spent / @ration) / 100 }
