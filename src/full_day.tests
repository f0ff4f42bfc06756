// The check for any job that a crew could work in full.
import ./budget { steps_per_effort }
import ./conductor
import ./job { Job }
import ./model
import ./planner
import ./switchlist

pub data Worked { list: Text, feet_run: Int }

// Plans a job, has the conductor follow the printed list, and expects everything to be delivered.
pub fn expect_all_delivered(
  job: Job,
  full_search: Int = steps_per_effort,
  longest_shove: Int? = none,
) -> Worked {
  plan = planner.plan(job, full_search)
  list = switchlist.write(job, plan).text()
  expect conductor.follow(job, list, longest_shove) == model.wanted_places(job)
  feet_run = plan.moves.sum(move => if move is :run(_, ahead) {
    ahead.sum(span => span.length())
  } else {
    0
  })

  Worked { list, feet_run }
}
