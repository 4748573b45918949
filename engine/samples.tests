// Small times and models for the engine's tests.

import ./calendar { Calendar, Period, Time }
import ./model { Job, Link, Model, Need }
import ./profile { Amount, Profile }

pub type SmallTime = Int where 0 <= it <= 12

fn all_day() -> Calendar { Calendar([Period { from: 0, to: 100 }]) }

pub fn job(duration: Time, crew: Amount, take after: List<Size> = []) -> Job {
  predecessors = after.map(before => Link { job: before })
  Job { duration, predecessors, needs: [Need { resource: 0, amount: crew }], calendar: all_day() }
}

pub fn with_crew_of_two(take jobs: List<Job>, horizon: Time = 100) -> Model {
  Model { horizon, calendar: all_day(), capacities: [Profile(2)], jobs }
}
