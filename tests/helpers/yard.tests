// A yard with one crane, and a building site with one crew.

import scheduler { Amount, Demand, Project, Resource, Task, Time }

pub fn lift(id: Str, duration: Time, take after: List<Text> = []) -> Task<Text> {
  Task { id, duration, after, demands: [Demand { resource: "crane" }] }
}

pub fn yard(take tasks: List<Task<Text>>, horizon: Time = 100) -> Project<Text> {
  Project { horizon, tasks, resources: [Resource { name: "crane", capacity: 1 }] }
}

pub fn crew_task(id: Str, duration: Time, crew: Amount, take after: List<Text> = []) -> Task<Text> {
  Task { id, duration, after, demands: [Demand { resource: "crew", amount: crew }] }
}

pub fn site(crew: Amount, horizon: Time, take tasks: List<Task<Text>>) -> Project<Text> {
  Project { horizon, tasks, resources: [Resource { name: "crew", capacity: crew }] }
}
