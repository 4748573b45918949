// A builder's yard plans a small house, in hours. It has three builders and one crane.

import scheduler { Demand, Exception, Period, Project, Resource, Slot, Task }

fn crew(amount: scheduler.Amount) -> Demand { Demand { resource: "crew", amount } }

fn house() -> Project<Text> {
  crane = Demand { resource: "crane" }
  servicing = Exception { period: Period { from: 10, to: 13 }, capacity: 0 }
  Project {
    horizon: 48,
    // Four shifts of ten hours, with a break after each.
    working_time: List.filled_by(4, shift => Period { from: shift * 12, to: shift * 12 + 10 }),
    resources: [
      Resource { name: "crew", capacity: 3 },
      Resource { name: "crane", capacity: 1, exceptions: [servicing] },
    ],
    tasks: [
      Task { id: "dig", duration: 4, demands: [crew(2)] },
      Task { id: "fence", duration: 3, demands: [crew(1)] },
      Task { id: "unload", duration: 2, demands: [crew(1), crane] },
      Task { id: "footings", duration: 5, unattended: 4, after: ["dig"], demands: [crew(2)] },
      Task { id: "drains", duration: 4, after: ["dig"], demands: [crew(1)] },
      Task { id: "frame", duration: 6, after: ["footings", "unload"], demands: [crew(2), crane] },
      Task { id: "roof", duration: 3, after: ["frame"], demands: [crew(2), crane] },
      Task { id: "wiring", duration: 2, after: ["frame"], demands: [crew(1)] },
      Task {
        id: "inspect",
        duration: 2,
        after: ["roof", "wiring", "drains"],
        working_time: [Period { from: 26, to: 30 }],
      },
    ],
  }
}

// Draws a task's work as #, its unattended time as ~, and its slack as dots.
fn bar(task: Task<Text>, slot: Slot) -> Text {
  " ".repeat(slot.start)
    + "#".repeat(task.duration)
    + "~".repeat(task.unattended)
    + ".".repeat(slot.slack)
}

fn main() -> u8 {
  project = house()
  plan = scheduler.schedule(project) catch failure {
    Log.line(match failure {
      :invalid(mistake) => "the project has a mistake: {mistake}"
      :impossible(obstacle) => "no schedule exists: {obstacle}"
      :unplaced(id) => "no place was found for {id}, though there may be one"
    })

    return 1
  }

  for task in project.tasks {
    Console.print("{task.id.pad_end(9)}|{bar(task, plan.slots[task.id]).pad_end(plan.finish)}|")
  }

  Console.print("Done at hour {plan.finish}. No plan is done before hour {plan.lower_bound}.")
  0
}
