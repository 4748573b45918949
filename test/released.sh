#!/bin/sh
# Releases programs that have added the package. A release proves some of the package's claims
# again, and a proof that passes here may not pass there.
set -eu

. test/helpers/user_project.sh

readme_block stet 1 > src/main.stet

# A program that claims nothing shouldn't have to prove any of the package, as it would if a `pub`
# function had a `proved require`. A proof's report always says what it assumed.
stet prove -v > proved.txt 2>&1 || { cat proved.txt >&2; exit 1; }
if grep -E '^(Proved|Assumed)' proved.txt; then
  echo 'a program with no claims had to prove some of the package' >&2
  exit 1
fi

stet release
out/main | grep -x 'finish 16, lower bound 16'

# README.md tells users to claim a rule on their own function. That proves the engine again, and
# the public calls for their type of id.
cat > src/main.stet <<'END'
import local/scheduler { Effort, Project, Schedule, Task }

data Sample { batch: Int, well: Char }

// These claims rest on the promises of both calls.
fn planned(project: Project<Sample>, effort: Effort, is_shortest_first: Bool) -> Schedule<Sample> {
  claim terminates
  claim if succeeds { result.lower_bound <= result.finish <= project.horizon }
  claim if succeeds {
    every task in project.tasks {
      result.slots.get(task.id) is some(slot)
        and slot.end == slot.start + task.duration + task.unattended
        and slot.end + slot.slack <= result.finish
    }
  }

  claim if fails :unplaced(id) { any task in project.tasks { task.id == id } }
  claim if project.tasks.size == 2 and project.tasks[0].id == project.tasks[1].id { fails }

  if is_shortest_first {
    scheduler.schedule_by(project, task => -task.duration, effort)
  } else {
    scheduler.schedule(project, effort)
  }
}

fn main() {
  task = Task { id: Sample { batch: 1, well: 'a' }, duration: 2 }
  plan = planned(Project { horizon: 5, tasks: [task] }, Effort {}, true) catch _ { return }
  Console.print("finish {plan.finish}")
}
END
stet release
out/main | grep -x 'finish 2'
