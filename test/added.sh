#!/bin/sh
# Adds the package to a new project, as its users do, and runs README.md's examples and the demo
# there. Some things compile inside the package that don't outside it.
set -eu

. test/helpers/user_project.sh

# Builds standard input as the project's program, and compares its output and exit code. The trace
# that a development build prints after an error is left out. The program has to compile without a
# warning, such as the one for a failure that a log can't show.
expect() {
  cat > src/main.stet
  stet check > checked.txt 2>&1 || { cat checked.txt >&2; exit 1; }
  if grep ': warning: ' checked.txt >&2; then exit 1; fi
  stet build src/main.stet --dev -o tmp/main
  code=0
  tmp/main > printed.txt 2>&1 || code=$?
  printed=$(sed '/^  .* (.*\.stet:[0-9]*)$/d' printed.txt)
  if [ "$code" != "$1" ] || [ "$printed" != "$2" ]; then
    printf 'expected exit code %s and:\n%s\nbut got %s and:\n%s\n' "$1" "$2" "$code" "$printed" >&2
    exit 1
  fi
}

# The demo as a user would copy it, with one edit to its project.
demo() { sed -e 's|^import scheduler|import local/scheduler|' -e "$1" "$package/demo/main.stet"; }

readme_block stet 1 | expect 0 "$(readme_block text 1)"
readme_block stet 2 | expect 0 "$(readme_block text 2)"
readme_block stet 3 | expect 0 "$(readme_block text 3)"

readme_block stet 1 | sed 's/horizon: 24/horizon: 14/' |
  expect 1 "error: no schedule exists: task roof wouldn't fit even with every resource to itself"

demo '/^  for task in/,/^  }/d; /^\/\/ Draws/,/^}/d; s/ Slot,//' |
  expect 0 'Done at hour 28. No plan is done before hour 28.'

demo 's/id: "fence"/id: "dig"/' |
  expect 1 'the project has a mistake: "two tasks have the id dig"'

demo 's/horizon: 48/horizon: 27/' |
  expect 1 "no schedule exists: \"task inspect wouldn't fit even with every resource to itself\""
