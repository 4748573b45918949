#!/bin/sh
# Releases programs that have added the package. A release proves some of the package's claims
# again, and a proof that passes here may not pass there.
set -eu

package=$PWD
user=$(mktemp -d)
trap 'rm -rf "$user"' EXIT
cd "$user"
stet new . tool empty
stet add "$package" local/scheduler

sed -n '/^```stet$/,/^```$/p' "$package/README.md" | sed '/^```/d' > src/main.stet
stet release
out/main | grep -x 'finish 16, lower bound 16'
