#!/bin/sh
# Adds the library to a new project, as a user would, and runs README.md's example there.
set -eu
project=$(cd "$(dirname "$0")/.." && pwd)

stet new user tool empty > /dev/null
cd user
stet add "$project" rail/interlock
sed -n '/^```stet$/,/^```$/p' "$project/README.md" | grep -v '^```' > src/main.stet
stet run src/main.stet > ../out
[ "$(tail -n 1 ../out)" = "S-T: released" ]
