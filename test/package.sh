#!/bin/sh
# Adds the library to a new project, as its user would, and runs the example there.
set -eu

library=$(cd "$(dirname "$0")/.." && pwd)
project=$(mktemp -d)
trap 'rm -rf "$project"' EXIT

stet new "$project" tool empty > /dev/null
cd "$project"
stet add "$library" acme/trace_money
sed 's|^import ../trace_money|import acme/trace_money|' "$library/examples/library.stet" \
  > src/main.stet
stet run src/main.stet > printed
grep -qx 'Rolling: Ann has 20.00, and 60.00 of the yacht' printed
grep -qx "  That's now worth 45.00, so Ann recovers 65.00" printed
