#!/usr/bin/env bash
# Runs each example in README.md against a new replica, and compares its output with its comments.
set -eu
readme="$(dirname "$0")/../README.md"

# Prints README.md's nth block of code, with this script's port in it.
block() {
  awk -v n="$1" '/^```/ { fences++; next } fences == 2 * n - 1' "$readme" | sed "s/9000/$PORT/"
}

# The first block builds and starts the replica, the second defines `say`, and the rest use it.
mkdir tmp
ln -s "$PROGRAM" tmp/main
export TMPDIR=$PWD
start=$(block 1 | grep -v '^stet build$')
eval "$(block 2)"

for number in 3 4 5; do
  exec 4< <(eval "exec env $start")
  server=$!
  trap 'kill "$server"' EXIT
  read -r _listening <&4

  example=$(block "$number")
  [[ $example == say* ]]
  diff <(sed 's/.*# //' <<< "$example") <(eval "$example")

  trap - EXIT
  kill "$server"
  cat <&4  # This ends when the replica does.
done
