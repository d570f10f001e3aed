#!/bin/sh
# Proves, releases and runs programs that import this package, each in a project of its own. They
# prove only the claims that they need, and without proofs/, so our own proof doesn't speak for them.

. test/importer/release.sh

# Prints the example under a heading of README.md.
example() {
  awk -v heading="## $1" '
    /^## / { here = $0 == heading }
    /^```/ { inside = $0 == "```stet"; next }
    here && inside
  ' README.md
}

# Matches a program's output against a pattern. A busy machine can spoil a run on the real clock, so
# those are given a number of tries.
prints() {
  for _ in $(seq "${3:-1}"); do
    output=$("$work/$1/out/main")
    case $output in $2) return ;; esac
  done

  printf '%s printed:\n%s\n' "$1" "$output"
  exit 1
}

example "Playing a recording" | release playing
prints playing "search is * late
browse is * late
buy is * late
0 slipped 4[01][0-9]*ms
1 slipped 0s" 10

example "Skipping ahead" | release skipping
prints skipping "skipped 1"

example "Driving it yourself" | release driving
prints driving "search at 0s
buy at 4.5s"

example "Dropping an event" | release dropping
prints dropping "dropped buy of lap 0
leave slipped 18s"

sed 's|^import pace|import local/pace|' test/importer/steering.stet | release steering
prints steering "paused at 10s
30s plays at 200ms
c 3 at 100ms
d 4 at 200ms
finished with 2 released and 2 skipped
paused at 10s
c 3 at 100ms
d 4 at 200ms
finished with 2 released and 2 skipped" 10
