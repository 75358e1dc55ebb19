#!/bin/sh
# Runs the built weekly example several times at once, and kills it, with real processes and locks.
set -eu
work=$(mktemp -d)
trap 'rm -rf "$work"' EXIT
stet build demo/weekly.stet --dev -o "$work/weekly" >/dev/null

fail() { echo "try $try: $1"; exit 1; }
treasures() { seq -f 'text("treasure %g")' "$1"; }
enter_empty_folder() { cd "$(mktemp -d "$work/XXXXXX")"; }

for try in $(seq 100); do
  enter_empty_folder
  ../weekly >first &
  ../weekly >second
  wait $!
  both=$(cat first second)
  [ "$both" = "$(treasures 1; treasures 2)" ] || [ "$both" = "$(treasures 2; treasures 1)" ] \
    || fail "neither run carried on from the other"
  [ "$(../weekly)" = "$(treasures 3)" ] || fail "a session was lost"
done

for try in $(seq 10); do
  enter_empty_folder
  runs=
  for run in $(seq 6); do
    ../weekly >"printed$run" &
    runs="$runs $!"
  done

  for run in $runs; do wait "$run" || fail "one of six runs failed"; done
  printed=$(for run in $(seq 6); do paste -s "printed$run"; done | sort)
  expected=$(for count in $(seq 6); do treasures "$count" | paste -s -; done | sort)
  [ "$printed" = "$expected" ] || fail "six runs didn't take turns"
done

# The delays go from 0.1 to 10 ms, which is longer than a run takes.
for try in $(seq 100); do
  enter_empty_folder
  ../weekly >/dev/null
  timeout --foreground -s KILL "$(printf '0.%04d' "$try")" ../weekly >/dev/null || true
  next=$(timeout 10 ../weekly) || fail "a killed run got in the next one's way"
  [ "$next" = "$(treasures 2)" ] || [ "$next" = "$(treasures 3)" ] || fail "a session was lost"
done
