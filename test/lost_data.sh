#!/usr/bin/env bash
# Takes the built server's data folder away, and runs README.md's commands for a backup and a
# restore as they're written there.
#
# This starts in an empty folder, with the program's path in PROGRAM, a free port in PORT, and its
# address in URL.
set -u
readme=$(dirname "$0")/../README.md
export HARBORMASTER_TOKEN=the-harbormasters-test-token
unset DATA DATA_THERE

die() { echo "line ${BASH_LINENO[-2]}: $1" >&2; exit 1; }
expect() { [ "$1" = "$2" ] || die "expected $2, but got $1"; }

# Runs the indented lines after the paragraph that starts with these words.
run_readme() {
  local commands
  commands=$(awk "/^$1/ { found = 1 } found && /^    / { print; seen = 1; next } seen { exit }" "$readme")
  [ -n "$commands" ] || die "README.md has no commands for: $1"
  eval "$commands"
}

fetch() { curl -s --noproxy '*' --max-time 60 "$@"; }
call() { fetch "$URL$2" -H "Authorization: Bearer $1" ${3:+-d "$3"} "${@:4}"; }
field() { sed "s/.*\"$1\":\"\([^\"]*\)\".*/\1/"; }
health() { fetch "$URL/healthz" -o /dev/null -w '%{http_code}'; }

await_ready() {
  for _ in {1..300}; do
    [ "$(health)" = 200 ] && return
    sleep 0.1
  done
  die "the desk isn't ready"
}

year=$(($(date +%Y) + 1))

# Books the night of this day of next July, and prints the status.
book() {
  call "$visitor" /stays '{"berth": "A", "arrival": "'$year-07-$1'", "departure": "'$year-07-$(($1 + 1))'",
    "boat": {"name": "Tern", "length_m": 10, "beam_m": 3.4, "draft_m": 1.8}}' -o /dev/null -w '%{http_code}'
}

mkdir -p tmp && ln -s "$PROGRAM" tmp/main
tmp/main & desk=$!
trap 'kill "$desk" 2>/dev/null; wait' EXIT
await_ready
hal=$(call $HARBORMASTER_TOKEN /people '{"name": "Hal", "role": "holder"}')
visitor=$(call $HARBORMASTER_TOKEN /people '{"name": "Vic", "role": "visitor"}' | field token)
call $HARBORMASTER_TOKEN /berths '{"name": "A", "holder": "'"$(field id <<< "$hal")"'",
  "length_m": 12, "width_m": 4, "depth_m": 2.5}' > /dev/null
call "$(field token <<< "$hal")" /berths/A/release '{"from": "'$year'-07-01", "until": "'$year'-08-01"}'
expect "$(book 10) $(book 10) $(health)" "201 409 200"
backed_up=$(call "$visitor" /stays)

run_readme "To take a backup"
await_ready

# While the folder is moved, only a change that reaches the disk fails. The simulation's faults
# don't show that, and it's what tests that the desk's own trial does reach it.
mv data moved
sleep 2  # The store only looks for its folder now and then.
expect "$(book 11)" 503
for _ in 1 2 3; do
  sleep 1
  expect "$(health)" 503
done
mv moved data
await_ready
expect "$(book 12)" 201

# A restore replaces data that's there.
run_readme "To restore it"
await_ready
expect "$(call "$visitor" /stays)" "$backed_up"

rm -r data
expect "$(book 13)" 503
sleep 1
expect "$(health)" 503
run_readme "To restore it"
await_ready
expect "$(call "$visitor" /stays)" "$backed_up"
expect "$(book 13)" 201

kill "$desk"; wait "$desk"
mkdir empty
for folder in missing empty; do
  DATA=$folder DATA_THERE=1 timeout 30 tmp/main
  expect $? 2
done
