#!/usr/bin/env bash
# Starts the built server with no harbormaster's token, and with one that's a character too short.
#
# This starts in an empty folder, with the program's path in PROGRAM and a free port in PORT.
set -u
unset HARBORMASTER_TOKEN DATA DATA_THERE

die() { echo "line ${BASH_LINENO[-2]}: $1" >&2; exit 1; }

expect_refusal() {
  said=$(timeout 30 "$PROGRAM" 2>&1)
  status=$?
  [ $status = 2 ] || die "expected status 2, but got $status"
  [[ $said == *HARBORMASTER_TOKEN* ]] || die "the setting isn't named in: $said"
  [ ! -e data ] || die "a data folder was made"
}

expect_refusal
HARBORMASTER_TOKEN=fifteen-letters expect_refusal
