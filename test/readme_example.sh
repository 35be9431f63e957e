#!/usr/bin/env bash
# Runs README.md's example on the built server, and compares the replies with those that it shows.
#
# This starts in an empty folder, with the program's path in PROGRAM and a free port in PORT.
set -u
unset DATA DATA_THERE HOST
export no_proxy='*'

example=$(awk '/^## / { is_in = /Trying it/ } is_in && /^    /' "$(dirname "$0")/../README.md")

# A reply is shown after `#`, and any more lines of it have a second space.
shown=$(awk '/^    #  / { printf "%s", substr($0, 8); next } /^    # / { printf "\n%s", substr($0, 7) }' \
  <<< "$example" | sed 1d)
[ -n "$shown" ] || { echo "README.md shows no replies" >&2; exit 1; }

mkdir -p tmp && ln -s "$PROGRAM" tmp/main
trap 'kill "$desk" 2>/dev/null; wait' EXIT
eval "$example" > replies

# The page hides ids and tokens, and was written in 2027.
diff <(echo "$shown") <(sed -E "s/^ //; s/[0-9a-f]{32}/…/g; s/$july-/2028-07-/g" replies)
