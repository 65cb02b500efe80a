#!/bin/sh
# Tests the output and exit codes of the built program, $PROGRAM. It runs in an empty folder.
set -eu

# Runs a command, saves what it prints in the files out and err, and checks its exit code.
expect_exit() {
  expected_code=$1
  shift
  code=0
  "$@" > out 2> err || code=$?
  if [ "$code" != "$expected_code" ]; then
    echo "$*: expected exit code $expected_code, but got $code: $(cat err)"
    exit 1
  fi
}

expect_text() {
  grep -qF -- "$2" "$1" || { echo "expected '$2' in $1, but got: $(cat "$1")"; exit 1; }
}

cat > town.json <<'END'
{
  "trucks": [{"capacity": 10}, {"capacity": 6}],
  "customers": [
    {"demand": 4, "earliest": 0, "latest": 30},
    {"demand": 6, "earliest": 25, "latest": 40},
    {"demand": 3, "earliest": 0, "latest": 45}
  ],
  "travel": [[0, 10, 20, 30], [11, 0, 5, 25], [21, 6, 0, 20], [31, 26, 12, 0]]
}
END
export COSTS_97='{"routes": [[1, 2], [3]]}' COSTS_92='{"routes": [[2, 3], [1]]}'

# Makes a solver of this name from a line of shell.
solver() {
  printf '#!/bin/sh\n%s\n' "$2" > "$1"
  chmod +x "$1"
}

# A solver gets the instance on its standard input.
solver reader 'cmp - town.json && echo "$COSTS_97"'
expect_exit 0 "$PROGRAM" town.json ./reader --deadline 1h
expect_text out '"solver":"./reader"'
expect_text out '"cost":97'

# It gets the instance that was parsed, whatever happens to the file and whoever else reads it.
cp town.json changing.json
solver vandal 'cat > /dev/null; echo "{}" > changing.json; touch changed'
solver patient 'until [ -e changed ]; do sleep 0.1; done; exec ./reader'
expect_exit 0 "$PROGRAM" changing.json ./vandal ./patient --deadline 1m

# A byte-order mark, which some editors add, is no part of the instance.
{ printf '\357\273\277'; cat town.json; } > marked.json
expect_exit 0 "$PROGRAM" marked.json ./reader --deadline 1h

# With nowhere to put the solvers' copy, there's no race.
expect_exit 2 env TMPDIR="$PWD/town.json" "$PROGRAM" town.json ./reader --deadline 1h
expect_text err "couldn't copy the instance for the solvers"

# What a solver says on its standard error is passed through, and isn't a candidate.
solver chatty 'echo "$COSTS_92" >&2; echo "$COSTS_97"'
expect_exit 0 "$PROGRAM" town.json ./chatty --deadline 1h
expect_text out '"cost":97'
expect_text err "$COSTS_92"

solver cheat 'echo "{\"routes\": [[1, 2, 3]]}"'
expect_exit 1 "$PROGRAM" town.json ./cheat ./missing --deadline 1h
[ ! -s out ]

expect_exit 2 "$PROGRAM" missing ./reader --deadline 1h
expect_text err 'no such file or folder'

# An earlier answer can be in any folder, and is written again byte for byte.
expect_exit 0 "$PROGRAM" town.json ./reader --deadline 1h
mkdir evening
cp out 'evening/first race.json'
expect_exit 0 "$PROGRAM" --keep 'evening/first race.json' town.json ./cheat ./missing --deadline 1h
cmp out 'evening/first race.json'
[ "$(tail -n 1 err)" = 'evening/first race.json: kept' ]

# Routes can beat it even if they're printed after their solver has returned.
solver detached 'setsid -f sh -c "sleep 0.3; printenv COSTS_92"'
expect_exit 0 "$PROGRAM" town.json ./detached --deadline 1m --keep 'evening/first race.json'
expect_text out '"cost":92'
expect_text err 'evening/first race.json: beaten'

expect_exit 2 "$PROGRAM" town.json ./reader --deadline 1h --keep evening
expect_text err "\"evening\": it's a folder"

expect_exit 0 "$PROGRAM" --help
expect_text out usage
expect_text out '--keep FILE'
