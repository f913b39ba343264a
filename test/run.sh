#!/bin/sh
# Tests the output and exit codes of the built program, $PROGRAM. It runs in an empty folder.
set -eu

expect_exit() {
  expected_code=$1
  shift
  code=0
  "$@" > stdout 2> stderr || code=$?
  if [ "$code" != "$expected_code" ]; then
    echo "$*: expected exit code $expected_code, but got $code: $(cat stderr)"
    exit 1
  fi
}

cat > contest.json <<'END'
{"title": "Leader", "candidates": ["Ann", "Bo"],
 "layouts": {"A": {"ranks": 2, "rows": ["Ann", "Bo"]}, "B": {"ranks": 2, "rows": ["Bo", "Ann"]}}}
END
printf 'batch,ballot,layout,grid\nb,1,A,x./.x\nb,2,B,.x/x.\n' > ballots.csv
printf '2 1\n2 1 2 0\n0\n"Ann"\n"Bo"\n"Leader"\n' > expected

expect_exit 0 "$PROGRAM" contest.json ballots.csv --out first
diff expected first/rankings.blt

# The contest has no rule for this tie.
echo 'b,3,A,x./x.' >> ballots.csv
mkdir empty
expect_exit 1 "$PROGRAM" contest.json ballots.csv --out empty/
diff expected empty/rankings.blt

expect_exit 2 "$PROGRAM" contest.json missing.csv --out never
test ! -e never

expect_exit 3 "$PROGRAM" contest.json ballots.csv --out first
expect_exit 3 "$PROGRAM" contest.json ballots.csv --out ballots.csv
grep -q '^b,3,A' ballots.csv
