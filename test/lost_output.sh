#!/bin/sh
# A table that couldn't be written never passes for a whole one, and a slow reader gets all of it.
set -eu

"$PROGRAM" init tree
mkdir -p tree/samples/2020-03-01/a
echo '1 2' > tree/samples/2020-03-01/a/0000

expect_lost() {
  code=0
  "$PROGRAM" "$@" > /dev/full 2> err || code=$?
  cat err
  test "$code" = 2
  grep -q "^rollup: the output is incomplete" err
}

# An empty file would by itself make the exit code 1.
touch tree/samples/2020-03-01/a/0005
expect_lost totals tree 2020-03
rm tree/samples/2020-03-01/a/0005
expect_lost report tree

{ "$PROGRAM" gaps tree 2020-03 $(seq -f --port=%g 2000); echo "$?" > code; } | { sleep 3; cat; } > out
test "$(cat code)" = 0
test "$(wc -l < out)" = 2001
