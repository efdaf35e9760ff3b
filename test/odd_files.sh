#!/bin/sh
# Links and pipes among the samples are never followed, read or removed.
set -eu

"$PROGRAM" init tree
day=tree/samples/2020-03-01
mkdir -p "$day/a" outside tree/samples/lost+found
echo '5 6' > outside/0000
echo '1 2' > "$day/a/0000"
ln -s "$PWD/outside/0000" "$day/a/0005"
mkfifo "$day/a/0010"
ln -s "$PWD/outside" "$day/b"
ln -s "$PWD/outside" tree/samples/2020-03-02

code=0
"$PROGRAM" age tree > out 2> err || code=$?
cat err
test "$code" = 1
test "$(cat out)" = '2020-03-01 -> monthly/2020-03.jsonl: 1 new, 0 repeated'
test "$(wc -l < err)" = 4
test -f outside/0000
test -L "$day/a/0005"
test -p "$day/a/0010"
test ! -e "$day/a/0000"

rm "$day/a/0005" "$day/a/0010" "$day/b" tree/samples/2020-03-02
"$PROGRAM" age tree
test "$(ls tree/samples)" = lost+found
"$PROGRAM" totals tree 2020-03 | tail -n +2 > totals
printf 'a\t1\t8927\t1\t1\t2020-03-01T00:00Z\t2\t2\t2020-03-01T00:00Z\n' | diff - totals
