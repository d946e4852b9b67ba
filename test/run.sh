#!/bin/sh
# Runs the built program on the example hotel, and on input that it has to refuse.
set -e

cp -r "$(dirname "$0")/../examples" .

expect_exit() {
  expected=$1
  shift
  code=0
  "$PROGRAM" "$@" > out 2> err || code=$?
  [ "$code" = "$expected" ] || { echo "$*: expected $expected, got $code: $(cat err)"; exit 1; }
}

expect_exit 1 examples/harbour-view
diff examples/harbour-view.expected out

# The printed phrase list gives the same findings as the built-in one.
"$PROGRAM" --print-phrases > phrases.txt
expect_exit 1 --phrases phrases.txt examples/harbour-view
diff examples/harbour-view.expected out

# Two editors accept at once, and both acceptances outlast a new name for the folder.
cp -r examples/harbour-view copy
"$PROGRAM" --accept unconfirmed --reason Seen copy > first &
expect_exit 0 --accept 1:65 --reason 'Free in winter' copy
wait $!
mv copy renamed
expect_exit 1 renamed
grep -qF '12 claims in 1 listing: 3 contradicted, 0 unconfirmed, 7 confirmed, 2 accepted.' out
[ "$(ls -A renamed | wc -l)" -eq 3 ]

# With no records, all twelve claims are unconfirmed and none is false.
echo '{"name": "Harbour View"}' > examples/harbour-view/records.json
expect_exit 0 examples/harbour-view
grep -qF '12 claims in 1 listing: 0 contradicted, 12 unconfirmed, 0 confirmed.' out

printf 'Free parking \377' > examples/harbour-view/description.txt
expect_exit 2 examples/harbour-view
grep -qF 'description.txt' err
