#!/bin/sh
# Runs the built program on large inputs: a chain of 2,000 hotels, one description of 10,000
# paragraphs, 20,000 findings that are accepted at once, 40,000 claims on one line of HTML, a long
# line of markup that's never closed, and one sentence that lists 6,000 things.
set -e

example="$(dirname "$0")/../examples/harbour-view"
cp -r "$example" hotel

"$PROGRAM" $(yes hotel | head -n 2000) > out || [ $? = 1 ]
tail -n 1 out | grep -qxF '24,000 claims in 2,000 listings: 8,000 contradicted, 2,000 unconfirmed, 14,000 confirmed.'
[ "$(grep '^hotel/' out | head -n 2000 | grep -c '(money)')" = 2000 ]

awk '{ text = text $0 "\n" } END { for (n = 0; n < 3334; n++) print text }' "$example/description.txt" > hotel/description.txt
"$PROGRAM" hotel > out || [ $? = 1 ]
tail -n 1 out | grep -qxF '40,008 claims in 1 listing: 13,336 contradicted, 3,334 unconfirmed, 23,338 confirmed.'
grep -qF 'hotel/description.txt:29998:65: contradicted (money)' out

# Accepts 20,000 different findings at once, and then checks against them.
awk 'BEGIN { for (n = 0; n < 20000; n++) print "Try sauna number " n ". Free parking.\n" }' > hotel/description.txt
"$PROGRAM" --accept unconfirmed --reason Seen hotel > out
[ "$(grep -c '^  Accepted:  Seen$' out)" = 20000 ]
"$PROGRAM" --accept 1:21 --reason Winter hotel > out
"$PROGRAM" --reopen 1:5 hotel > out
"$PROGRAM" hotel > out
tail -n 1 out | grep -qxF '40,000 claims in 1 listing: 0 contradicted, 1 unconfirmed, 0 confirmed, 39,999 accepted.'

# Reads 40,000 claims on one line of HTML, and then a line of markup that's never closed.
awk 'BEGIN { for (n = 0; n < 20000; n++) printf "<p>A <b>sauna</b>.<br>Free&nbsp;parking.</p>" }' > hotel/description.txt
rm hotel/accepted.json
"$PROGRAM" hotel > out || [ $? = 1 ]
tail -n 1 out | grep -qxF '40,000 claims in 1 listing: 20,000 contradicted, 20,000 unconfirmed, 0 confirmed.'
grep -qF 'hotel/description.txt:1:879979: contradicted (money)' out

awk 'BEGIN { for (n = 0; n < 200000; n++) printf "<a &#1 &amp. " }' > hotel/description.txt
"$PROGRAM" hotel | grep -qxF '0 claims in 1 listing: 0 contradicted, 0 unconfirmed, 0 confirmed.'

# Reads one sentence that lists 6,000 things, any of whose commas might open an aside.
awk 'BEGIN { for (n = 0; n < 3000; n++) printf "suites, a sauna, " }' > hotel/description.txt
"$PROGRAM" hotel | tail -n 1 | grep -qxF '3,000 claims in 1 listing: 0 contradicted, 3,000 unconfirmed, 0 confirmed.'
