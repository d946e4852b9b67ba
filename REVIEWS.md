# Reviews

## Independent review, 2027-01-07
Read the code and its claims, and ran the built program on about 400 hand-written sentences, with odd records. Also tried ten million generated jumbles (no crash), a records file cut short, a link, a full disk and a closed pipe. Nothing was wrong in the quoting, the order or the exit codes.

### Bugs found and fixed
Worst first. Each has a failing test, a test of its whole kind and a fix in the history.

| Input | Records | It said | Right answer |
|-|-|-|-|
| "Free WiFi and parking for all guests", "Free, secure parking" | parking costs $25 | has parking | contradicted |
| "We don't charge a booking fee or a resort fee", "Zero resort fees" | a resort fee of $35 | confirmed, as a charge | contradicted |
| "Free parking from 1st May to 30th September" | charged in June to August | confirmed, for May and September | contradicted |
| "…a resort fee of", then "$20" on the next line | $35 | confirmed | contradicted |
| "Rates do not include the resort fee. The fee is $20." | $35 | confirmed | not confirmed |
| "Parking is $20 to $30" | fees of $20 and $50 | confirmed | contradicted |
| "Parking is $25 per month" | $25 per night | confirmed | unconfirmed |
| "Free parking" | "Parking fees" of $25, and "parking" of 0 | confirmed | contradicted |
| "All rooms have a balcony overlooking the garden or the sea" | one room has none | confirmed | contradicted |
| "Three large single beds", "sleeps 2 adults, 2 children" | two beds, sleeps 2 | confirmed | contradicted |
| "Parking from $20" | $20, and $50 in summer | contradicted | confirmed |
| "Parking is $5 per hour" | $25, with a `per` of `nightly` | contradicted | unconfirmed |
| "Balcony (some rooms only)", "Half of the rooms…", "Rooms 101 and 102…" | those rooms have one | contradicted | confirmed |
| "Rates do not cover breakfast", "We haven't got a sauna" | both true | contradicted | confirmed |

### Left as they are
These wordings were tried and are still misread. The owner has chosen to leave them, and had the others mended.

They can hide a charge:
- "Rates exclude WiFi" only says that the thing is there.
- "Rates do not include the resort fee. The amount is $20." is confirmed at any amount.

They can call a true sentence false:
- "A balcony for some chalets" is read as all rooms.
- "Beach: 200 m" is read as on site.

Others:
- A room that's named "Sea View" hides the claim in "Sea view from every room".
- A record named "non-smoking" isn't matched, and gets a note. Write `smoking`, with `available` false.
- "Rates do not include non-smoking rooms" is read as no smoking in some rooms.
- Time grows with the square of the rooms if each has its own fee records: 0.4 s for 500 rooms, and 13 s for 3,000.

### What the claims permit
The claims start from the promises as read, so every misreading above left them all true. The one fault inside them was "from": the rule, the code and the model all applied it to each room and month alone, and the harm claims left it out. The rule is mended, the harm claims now cover a range's top, and a drawn test checks "from" against the lowest fee.
