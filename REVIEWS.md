# Reviews

## Independent review, 2027-01-07
Read the code and its claims, and ran the built program on about 400 hand-written sentences, with odd records. Also tried ten million generated jumbles (no crash), a records file cut short, a link, a full disk and a closed pipe. Nothing was wrong in the quoting, the order or the exit codes.

### Bugs found and fixed
Worst first. Each has a failing test, a test of its whole kind and a fix in the history.

| Input | Records | It said | Right answer |
|-|-|-|-|
| "Free WiFi and parking for all guests", "Free, secure parking" | parking costs $25 | has parking | contradicted |
| "We don't charge a booking fee or a resort fee", "Zero resort fees" | a resort fee of $35 | confirmed, as a charge | contradicted |
| "Free parking from 1st May to 30th September" | charged in June to August | confirmed, for May and September | contradicted |
| "…a resort fee of", then "$20" on the next line | $35 | confirmed | contradicted |
| "Rates do not include the resort fee. The fee is $20." | $35 | confirmed | not confirmed |
| "Parking is $20 to $30" | fees of $20 and $50 | confirmed | contradicted |
| "Parking is $25 per month" | $25 per night | confirmed | unconfirmed |
| "Free parking" | "Parking fees" of $25, and "parking" of 0 | confirmed | contradicted |
| "All rooms have a balcony overlooking the garden or the sea" | one room has none | confirmed | contradicted |
| "Three large single beds", "sleeps 2 adults, 2 children" | two beds, sleeps 2 | confirmed | contradicted |
| "Parking from $20" | $20, and $50 in summer | contradicted | confirmed |
| "Parking is $5 per hour" | $25, with a `per` of `nightly` | contradicted | unconfirmed |
| "Balcony (some rooms only)", "Half of the rooms…", "Rooms 101 and 102…" | those rooms have one | contradicted | confirmed |
| "Rates do not cover breakfast", "We haven't got a sauna" | both true | contradicted | confirmed |

### Left as they are
These wordings were tried and are still misread. The owner has chosen to leave them, and had the others mended.

They can hide a charge:
- "Rates exclude WiFi" only says that the thing is there.
- "Rates do not include the resort fee. The amount is $20." is confirmed at any amount.

They can call a true sentence false:
- "A balcony for some chalets" is read as all rooms.
- "Beach: 200 m" is read as on site.

Others:
- A room that's named "Sea View" hides the claim in "Sea view from every room".
- A record named "non-smoking" isn't matched, and gets a note. Write `smoking`, with `available` false.
- "Rates do not include non-smoking rooms" is read as no smoking in some rooms.
- Time grows with the square of the rooms if each has its own fee records: 0.4 s for 500 rooms, and 13 s for 3,000.

### What the claims permit
The claims start from the promises as read, so every misreading above left them all true. The one fault inside them was "from": the rule, the code and the model all applied it to each room and month alone, and the harm claims left it out. The rule is mended, the harm claims now cover a range's top, and a drawn test checks "from" against the lowest fee.

## Second independent review, 2027-01-07
Read the claims, the judging, markup and acceptances, and the main reading code, and ran the built program on about 230 hand-written descriptions. Also tried 3,000 drawn descriptions with and without markup, long lines of tags, 30 editors accepting at once, a lapse and a reopening, an `accepted.json` cut short, the same folder twice, and links. Nothing was wrong in replacing markup, quoting or keeping acceptances.

### Bugs found
Worst first. The first three have since been fixed, and the fourth is a limit in README.md. In the inputs, `\n` is a line break.

**1. Saying "free" or "no" twice is read as the opposite.** Each sentence plainly promises no charge, or denies the thing. The first five let a charge pass with nothing shown and exit 0.

| Input | Records | It said | Right answer |
|-|-|-|-|
| "Breakfast is included at no extra cost." | breakfast costs $15 | confirmed, as "breakfast not free" | contradicted |
| "Rates include breakfast at no extra cost.", "Complimentary breakfast at no additional charge." | the same | the same | contradicted |
| "Free parking and no extra fees.", "Parking is free (no charge)." | parking costs $25 | confirmed, as "parking not free" | contradicted |
| "Parking is free, so you don't pay.", and even "Parking is free and you don't have to book." | the same | the same | contradicted |
| "No resort fees, no extra charges." | a resort fee of $35 | confirmed, as "a charge for resort fee" | contradicted |
| "WiFi is included at no extra cost." | WiFi costs 0 | contradicted, as "wifi not free" | confirmed |
| "Pets are not allowed and will not be accepted.", "The spa is closed and unavailable." | neither is available | contradicted, as "has pets" and "has spa" | confirmed |

**2. A promise of "free" is lost beside what the thing is worth, or used to cost.** The guest is told that there's nothing to pay, and the very fee that breaks the promise confirms it.

| Input | Records | It said | Right answer |
|-|-|-|-|
| "The $35 resort fee is waived for all guests." | a resort fee of $35 | confirmed, as costing $35 | contradicted, as it is with no amount |
| "Free breakfast worth $15.", "Complimentary breakfast valued at $15 per person." | breakfast costs $15 | confirmed, as costing $15 | contradicted |
| "Free parking saves you $25 a night.", "Parking was $25 and is now free." | parking costs $25 per night | confirmed, as costing $25 | contradicted |
| "Free WiFi worth $10." | WiFi costs 0 | contradicted, as costing $10 | confirmed |

**3. A second price for the same amenity is never checked.** The guest is billed more than the sentence says, and nothing is shown.

| Input | Records | It said | Right answer |
|-|-|-|-|
| "Parking is $5 per hour or $20 per day.", "Parking: $5 per hour, $20 per day" | $5 per hour, and $25 per night | one claim, confirmed | contradicted, as it is with the prices swapped |
| "Parking was $25, now $10." | $25 | confirmed, as costing $25 | not confirmed |

**4. A lone "No" or "None" misses its own item, and denies the ones below it.** "Resort fee: None" and "Parking:\nFree" are read properly. README.md's limit on a cost in the next line explains a missed cost, but not a claim of the opposite.

| Input | Records | It said | Right answer |
|-|-|-|-|
| "Resort fee:\nNone", "Resort fee \| None" | a resort fee of $35 | confirmed, as "a charge for resort fee" | not confirmed |
| "Pets:\nNo\nSpa:\nYes", "Pets:\nNot allowed\nWe have a spa." | neither is available | "has pets" contradicted, and "no spa" confirmed | no pets confirmed, and the spa contradicted |
| "Are pets allowed?\nNo\nIs there a gym?\nYes, we have a gym." | a gym | contradicted, as "no gym" | confirmed |

### For the owner to decide
These follow from rules or limits that README.md and NOTES.md give, but could hurt a user.

They pass as "it's there", though the records charge for it:
- The web editor's paragraphs part an item from its cost, and a list from its heading: `<p>Parking:</p><p>Free</p>`, and the breakfast in `<p>Rates include:</p><p>- WiFi</p><p>- Breakfast</p>`. So does `<b>Parking:<br></b>\nFree`.
- A long line with no stop runs into the next, even at a `br`. `Guests who arrive by car will be glad to hear that parking is free<br>No pets` is read as "has parking" and "pets not free".
- The parking in "Free WiFi/parking", "Free WiFi, parking, breakfast" and "No-fee parking", or in a list under "What's included:" or "Free amenities:".

Others:
- `We don&apos;t charge for parking` is confirmed as "a charge for parking". `Parking &mdash; free` and `Free par&shy;king` hide the charge too. None of these entities is in the ticket's list.
- `<h2>Family Suite</h2>` isn't a heading, so the balcony below it is promised of all rooms.
- `--reopen` can't clear an acceptance while its finding is confirmed. If a fee goes from $25 to 0 and later back, the old acceptance hides it again.
- A `records.json` or `accepted.json` that's a link out of its folder is refused, with exit 2 and advice about package.stet that an editor can't follow. A link to the folder works.

### What the claims permit
They start from the promises as read, so all four bugs leave them true. The claim on saving doesn't say that the acceptances are read after the lock is taken, or that it's still held at the save. The code does both, and a test has two commands at once.

## Third independent review, 2027-01-07
Looked where the second didn't: which rooms and months a claim covers, counts of beds and guests, odd names and values in the records, edited, empty and piped phrase lists, and long sentences. Ran the built program on about 300 hand-written cases, and on four million jumbles beside odd room names (no crash). Nothing was wrong in refusing bad records, phrase lines or arguments.

### Bugs found
Worst first. The first two have since been fixed, with "the rest" left unconfirmed, and the others are limits in README.md. Wherever it said "confirmed", nothing is shown and it exits with 0. All five are misreadings, so they leave the claims true. In the inputs, `\n` is a line break.

**1. A claim about every room passes in spite of an exception.** SPEC.md says that one exception fails it. The hotel is Harbour View. In its Attic Double, WiFi costs $10 and there's no balcony. In its Family Suite, WiFi costs 0 and there's a balcony.

| Input | It said | Right answer |
|-|-|-|
| "All 40 rooms and 5 suites have free WiFi.", "Every room and every suite has free WiFi." | confirmed, "in Family Suite" | contradicted, as "All rooms and suites…" is |
| "All rooms, including the Family Suite, have free WiFi." | the same | contradicted |
| "The hotel's 40 rooms all have free WiFi.", "Harbour View's two rooms each have a balcony." | confirmed, "in some rooms" | contradicted, as "Our 40 rooms all…" is |
| "Suites have a balcony, and WiFi is free throughout the hotel.", "Suites have a balcony, and all guests get free WiFi." | both claims confirmed, "in Family Suite" | the WiFi contradicted |
| "The Family Suite has a balcony, and the rest have free WiFi." | the same | the WiFi contradicted |

**2. A room whose name starts with a digit isn't recognized, even when it's written exactly as recorded.** So another room's records decide the claim. The "1 Bedroom Suite" sleeps 2 and pays $10 for WiFi. The "2 Bedroom Suite" sleeps 4 and pays 0. It's the same with "1-Bedroom Apartment", while "One Bedroom Suite" and "Two Bedroom Suite" get the right answers.

| Input | It said | Right answer |
|-|-|-|
| "The 1 Bedroom Suite has free WiFi.", "1 Bedroom Suite\nFree WiFi.", "The 1 Bedroom Suite sleeps 4." | confirmed, "in some rooms" | contradicted |
| "Our 2 Bedroom Suites sleep 4." | contradicted, as all rooms | confirmed |

**3. A claim is tested in the wrong months.** A season that's left out is read as the one promised, and a past date narrows a promise for the whole year to one month. Unless it says otherwise, parking costs 0 from June to August, and $25 in the other months.

| Input | It said | Right answer |
|-|-|-|
| "Parking is free outside the summer months.", "Parking is free in every season but summer." | confirmed, "in Jun-Aug" | contradicted, since every month promised is billed |
| "Free parking outside summer.", where only June to August is billed | contradicted, "in Jun-Aug" | confirmed |
| "Opened in June 2020, the hotel offers free parking.", "Since June 2020, parking has been free." | confirmed, "in Jun" | contradicted, as "Opened in 2020…" is |

**4. Guests and beds are counted short.** The room holds less than the sentence promises. The Attic Double sleeps 2, in one double bed.

| Input, after "The Attic Double" | It said | Right answer |
|-|-|-|
| "sleeps 2 adults and a child.", "sleeps 2 adults and up to 2 children.", "sleeps 2 adults and 2 young children." | confirmed, as "sleeps 2" | contradicted, as "2 adults and 1 child" is |
| "sleeps 2 or 3." | the same | contradicted |
| "has one king and one double bed.", "has two (2) double beds." | confirmed, as "has 1 double bed" | contradicted |

**5. A true limit on guests is called false.** "No more than 2 guests in the Attic Double." and "The Attic Double cannot sleep more than 2 guests." are read as "doesn't sleep 2", and contradicted by a record that it sleeps 2. They agree with that record, so they shouldn't be contradicted.

### For the owner to decide
These follow from rules or limits that README.md and NOTES.md give, or could fairly be meant, but could hurt a user.
- A season in a place's name counts. "Located on Summer Street, our hotel offers free parking" is confirmed where it's free only in summer.
- "We have 40 rooms with free WiFi" needs only one such room. Under "Family Suite:", even "Free WiFi throughout the hotel" is about that suite alone.
- "Parking is a one-time fee of $25" and "$25 each week" are confirmed by $25 per night. A `per` of `room night`, `calendar day` or `nights` gets no note, and confirms "$25 per stay".
- "Parking is $20 per night" is confirmed beside a further mandatory parking fee of $50 per stay.
- "Free parking" is confirmed by a "parking" fee of 0 beside one of $25 named "Parking (summer)", with only a note on standard error.
- With README.md's own `{"summer": "dec-feb"}`, winter is still December to February. So "Pool closed in winter" is contradicted by a pool that opens only in that summer.
- An empty phrase list, or a description in UTF-16 with no byte-order mark, gives "0 claims" and exit 0.
