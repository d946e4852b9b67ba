# Notes

## Open questions
None.

## Rules that must always hold
1. A claim about all rooms fails on one exception, even if it names some of those rooms as well. For one thing or another, an exception is a room that has neither.
2. A claim about some rooms needs only one example, and is never contradicted while one of those rooms is an example.
3. A missing record never makes a claim false, even a claim of one thing or another. Whatever is called false is shown beside a record that says so.
4. Nothing is confirmed as free while the records charge for it, whatever it's said to be worth.
5. Every finding quotes the description's exact words, and says where they are.
6. Money problems come first, with `--all` too, and no problem is lost in the sorting.
7. The hotel's name never changes a verdict, so long as it isn't also used for something else.
8. Saying that a rate doesn't include something is never read as saying that the hotel lacks it.
9. A sentence that says that rates don't include a fee, and gives its amount, is never confirmed when the records charge more for the same period.
10. An exact price per stay is never confirmed by a nightly fee.
11. Saying again that something is free, or absent, never reverses the claim.
12. A description gets the same verdicts and readings as the text that a guest sees in it.
13. An acceptance hides only what the editor accepted, and never a charge that has changed since.
14. Accepting never changes a verdict, and `--all` still shows every finding.
15. A refused, failed or interrupted command never loses an earlier acceptance.
16. Checking never writes anything.

## Other rules
These are the ones that SPEC.md, README.md and READING.md don't give.

Markup:
- A quotation runs from its first character that a guest sees to its last, with whole entities and any tags between them.
- The space after a tag's name is a plain space in the file. A line ends at LF, CR LF or the end of the file.
- An entity's number is in decimal, or in hex after `x` or `X`. A surrogate, or one above 10FFFF, isn't a character.

Reading sentences:
- A question makes no claim, unless an answer such as "It's $20." follows it.
- A heading, such as "Family Suite" or "Nearby:", covers the one paragraph below it.
- A short line is a sentence of its own unless a lower-case word comes next, or it stops at a word such as "of", "and" or "is" and the rest ends in a stop.
- A sentence such as "It's free." is read and quoted with the one before. So is "Now $10." after one with "was". But "Breakfast is not." is quoted alone.
- A later clause about the hotel is quoted alone, and takes no season from the clauses before it. The clauses after it belong to it. An opening such as "In our suites," or "If you book direct," isn't a clause before it.
- A cost in the next cell or line is quoted with its item. An item that has a price already still takes a second price from there.
- Words that only say a claim again, as in "free parking and no extra fees", are quoted with it.
- A price or a denial with a condition that no record shows ("for members", "on Mondays") is unconfirmed, and so is a claim beside a "not" that may be about something else.
- The hotel's name is still its name with "'s" added. Part of it is just words, so at the Ritz Hotel, "rooms at the Ritz" are rooms that have no record.

Reading rooms and places:
- A claim that names no rooms covers them all, so "free WiFi" is contradicted by one room that pays for it.
- These need only one room: "rooms with a view", "pet-friendly rooms", each side of an "or" that isn't read as one claim, a bed or a number of guests with no room named, and, unless it says all, "up to 6 guests" and "a crib on request".
- Beds or amenities that are joined by "or" into one claim are quoted through the last. A season, location or condition on just one of them covers them all. Denials and claims about money stay apart.
- Rooms in brackets or with "only" after an item, as in "balcony (suites only)", are that item's. They don't say that other rooms lack it, and nor does "only the Twin has a TV".
- "Rooms 101 and 102" or "suites 1-4" are the recorded rooms with those numbers in their names.
- An unknown word before "rooms" is taken as part of a name. A claim about rooms that aren't in the records, such as "garden rooms" or "rooms on the top floor", is unconfirmed.
- "Some chalets" are rooms with no record even if a room's name has that word. A noun that the phrase list knows as something else ("many guests") names no rooms.
- A claim with no location is about the hotel itself. What's on site also counts as nearby.

Reading money:
- "Free" runs along a list ("free WiFi and parking") only to what the phrase list calls a service or a fee, and not to one with its own article ("and a shuttle") or terms ("at a discount"). A denied charge reaches past an "or" even so, and "no hidden fees" reaches the fees after one.
- What rates include is quoted from the word for rates, and "including" or "inclusive of" is quoted as "include" is.
- What rates "do not include", or what follows their "but not", isn't free, whatever kind of amenity it is.
- Where rates or rooms don't include something and it's unclear whose an amount is, the claim is unconfirmed.
- A fee whose price is denied can be contradicted but not confirmed, as one beside an amount that may be its own can. An amount in a heading counts as such an amount for the list below it.
- A price with no period of its own is unconfirmed if it's for two or more nights or days, or for a week or more. Otherwise it takes a "per stay" beside it, or else a period just before its item, which is then quoted.

Reading times of year:
- A claim with no season promises the whole year, so "an outdoor pool" is contradicted by a pool that opens from June to August.
- Dates count as whole months, and a range has all the months from its first date to its last.
- What a denial "until" a month or season follows, as in "a pool (closed until June)", is seasonal. Any other range with one end, such as "closed from June", is that one month.
- "Closes" or "closed" with no time of day is a denial.

Judging:
- The room records are all of the hotel's rooms, so "some rooms have a bath" is contradicted once every listed room is recorded as having none.
- A record of "parking, nearby" contradicts parking on site, unless another record puts parking on site as well.
- "Summer only" fails if it doesn't hold all summer, or if it holds all year.
- A room with any of the things joined by "or" is an example, even if it's a different one in each month. An exception is shown with the records that rule out every one.
- Promising fewer beds or guests than a room has is fine.
- A price holds if a fee has that amount and none for the same period is higher. "From" a price holds if any fee is that low, in any of the rooms and months that it covers. A range, such as "$20 to $30", also fails on any fee above its top. A price in another currency is unconfirmed. A price with no period, or one that the phrase list lacks, is compared with any fee.
- The nightly fee that contradicts an exact price per stay has to be in the same currency, room, month and location. It also confirms a denial, such as "parking is not $25 per stay".
- Calling something free, or giving it a price, also promises that it's there.
- A room's own fee replaces the hotel's only in its own months and location.
- "No hidden fees" is contradicted by any mandatory fee above 0.
- If two records for the same rooms disagree on whether an amenity is there, the claim is unconfirmed. If two fees do, it isn't free.
- A record's name may have a word for a charge after the phrase, in any case, as "Parking Fee" and "parking charges" have.
- Topics don't imply each other, so a record of an indoor pool doesn't confirm "a pool".

Reporting:
- The order is contradicted money claims, unconfirmed money claims, other contradicted claims and other unconfirmed claims, each by folder and then by sentence. So an unconfirmed price comes before a contradicted amenity.
- A folder that can't be read is reported, and the others are still checked.
- The text report replaces control characters, and the JSON keeps them. A byte-order mark isn't counted as a column.

Accepting:
- Spacing in an accepted sentence counts only where it parts two words or numbers, and then any amount or kind is the same.
- An acceptance is kept once its sentence is gone, so putting the sentence back restores it.
- It lapses by the wording of the cited records. Their order doesn't count, and nor does the order of the rooms or beds in one, or of the rooms in a reading. A list of every room is the same as naming none.
- Findings that share a position and a reading are accepted together. `--reopen` chooses among the accepted and lapsed ones.
- Accepting again replaces the reason and what the acceptance rests on. `--accept unconfirmed` takes lapsed findings too. With nothing to accept, it prints and writes nothing, and exits with 0.
- `--all` and `--print-phrases` are refused beside `--accept` or `--reopen`. So are `--reason` without `--accept`, `--read-as` without a position, and an option that's given twice in such a command.
- `accepted.json` can't be used if it's empty, or has an unknown field, a blank reason or two entries for one finding.
- Commands that change the same folder take turns.
