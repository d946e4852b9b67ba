# Notes

## Open questions
None.

## Rules that must always hold
1. A claim about all rooms fails on one exception.
2. A claim about some rooms needs only one example, and is never contradicted while one of those rooms is an example.
3. A missing record never makes a claim false. Whatever is called false is shown beside a record that says so.
4. Nothing is confirmed as free while the records charge for it.
5. Every finding quotes my description's exact words, and says where they are.
6. Money problems come first, and no problem is lost in the sorting.
7. The hotel's name never changes a verdict, so long as it isn't also used for something else.
8. Saying that a rate doesn't include something is never read as saying that the hotel lacks it.
9. A sentence that says that rates don't include a fee, and gives its amount, is never confirmed when the records charge more for the same period.
10. An exact price per stay is never confirmed by a nightly fee.
11. A claim that all rooms have one thing or another fails on one room that has neither, and never for want of a record.
12. An acceptance hides only what I accepted, and never a charge that has changed since.
13. Accepting never changes a verdict, and `--all` still shows every finding, money problems first.
14. A refused, failed or interrupted command never loses an earlier acceptance.
15. Checking never writes anything.
16. A description with markup gets the same verdicts and readings as the text that a guest sees would get.
17. A description with no markup is read just as it's written.
18. Saying again that something is free, or absent, never reverses the claim.
19. A promise of no charge is never confirmed by a charge, whatever the thing is said to be worth.
20. Naming some rooms as part of "all rooms" never hides an exception.

## Other rules
Markup:
- Quotations and positions are those of the file. A quotation runs from its first character that a guest sees to its last, with whole entities and any tags between them.
- The space after a tag's name, and those after a `br`, are plain spaces in the file, so not a tab, `&nbsp;` or another tag. A line ends at LF, CR LF or the end of the file.
- An entity needs its semicolon, and its name is in lower case. Its number is a Unicode code point, in decimal or after `x` or `X`. A surrogate, or one above 10FFFF, isn't a character.

Reading:
- A question makes no claim, unless an answer such as "It's $20." follows it.
- A claim with no season promises the whole year, so "an outdoor pool" is contradicted by a pool that opens from June to August.
- A claim that names no rooms covers them all, so "free WiFi" is contradicted by one room that pays for it.
- A claim with no location is about the hotel itself. What's on site also counts as nearby.
- A price or a denial with a condition that no record shows ("for members", "on Mondays") is unconfirmed, and so is a claim beside a "not" that may be about something else.
- Beds or amenities that all, some or named rooms have, joined by "or", make one claim, quoted through the last. A season, location or condition on just one of them covers them all. Denials and claims about money stay apart.
- A side of that "or" that the phrase list lacks is read as "something else", which no record shows or rules out. So "all rooms have a balcony or a patio" is confirmed if every room has a balcony, and is otherwise unconfirmed.
- These need only one room: "rooms with a view", "pet-friendly rooms", each side of any other "or", a bed or a number of guests with no room named, and, unless it says all, "up to 6 guests" and "a crib on request".
- Rooms in brackets or with "only" after an item, as in "balcony (suites only)", are that item's. They don't say that other rooms lack it, and nor does "only the Twin has a TV".
- "Rooms 101 and 102" or "suites 1-4" are the recorded rooms with those numbers in their names.
- An unknown word before "rooms" is taken as part of a name. A claim about rooms that aren't in the records, such as "garden rooms" or "rooms on the top floor", is unconfirmed.
- So are the claims of a clause whose subject is a word for some with a noun that the phrase list lacks ("some chalets have"), and a claim with such words after "in" ("a balcony in some chalets", "free parking in most cases"), even if a room's name has that word. A noun that it knows as something else ("many guests") names no rooms.
- A later clause whose subject is "we", "the hotel", "our hotel" or the hotel's name is read and quoted as a sentence of its own, with no rooms or season from the clauses before it. The clauses after it belong to that sentence. An opening such as "In our suites," or "If you book direct," isn't a clause before it.
- A later clause about the hotel that names nothing, and only adds a cost, an "it" or an "if" ("but we charge $5"), stays with the claim before it.
- A number of guests claims nothing if its subject is the hotel and no rooms are mentioned, in its sentence or heading.
- A heading, such as "Family Suite" or "Nearby:", covers the one paragraph below it.
- A short line is a sentence of its own unless a lower-case word comes next, or it stops at a word such as "of", "and" or "is" and the rest ends in a stop.
- A sentence such as "It's free." is read and quoted with the one before. So is "Now $10." after one with "was".
- Words that only say a claim again, as in "free parking and no extra fees", are quoted with it.
- "Breakfast is not." takes its "free" from the sentence before, but is quoted alone.
- A word for free or a price, alone after a bar or alone on the line under an item and its colon, is that item's, unless the item has one already and this isn't a second price. Both are quoted.
- "Free" runs along a list ("free WiFi and parking") only to what the phrase list calls a service or a fee, and not to one with its own article ("and a shuttle") or terms ("at a discount"). A denied charge reaches past an "or" even so, and "no hidden fees" reaches the fees after one.
- A service or a fee that rooms "include" is free in those rooms, unless the sentence gives it a cost. One that they "do not include" isn't free. Any other amenity, or one that something other than rooms or rates includes ("amenities include parking"), is only said to be there.
- What a rate, a price or a stay "includes" is free, in the rooms that it's for, and is quoted from the word for rates. Along a list, that runs only to services and fees.
- What a rate, a price or a stay "does not include", or what follows its "but not", isn't free, whatever kind of amenity it is.
- After a price of rooms or rates, "including" and "inclusive of" are read and quoted as "include" is. A price with no noun is that of the heading's rooms.
- Where rates or rooms don't include something and the sentence gives its amount, the claim is that it costs that amount. One that ends their list with "each" is every item's. If it's unclear whose the amount is, the claim is unconfirmed.
- A fee, or anything that rates don't include, can be contradicted but not confirmed while its sentence has an amount that it isn't tested against, unless that's plainly something else's or is no lower than its own. So can a fee whose price is denied. An amount in a heading counts for the list below it, and one that stands by itself in the next sentence counts for a fee that has none.
- A price with no period of its own is unconfirmed, as with a condition, if it's for two or more nights or days, or for a week or more. Otherwise it takes a "per stay" beside it, or else a period just before its item, which is then quoted.
- A bare "$", or the word "dollars", is in the currency whose code follows the amount. With no code, it's in the records' currency if that's a kind of dollar, and otherwise in USD.
- The records don't list rates, so what "some rates" or "not all rates" include, or what's included "in some rates", is unconfirmed, as with a condition.
- "Closes" or "closed" with a time of day claims only that the thing is there, as "open until 10 pm" does. With no time, it's a denial.
- A number and a unit of distance mean nearby, before "from" or after "within". "A 25 m pool" is on site.
- The hotel's whole name, spelled and capitalized as in its records, claims and qualifies nothing. A leading "The" may be left off, and "'s" added. A recorded room whose name contains it is still that room.
- Part of the hotel's name is just words, so at the Ritz Hotel, "rooms at the Ritz" are rooms that have no record.
- Dates count as whole months, and a range has all the months from its first date to its last.
- A denial "until" a month or season, with no start, is unconfirmed, as with a condition. What it follows, as in "a pool (closed until June)", is seasonal. Any other range with one end, such as "free until June" or "closed from June", is that one month.

Judging:
- The room records are all of the hotel's rooms, so "some rooms have a bath" is contradicted once every listed room is recorded as having none.
- A record of "parking, nearby" contradicts parking on site, unless another record puts parking on site as well.
- "Summer only" fails if it doesn't hold all summer, or if it holds all year. "Seasonal" needs one month.
- A room with any of the things joined by "or" is an example, even if it's a different one in each month. It's an exception only if its records rule out every one, and those records are shown.
- Promising fewer beds or guests than a room has is fine.
- A price holds if a fee has that amount and none for the same period is higher. "From" a price holds if any fee is that low, in any of the rooms and months that it covers. A range, such as "$20 to $30", also fails on any fee above its top. A price in another currency is unconfirmed, and so is one whose fees are all for other periods. A price or a fee with no period, or one that the phrase list lacks, is compared with any.
- The one exception is an exact price per stay with no fee to be compared with. A nightly fee above 0 contradicts it, in the same currency, room, month and location. So it confirms a denial, such as "parking is not $25 per stay".
- Calling something free, or giving it a price, also promises that it's there.
- A room's own fee replaces the hotel's only in its own months and location.
- "No hidden fees" is contradicted by any mandatory fee above 0.
- If two records for the same rooms disagree on whether an amenity is there, the claim is unconfirmed. If two fees do, it isn't free.
- A record's name may have a word for a charge after the phrase, in any case, as "Parking Fee" and "parking charges" have.
- Topics don't imply each other, so a record of an indoor pool doesn't confirm "a pool".

Reporting:
- The order is contradicted money claims, unconfirmed money claims, other contradicted claims and other unconfirmed claims, each by folder and then by sentence. So an unconfirmed price comes before a contradicted amenity.
- A folder that can't be read is reported, and the others are still checked.
- A misspelled field, a repeated room or an unknown room in the records is refused. A name that the phrase list doesn't know gets a note on standard error.
- The text report replaces control characters, and the JSON keeps them. A byte-order mark isn't counted as a column.

Accepting:
- An acceptance belongs to a folder, a sentence, its quoted words and their reading. Spacing counts only where it parts two words or numbers, and then any amount or kind is the same. Markup counts as it's written, so an acceptance doesn't outlast a change to its sentence's markup.
- An acceptance is kept once its sentence is gone, so putting the sentence back restores it.
- It lapses while the verdict, the rooms named or the wording of the cited records differs from when it was accepted. For money, so does the currency or any fee for the same thing, which for "no hidden fees" is any mandatory fee. A confirmed finding is never accepted or lapsed.
- The order of the records doesn't count, and nor does the order of the rooms or beds in one, or of the rooms in a reading. A list of every room is the same as naming none.
- A position is that of the quoted words. Findings that share a position and a reading are accepted together. `--reopen` chooses among the accepted and lapsed ones, and clears either.
- Accepting again replaces the reason and what the acceptance rests on. `--accept unconfirmed` takes lapsed findings too, and never money. With nothing to accept, it prints and writes nothing, and exits with 0.
- `--all` and `--print-phrases` are refused beside `--accept` or `--reopen`. So are `--reason` without `--accept`, `--read-as` without a position, and an option that's given twice in such a command.
- `accepted.json` can't be used if it's empty, or has an unknown field, a blank reason or two entries for one finding.
- Commands that change the same folder take turns.
