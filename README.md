# listing-check

Compares what a hotel's description promises with its amenity, room and fee records, minding negation, seasons and which rooms a claim covers. It shows each doubtful sentence beside the record that contradicts it, with money problems first.

    stet release -o out/listing-check
    out/listing-check examples/harbour-view

```
examples/harbour-view/description.txt:1:65: contradicted (money), Harbour View
  Sentence:  Enjoy free parking
             and WiFi, with no hidden fees.
  Words:     free parking
  Read as:   no charge for parking
  Record:    fees[0] parking: 25.00 USD per night, in Jun-Aug
…
12 claims in 1 listing: 4 contradicted, 1 unconfirmed, 7 confirmed.
```

Give it one folder for each hotel, holding `description.txt` (UTF-8) and `records.json`. A claim is *contradicted* if a record says otherwise, and *unconfirmed* if no record settles it. The position is the line and column of the words, counting characters from 1.

`--all` shows the confirmed and accepted claims too, and `--json` prints each finding as a line of JSON. It exits with 1 if a claim is contradicted and not accepted, with 2 if an input can't be used, and otherwise with 0.

## Accepting a finding
    out/listing-check --accept 1:65 --reason 'Free outside summer' my-hotel
    out/listing-check --accept unconfirmed --reason 'Seen on a visit' my-hotel other-hotel
    out/listing-check --reopen 1:65 my-hotel

An accepted finding is left out of the report, and is counted only as accepted. `--all` shows it with its reason, in a last row, `Accepted:`, or the JSON field `"accepted"`. If several findings share a position, pick one with `--read-as` and its exact reading. `--accept unconfirmed` leaves out money, which is only accepted by position.

These commands print the findings that they changed, and take `--json` and `--phrases`. They exit with 0, or with 2 if they're refused, an input can't be used or the write fails.

An acceptance is for a sentence, its quoted words and their reading, wherever they stand and however they're spaced. It covers repeats of the sentence. Any other edit makes a new finding, even one to the markup inside the sentence, such as `&nbsp;` for a space. So does a line break that changes where a sentence ends, such as one after a short line and before a capital.

It lapses while the verdict, the rooms named or the cited records differ from when it was accepted. One about money also lapses with the currency or any fee for the same thing, which for "no hidden fees" is any mandatory fee. The finding is then reported again, with the old reason as `Lapsed:` or `"lapsed"`. `--reopen` clears an acceptance, even one that has lapsed.

Acceptances are kept in `accepted.json` in the hotel's folder, which you can read. If that file can't be used, a check names it, reports the listing with nothing accepted and exits with 2, and the other commands leave it alone.

## The records
See [the example](examples/harbour-view/records.json). Only the fields in bold are required.

| Record | Fields |
|-|-|
| the hotel | **name**, currency, amenities, fees, rooms, and seasons, such as `{"summer": "dec-feb"}` |
| an amenity | **name**, available (true unless you say), location (`on_site` unless you say `nearby`), months, rooms |
| a fee | **name**, **amount**, per (such as `night`), mandatory, location, months, rooms |
| a room | **name**, sleeps, and beds, which lists them all, as in `[{"kind": "queen", "count": 2}]` |

- `months` looks like `"jun-aug"` or `"apr, nov-feb"`. An amenity is closed outside its months. A fee says nothing about other months.
- `rooms` lists room names. A record without it covers every room, apart from those that have their own.
- A price is compared only with fees for its own period. If an exact price per stay has none, a nightly fee above 0 contradicts it. That goes by the phrase list's `per stay` and `per night` lines, so keep those names. `night`, `nightly` and `person per night` are all per night. A `per` with no period that the phrase list knows, such as `person`, counts as any period.
- To record that something is free, give it a fee of 0.

## The phrase list
It says which words are amenities, and which are qualifiers such as *no*, *some*, *nearby* and *summer only*. Its first lines explain the format.

    out/listing-check --print-phrases > phrases.txt
    echo 'amenity pool: lido' >> phrases.txt
    out/listing-check --phrases phrases.txt examples/harbour-view

[READING.md](READING.md) gives the rules by which a description is read, with their limits.

## What's proved, and what's only tested
The proofs start from the claims as they were read, and the records with their names matched to phrases. So a misread sentence can still be confirmed while the records charge for what it calls free, and READING.md lists the known cases. The proofs stop at the sorted findings, and at the acceptances as they're held in memory. They cover runs that finish, and don't rule out a crash.

Proved:
- Every claim that was read gets exactly one finding. Its sentence and words are exact pieces of the description, with the right line and column. It counts as money exactly when it's about a price, a charge, something free or hidden fees.
- A description gets the same verdicts and readings as the text that's left once its markup is replaced. One that can't hold a tag (which needs both `<` and `>`) or an entity (both `&` and `;`) is read and quoted just as it's written.
- Each verdict is the one that the judging rules give. [record_rules](src/record_rules.stet) says what the amenity, fee, bed and occupancy records mean for one room and month, and [promise_rules](src/promise_rules.stet) says what makes a room an example or an exception, with "not", seasons and "only". Neither uses the code that it checks.
- A claim about all rooms is contradicted exactly when one of its rooms is an exception. A claim about some is confirmed exactly when one is an example. A claim that's read as "with a condition or unclear wording" is always unconfirmed, and one "beside an amount that may be its own" is never confirmed.
- A missing record decides nothing: a room with no record for a month counts neither way in that month. One such gap keeps a claim about all rooms and months from being confirmed. A claim about some rooms is never contradicted while one of them has no record for any month claimed, which for "summer only" means the whole year.
  - A fee for another period counts as no record, except that a nightly charge counts against an exact price per stay.
  - An amenity that's recorded as absent, closed or only nearby can settle a claim about its cost.
  - For one thing or another, a record of any of them counts.
- A claim that all rooms have one thing or another on site, with no condition, is contradicted by one room whose records say that it lacks them all. A room with no record of one of them is never an exception. Both leave out a season with "only".
- A finding cites at least one record, unless it's unconfirmed.
- A promise of something free, an exact price, a range of prices or no hidden fees is contradicted by a higher fee in any room and month promised, unless it has a condition. If it's about only some rooms or months, it's never confirmed while the fee is higher in all of them.
  - The fee's location mustn't differ, and for a price, nor may its currency or period.
  - This leaves out a "from" price with no top, rooms that have no record, and a hotel-wide fee where the room has its own.
- An exact price per stay is never confirmed if all of the fees in its rooms and months are for other periods. Where a room has only those in a month, a nightly one above 0 counts as a higher fee in the rule above.
- Sorting loses no finding, and puts those that are money problems before all others.
- Acceptances change nothing about a finding but whether it's accepted or lapsed, and lose no finding. A confirmed one is never either. Any other that has an acceptance is accepted while its grounds (what it rested on when it was accepted) are unchanged, and has lapsed otherwise. The grounds include the verdict. A finding with no acceptance is neither.
- A money problem is accepted only while its acceptance has today's currency, and lists just today's fees for the same thing, as the report words them.
- A command changes only the acceptances of problems that it names: those at its position, with any reading that it gives, or else the unconfirmed ones that aren't about money. Repeats of a sentence share an acceptance. Accepting removes none, and a refusal changes none.
- A check writes no file. Accepting or reopening saves only after it has locked the folder and read the earlier acceptances, and never after a refusal.

Only tested:
- Reading the English: finding claims and their qualifiers, and choosing the words to quote. It goes by phrases and rules of thumb, so it can miss or misread a claim. "Read as" shows what it understood. That includes the rules in READING.md, that the hotel's name changes no verdict, that "some" is read as some, and that what rates leave out is never read as absent.
- That saying something again never reverses it, that a thing's worth never replaces "free", that naming some rooms among all of them hides no exception, and that each price with a period is claimed. These are tested on a few thousand generated sentences, some against drawn fees.
- Replacing the markup by the rules in READING.md, leaving alone what only looks like it, and finding where a guest's words stand in the file. So "markup changes no verdict" is proved only from there on. A slow model checks the replacing, and drawn descriptions are compared with and without markup.
- Finding a fee's amount, or noticing one that may be its own. So "a fee that rates don't include is never confirmed at too low an amount" is proved only from there on. The reading is tested on about 2,000 generated sentences.
- Finding a price's period and currency, and the things that an "or" joins. So the rules on a price per stay and on one thing or another are proved only from there on.
- Matching the records' names, periods and currency to phrases.
- Which records a finding cites, and which rooms it names. A separate model of the judging checks those, and the verdicts, on drawn hotels.
- Telling when two findings are the same, the rooms and cited records in their grounds, that order doesn't count, and that a changed fee is worded differently. So "an acceptance never hides a changed charge" is proved only from there on. A plain model checks whole runs of commands and edits.
- That a command does change what it names, which commands are refused, and that `accepted.json` reads back.
- That no acceptance is lost to a kill, a power cut, a disk error or two commands at once. These are simulated. It isn't proved that the acceptances are read after the lock is taken, or that it's held all the way to the save.
- Reading the files, gathering the listings' findings, the rest of their order, printing the report and the exit code.

Checked at run time: the records are refused if an amount is negative, a name is blank, or a room is repeated or unknown. An index or a sum that isn't proved safe is checked as it's used, and stops the program if it's wrong.
