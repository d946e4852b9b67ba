# listing-check

listing-check finds the places where a hotel's description promises something that the hotel's own records don't bear out. Guests complain when a listing says "free parking" and the bill says otherwise, so a content editor can run this first.

It reads the description, minding words such as *no*, *some*, *nearby* and *summer only*, and tests each claim against the amenity, fee and room records. It shows each doubtful sentence beside the record that bears on it, with money problems first.

## Checking a listing
Build the program from the project's top folder with `stet release -o out/listing-check`.

A listing is a folder that holds a hotel's `description.txt`, in UTF-8, and its `records.json`. These commands copy a small one, and show its two files.

```console
$ cp -r examples/alder-inn my-hotel
$ cat my-hotel/description.txt
Enjoy free parking and a sauna.
Our pool is open in summer.
$ cat my-hotel/records.json
{
  "name": "Alder Inn",
  "currency": "USD",
  "amenities": [{"name": "pool", "months": "may-sep"}],
  "fees": [{"name": "parking", "amount": 25, "per": "night"}]
}
```

Give the program that folder, or one folder for each hotel.

```console
$ out/listing-check my-hotel
my-hotel/description.txt:1:7: contradicted (money), Alder Inn
  Sentence:  Enjoy free parking and a sauna.
  Words:     free parking
  Read as:   no charge for parking
  Record:    fees[0] parking: 25.00 USD per night

my-hotel/description.txt:1:26: unconfirmed, Alder Inn
  Sentence:  Enjoy free parking and a sauna.
  Words:     sauna
  Read as:   has sauna
  Record:    none settles this

3 claims in 1 listing: 1 contradicted, 1 unconfirmed, 1 confirmed.
```

The parking is *contradicted*, because a record says otherwise. The sauna is *unconfirmed*, because no record settles it. The pool is *confirmed*, so it's only counted. Each finding starts with the line and column of its words, counting characters from 1, and `Read as` shows what the program understood.

`--all` shows the confirmed and accepted claims too, and `--json` prints each finding as a line of JSON. The program exits with 1 if a claim is contradicted and not accepted, with 2 if an input can't be used, and otherwise with 0.

A description may have simple HTML in it, and is read as a guest would see it. The program can miss or misread a claim, and [READING.md](READING.md) gives its rules for wording and HTML, with all of the known limits.

## Accepting a finding
If you've looked into a finding and it's fine as it is, accept it by its position, and give a reason. Later checks leave it out, and count it only as accepted.

```console
$ out/listing-check --accept 1:7 --reason 'Free for direct bookings' my-hotel
my-hotel/description.txt:1:7: contradicted (money), Alder Inn
  Sentence:  Enjoy free parking and a sauna.
  Words:     free parking
  Read as:   no charge for parking
  Record:    fees[0] parking: 25.00 USD per night
  Accepted:  Free for direct bookings

$ out/listing-check my-hotel
my-hotel/description.txt:1:26: unconfirmed, Alder Inn
  Sentence:  Enjoy free parking and a sauna.
  Words:     sauna
  Read as:   has sauna
  Record:    none settles this

3 claims in 1 listing: 0 contradicted, 1 unconfirmed, 1 confirmed, 1 accepted.
```

- If several findings share a position, pick one with `--read-as` and its exact reading.
- `--accept unconfirmed --reason TEXT` accepts every unconfirmed finding, in one folder or several. It leaves out money, which is only accepted by position.
- `--reopen 1:7` clears the acceptance at that position, even if it has lapsed.

These commands print the findings that they changed, and take `--json` and `--phrases`. They exit with 0, or with 2 if they're refused, an input can't be used or the write fails. The reason is shown in the last row, `Accepted:`, or in the JSON field `"accepted"`.

An acceptance is for a sentence, its quoted words and their reading, wherever they stand and however they're spaced. It covers repeats of the sentence. Any other edit makes a new finding, even one to the markup inside the sentence, such as `&nbsp;` for a space. So does a line break that changes where a sentence ends, such as one after a short line and before a capital.

An acceptance *lapses* while the verdict, the rooms named or the cited records differ from when it was made. One about money also lapses with the currency or any fee for the same thing, which for "no hidden fees" is any mandatory fee. The finding is then reported again, with the old reason as `Lapsed:` or `"lapsed"`.

Acceptances are kept in `accepted.json` in the hotel's folder, which you can read. If that file can't be used, a check names it, reports the listing with nothing accepted and exits with 2, and the other commands leave it alone.

## Writing the records
Only the fields in bold are required. [Harbour View](examples/harbour-view/records.json) is a fuller example, with rooms.

| Record | Fields |
|-|-|
| the hotel | **name**, currency, amenities, fees, rooms, and seasons, such as `{"summer": "dec-feb"}` |
| an amenity | **name**, available (true unless you say), location (`on_site` unless you say `nearby`), months, rooms |
| a fee | **name**, **amount**, per (such as `night`), mandatory, location, months, rooms |
| a room | **name**, sleeps, and beds, which lists them all, as in `[{"kind": "queen", "count": 2}]` |

- `months` looks like `"jun-aug"` or `"apr, nov-feb"`. An amenity is closed outside its months. A fee says nothing about other months.
- `rooms` lists room names. A record without it covers every room, apart from those that have their own.
- A price is compared only with fees for its own period. If an exact price per stay has none, a nightly fee above 0 contradicts it. That goes by the phrase list's `per stay` and `per night` lines, so keep those names. `night`, `nightly` and `person per night` are all per night. A `per` with no period that the phrase list knows, such as `person`, counts as any period.
- To record that something is free, give it a fee of 0.
- The records are refused if a field is misspelled, an amount is negative, a name is blank, or a room is repeated or unknown. A name that the phrase list doesn't know gets a note on standard error.

## Changing the phrase list
The phrase list says which words are amenities, and which are qualifiers. To teach the program a word, print the built-in list, add a line and check with your copy. The list's first lines explain its format.

```console
$ out/listing-check --print-phrases > phrases.txt
$ echo 'amenity pool: lido' >> phrases.txt
$ echo 'Swim in our lido in July.' >> my-hotel/description.txt
$ out/listing-check --phrases phrases.txt my-hotel | tail -n 1
4 claims in 1 listing: 0 contradicted, 1 unconfirmed, 2 confirmed, 1 accepted.
```

A list that you saved from an earlier version still works, but [may lack some lines](READING.md#cues-and-older-phrase-lists).

## What's proved, and what's only tested
In short, judging a claim is proved, and reading the English is only tested. So a misread sentence can still be confirmed while the records charge for what it calls free, and [READING.md](READING.md) lists the known cases.

The proofs start from the claims as they were read, and the records with their names matched to phrases. They stop at the sorted findings, and at the acceptances as they're held in memory. They cover runs that finish, and don't rule out a crash. An index or a sum that isn't proved safe is checked as it's used, and stops the program if it's wrong.

### Proved
- Every claim that was read gets exactly one finding. Its sentence and words are exact pieces of the description, with the right line and column. It counts as money exactly when it's about a price, a charge, something free or hidden fees.
- A description gets the same verdicts and readings as the text that's left once its markup is replaced. One that can't hold a tag (which needs both `<` and `>`) or an entity (both `&` and `;`) is read and quoted just as it's written.
- Each verdict is the one that the judging rules give. [record_rules](src/record_rules.stet) says what the amenity, fee, bed and occupancy records mean for one room and month, and [promise_rules](src/promise_rules.stet) says what makes a room an example or an exception, with "not", seasons and "only". Neither uses the code that it checks.
- A claim about all rooms is contradicted exactly when one of its rooms is an exception. A claim about some is confirmed exactly when one is an example. A claim that's read as "with a condition or unclear wording" is always unconfirmed, and one "beside an amount that may be its own" is never confirmed.
- A missing record decides nothing: a room with no record for a month counts neither way in that month. One such gap keeps a claim about all rooms and months from being confirmed. A claim about some rooms is never contradicted while one of them has no record for any month claimed, which for "summer only" means the whole year.
  - A fee for another period counts as no record, except that a nightly charge counts against an exact price per stay.
  - An amenity that's recorded as absent, closed or only nearby can settle a claim about its cost.
  - For one thing or another, a record of any of them counts.
- A claim that all rooms have one thing or another on site, with no condition, is contradicted by one room whose records say that it lacks them all. A room with no record of one of them is never an exception. Both leave out a season with "only".
- A finding cites at least one record, unless it's unconfirmed.
- A promise of something free, an exact price, a range of prices or no hidden fees is contradicted by a higher fee in any room and month promised, unless it has a condition. If it's about only some rooms or months, it's never confirmed while the fee is higher in all of them.
  - The fee's location mustn't differ, and for a price, nor may its currency or period.
  - This leaves out a "from" price with no top, rooms that have no record, and a hotel-wide fee where the room has its own.
- An exact price per stay is never confirmed if all of the fees in its rooms and months are for other periods. Where a room has only those in a month, a nightly one above 0 counts as a higher fee in the rule above.
- Sorting loses no finding, and puts those that are money problems before all others.
- Acceptances change nothing about a finding but whether it's accepted or lapsed, and lose no finding. A confirmed one is never either. Any other that has an acceptance is accepted while its grounds (what it rested on when it was accepted) are unchanged, and has lapsed otherwise. The grounds include the verdict. A finding with no acceptance is neither.
- A money problem is accepted only while its acceptance has today's currency, and lists just today's fees for the same thing, as the report words them.
- A command changes only the acceptances of problems that it names: those at its position, with any reading that it gives, or else the unconfirmed ones that aren't about money. Repeats of a sentence share an acceptance. Accepting removes none, and a refusal changes none.
- A check writes no file. Accepting or reopening saves only after it has locked the folder and read the earlier acceptances, and never after a refusal.

### Only tested
- The tests check how the English is read, which means finding the claims and their qualifiers, and choosing the words to quote. They cover the rules in READING.md, and that the hotel's name changes no verdict, "some" is read as some, and what rates leave out is never read as absent.
- A few thousand generated sentences, some against drawn fees, test that saying something again never reverses it, a thing's worth never replaces "free", naming some rooms among all of them hides no exception, and each price with a period is claimed.
- A slow model checks that markup is replaced by the rules, and that what only looks like it is left alone. Drawn descriptions are compared with and without markup, which also tests where a guest's words stand in the file. "Markup changes no verdict" is proved only from there on.
- About 2,000 generated sentences test that a fee's amount is found, or that one which may be its own is noticed. "A fee that rates don't include is never confirmed at too low an amount" is proved only from there on.
- Finding a price's period and currency, and the things that an "or" joins, is tested. The rules on a price per stay and on one thing or another are proved only from there on.
- Matching the records' names, periods and currency to phrases is tested.
- A separate model of the judging checks which records a finding cites and which rooms it names, as well as the verdicts, on drawn hotels.
- The tests check when two findings are the same, which rooms and cited records are in their grounds, that order doesn't count, and that a changed fee is worded differently. "An acceptance never hides a changed charge" is proved only from there on. A plain model checks whole runs of commands and edits.
- The tests check that a command does change what it names, which commands are refused, and that `accepted.json` reads back.
- Simulations check that no acceptance is lost to a kill, a power cut, a disk error or two commands at once. It isn't proved that the acceptances are read after the lock is taken, or that it's held all the way to the save.
- Reading the files, gathering the listings' findings, the rest of their order, printing the report and the exit code are all tested.
