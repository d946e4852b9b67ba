# How a description is read
The program reads English by phrases and rules of thumb, so it can miss or misread a claim. A finding's `Read as` row shows what it understood. This page gives the rules for particular wordings and for HTML, and the limits that are known. [README.md](README.md) says how to use the program, and [NOTES.md](NOTES.md) has the remaining rules.

## Simple rules, and their limits
Each row gives a kind of wording, how it's read, and where that stops working.

| Wording | Read as | Limits |
|-|-|-|
| The hotel's name | Nothing, so "free parking at Summer Lodge" is about the whole year. A recorded room whose name contains it is still that room. | It has to be the whole name, spelled and capitalized as in the records, though a leading "The" may be left off. A short form, or a heading in capitals, is read as ordinary words. If the name ends in a stop ("Smith & Co."), a capital after it starts a new sentence. |
| "Rooms include breakfast" | Free in those rooms, and "do not include" as not free. A cost that the sentence gives comes first. | It's only for a `service` or a `fee` in the phrase list, and only where rooms or rates do the including, so not "amenities include" or "rooms come with". A service's word counts even in "rooms include spa products". The list ends at the next verb. |
| "Rates also include breakfast", "room rates for the Twin include breakfast" | Free, in the rooms or the season that the rates are for. It's the same for a price or a stay. | The word for rates has to be the subject, so not "highlights of your stay include". "They" or "it" can stand for it in the next clause or sentence. After the first item of a list, only a `service` or a `fee` is free. The list ends at the next verb. |
| "Rates do not include the sauna", "rates include WiFi but not breakfast" | Not free, and never as absent. | The same limits apply. It takes "include", "cover" or "not including", so "rates exclude breakfast" only says that there's breakfast. An amenity's word counts even in "spa treatments". "No" ends the list, as in "rates include WiFi, no pets", unless it comes after "but". |
| "Rates do not include a resort fee of $20", or rooms | It costs that amount. | The amount has to be in the same sentence, or in one such as "It's $20." It has to come before the next item that the phrase list knows, or end the list with "each", as in "the resort fee or parking, at $20 each". After a plural, as in "or bikes, at $20 each", it isn't shared. One that may be something else's, as in "which covers a $10 credit", or that has no known currency, leaves a fee unconfirmed. |
| "The resort fee or parking, which are $20" | The fee is "beside an amount that may be its own", so it can be contradicted but not confirmed. | It's for any fee, and anything else that rates don't include. Every amount in the sentence counts, unless it's no lower than the fee's own or is plainly something else's, as in "rates from $99", "a $5 levy" or "and parking is $20". So a true sentence may be left unconfirmed. The next sentence or line counts too, if the fee has no amount and that names nothing else, as in "The fee is $20." Any later one isn't seen, and nor is "The amount is $20." |
| "Some rates include breakfast", "included in some rates" | Unconfirmed, as "included for members" is. So is "not all rates". | It takes a word for some, so "flexible rates include" and "our most popular rate includes" are about all rates. |
| "Some chalets have a balcony", "a balcony in some chalets" | Unconfirmed, since the phrase list lacks the noun. Add `room kind chalet: chalet, chalets` to have it checked. | The noun has to be the clause's subject or come after "in", so "a balcony for some chalets" is still read as all rooms. Any unknown noun counts, even in "many visitors enjoy free parking" or "free parking in most cases". At the start of a clause, it covers the rest of its sentence, up to a semicolon, other rooms or a statement such as "parking is free". |
| "…, and we offer free parking" | A sentence of its own, which takes no rooms from the clauses before it. So is a later clause about "the hotel", "our hotel" or the hotel's name. | The hotel itself has to be the subject, so not "the hotel's car park is free" or "there is free parking". A heading still covers it. It stays with the claim before if it names nothing and only adds a cost, an "it" or an "if", as "but we charge $5" does. |
| "Closes at 10 pm" | It's there. The hours aren't checked. | The time has to be like 10 pm, 10:30 p.m., 22:00, noon or midnight, and in the same clause. "Closes at 10" is still a denial, and "closed until noon" isn't one. |
| "300 m from", "300 m (984 ft) from", "within 2 miles" | Nearby, however far. | It needs a number, in digits or from the phrase list, so not "a mile from" or "fifty yards from". A length before "from", as in "25 m from end to end", is taken for a distance. |
| "Rooms from $99 including breakfast", or "inclusive of" | As "rooms include breakfast", and likewise for rates. | The word for rooms or rates has to come before the price, or be a room's heading, so not "doubles from $99", "it is $99" or "$99 for the Twin". It takes a price, so "rates are inclusive of breakfast" only says that it's there. So does a price that may be something else's, as in "rooms have parking for $25, including valet". |
| "Parking \| Free", or "Parking:" with "Free" on the next line | As "Parking: Free", and likewise for a price. | The cost, or a list of prices with periods, has to be alone, in the very next cell or line, so not "Parking \| On site \| Free", "Free for members" or "No charge". An item that has a cost keeps it ("Free WiFi \| $99"), and one that describes a room takes none ("Room with a balcony \| $99"). A cost runs on into a next line that starts in lower case, unless that has a bar or a colon. |
| "Parking is $25 for 3 nights", or "for a week" | Unconfirmed, as "$25 for members" is. Nothing is multiplied. | The price must have no period of its own. The nights come just before the item, or after "for", "per", "every", a slash or a bracket. Their number is in digits or from the phrase list, so not "for twenty nights". "Free for 3 nights" is still just free. |
| "Weekly parking is $25", "parking per stay is $25" | $25 per week, or per stay. | Only adjectives may come between the period and the item, so not "the weekly rate for parking". "Per stay" may be anywhere in the price's clause, or in a remark next to it. It has to be in the phrase list, so "$25 for your visit" has no period. |
| "CA$25", "$25 AUD", "$25" | Canadian, Australian or New Zealand dollars. A bare "$", or the word "dollars", is the records' own, if they're in dollars, and otherwise USD. | "A$" and "C$" can have no space, since "a $25 fee" is bare. "25 Canadian dollars" and "25 US dollars" aren't read as prices. A code that the phrase list lacks, as in "$25 SGD", isn't seen until you add `currency SGD: s$, sgd`. |
| "All rooms have a balcony or a terrace", "a king, queen or two twin beds" | One claim, which any of them meets. | It needs rooms, in the sentence or its heading, and the sides mustn't give different rooms or seasons. Commas before the "or" count, so the TV is one of the choices in "a TV, a bath or a sauna". They don't in a bare list or one that goes on with "and", and only beds join a choice of beds. "And" and "with" aren't grouped, so "a king bed and a sofa bed, or two queen beds" promises the king bed. A number counts only its own beds, so "two twin or double beds" needs one double. If the phrase list lacks a side ("or a patio"), it's read as "something else", so the claim is confirmed only by the known sides, and no room that lacks them contradicts it. Any unknown word counts, even in "a large or small balcony". |
| "5 minutes to the beach" | Nearby, as "5 minutes from" is. | The words count wherever they stand, even in "take 5 minutes to enjoy the sauna". |
| "Gluten free breakfast" | Only that it's there, as with a hyphen. | The pair has to be on a `cue free of` line, so "peanut free" is still free of charge. |
| "In fall", "in the warmer months" | Autumn, and seasonal, which needs any one month. | "Fall" needs "the" or a preposition before it, "only" after it or another season beside it, so not "every fall". |
| "The pool is closed until June" | Unconfirmed, as "closed on Mondays" is. | It takes a denial, and "until" or "till". "Closed through June", "open until June" and "no parking fees until June" are about June alone. |
| "We can accommodate 40 guests" | Nothing, unless its sentence or heading mentions rooms. | The subject has to be "we", a hotel, a property or the hotel's name. Any rooms count, so "we have 20 rooms and can accommodate 40 guests" is still about one room. A later clause with its own "we" is a sentence of its own. |
| "Included at no extra cost", "no resort fees, no extra charges", "closed and unavailable" | Said once. "Not free" and "never closed" still reverse, and "you don't have to book" denies nothing. | A bare denial after "free" still means not free, as in "free parking (not available)". One before an unknown word, with no comma or conjunction between, leaves the claim unconfirmed, as in "free parking without reservation". "No extra fees" after a charge with no amount, as in "paid parking, no extra fees", is read as free. |
| "All 40 rooms and 5 suites", "all rooms, including the Family Suite", "the hotel's 40 rooms" | All rooms. So is "all rooms and some suites". | A count needs "all", an article or an owner just before it, so "40 rooms all have" and "our spacious 40 rooms" need only one, and "40 rooms and 5 suites have" is about the suites. After a verb, two counts make a list only at a comma or the end, so not "in all 5 suites and 40 rooms at the hotel". "Not including" makes no exception. |
| "Our 40 rooms, some with a balcony, have a TV" | A TV in all of them. | The aside needs commas, brackets or long dashes, and then a verb that the phrase list knows. |
| "…, and WiFi is free throughout the hotel", "…, and all guests get free WiFi" | A sentence of its own, as a "we" clause is. | It has to be a clause that names its own amenity and no rooms, so not "with free WiFi throughout the hotel", "which is free throughout the hotel" or one with an aside before its verb. A heading still covers it. |
| "The rest have a TV" | Unconfirmed, as "the other rooms" are. So are "the others", after named rooms. | It has to be the subject, so not "a TV in the rest". |
| "Family rooms, free parking and a gym are available" | The rooms are just an item, and narrow nothing. | The list has to end with "and" or "or" before the verb. In "family rooms are available, and parking is free", they still cover the parking. |
| "The 1 Bedroom Suite", "our 1 and 2 Bedroom Suites" | The recorded rooms of those names. | The number has to be written as in the records. One that no name starts with is a count, so an unrecorded "3 Bedroom Suite" is any one suite. "1- and 2-Bedroom" is only the last. |
| "$5 per hour or $20 per day" | A claim for each price that has a period. | Two for the same period are both claimed, even in "$20 a day, or $30 a day for vans". One with no period, after "free" or after another noun isn't. A season or a condition on the later one makes a contrast, so "$5 per hour, up to $20 per day" is unconfirmed. |
| "Was $15, now $10", "was $10 and is now free" | Only the later cost. | It takes "was" or "were", and then "now", so not "used to be". The later price doesn't take the earlier one's period. A "we" clause that names the thing again is a claim of its own, and leaves the earlier one standing. |
| "Free breakfast worth $15", "the $35 resort fee is waived" | As it is without the amount. "Not waived" keeps its price. | Unless it's called a worth, a value or a saving, an amount is still a price after "for", "at", "from" or "then", after "include", and along a list, as in "rates include the $35 resort fee" or "free WiFi and $5 parking". "No $35 resort fee" denies only that amount. "Included" means free even in "a $35 resort fee is included in your bill". |
| "Included in the rate of $99", or "in the $99 rate" | Free, and "not included" as not free. | After "not included", any other amount is the item's, as in "the rate ($15)" or "the rate, which is $99". |
| "WiFi and a $10 dining credit" | The amount is the credit's. | It takes an article and an unknown noun, in a list with "and" or "or". So it's still a price in "WiFi with a $10 credit", "a $10 garage fee" and "a $10 spa credit". |
| "$25 per night, and free for members" | The price is checked, and the "free" is unconfirmed. | The price has to come first. Beside another price, as in "$15, or $8 for children", both are unconfirmed. |
| "Parking is free. Breakfast is not." | Not free. After "is not free", "Breakfast is." means free. | The sentence before has to be in the same paragraph, with a word for free after its last verb, so not "Free parking." or "Parking is $5." |

## Other limits
These can hide a charge or let a false claim pass:
- A lone "No" or "None" in the next line or cell isn't its item's, so "Resort fee | None" is confirmed by a fee. On a line of its own, it denies the items below it, so "Pets:", "No", "Spa:" and "Yes" on four lines are read as pets and no spa. So does a "No" that answers a question.
- Any season or month in a claim is the one that's tested, even in "free outside summer", "every season but summer", "opened in June 2020" or "on Summer Street". That can call a true sentence false too.
- Guests and beds are counted short in "2 adults and a child", "2 adults and up to 2 children", "2 adults and 2 young children", "sleeps 2 or 3", "one king and one double bed" and "two (2) double beds".
- "Free WiFi/parking", "free WiFi, parking, breakfast", "no-fee parking", "rates exclude parking" and a list under "What's included:" or "Free amenities:" only say that there's parking.
- A `p` tag or a blank line parts an item from its cost, and a list from its heading. A long line with no stop runs into the next, even at a `br`, so the "free" that ends one can go to the "No pets" below it.
- An entity that isn't known stays in its word, so `We don&apos;t charge for parking` is read as a charge. `Parking &mdash; free` and `Free par&shy;king` hide one too.
- "We have 40 rooms with free WiFi" needs only one such room. Under the heading "Family Suite:", even "Free WiFi throughout the hotel" is about that suite alone.
- "A one-time fee of $25" and "$25 each week" have no period, and nor does a `per` of `room night`, `calendar day` or `nights`. Such a `per` gets no note, and its fee confirms "$25 per stay". A price per night is confirmed beside a further fee per stay.
- A record with a name such as "Parking (summer)" or "non-smoking" isn't matched, and only gets a note. So "free parking" is confirmed by a "parking" fee of 0 beside a charge for "Parking (summer)". To record that there's no smoking, write `smoking` with `available` false.
- A room that's named "Sea View" hides a claim of one.
- An empty phrase list, or a description in UTF-16 with no byte-order mark, gives "0 claims" and exit 0.
- `--reopen` can't clear an acceptance while its finding is confirmed. So if a fee goes from $25 to 0 and later comes back, the old acceptance hides it again.

These can call a true sentence false:
- An amenity's word counts even in a place's name, so "the city of Bath" is read as a bathtub.
- "No more than 2 guests" and "cannot sleep more than 2 guests" are read as "doesn't sleep 2".
- "Rates do not include non-smoking rooms" is read as no smoking in some rooms.
- "Beach: 200 m" is read as on site.
- "Parking is free, but the spa is closed" is read as "spa not free".
- `<h2>Family Suite</h2>` isn't a heading, so what's below it is promised of all rooms.
- A hotel's own summer doesn't move its winter, so give both. With only `{"summer": "dec-feb"}`, "pool closed in winter" is about December to February too.

These are limits on files and time:
- A hotel's file that's a link out of its folder is refused, with exit 2. The message's advice about package.stet is for a programmer, and an editor can't follow it. A link to the folder itself works.
- Time grows with the square of the rooms, if each has its own fees. That took 0.4 s for 500 rooms, and 13 s for 3,000.

## HTML in a description
A description is read as a guest sees it. Findings still quote the file, with any markup inside the quotation, and count lines and columns there. The records and the phrase list have no markup.

| Markup | Reads as |
|-|-|
| `a`, `b`, `i`, `u`, `em`, `strong`, `span` | Nothing, so `fr<b>ee</b>` is "free", and a link's address claims nothing. |
| `br` | A line break, or nothing if only spaces follow it on its line. |
| `p` | A blank line. |
| `&nbsp;` | A space. |
| `&amp;`, `&lt;`, `&gt;`, `&quot;`, `&rsquo;`, `&ndash;`, `&euro;`, `&pound;`, and numbered ones such as `&#39;` and `&#x20AC;` | Their characters. |

A tag starts with `<` or `</` and its name, in any case. A space, `/` or `>` comes next. It runs to the first `>`, which must be on the same line, with no other `<` between. Tags needn't be paired. Each entity is read once, so `&amp;euro;` isn't a euro sign and `&lt;b&gt;` isn't a tag.

Anything else, such as "children <5", is ordinary text. These are the limits:
- Other tags, such as `<table>`, `<li>` and `<img>`, and comments, are read as words. So is a tag that's wrapped over two lines, or has a tab after its name. They can still hide a charge or invent a claim, as `<img src="/spa.jpg">` does.
- A `>` inside an attribute ends its tag, and the rest is text. Styles aren't read, so hidden text counts.
- Other names, such as `&mdash;` and `&NBSP;`, an entity with no semicolon, and a number that isn't a character stay as they are. Numbers are Unicode's, so `&#128;` isn't the euro sign that a browser shows.
- The file's own line breaks still count. So a `br` with a tab, `&nbsp;` or another tag between it and the end of its line makes a blank line, which ends the sentence.

## Cues, and older phrase lists
The `cue` lines at the end of the phrase list have the words that one rule looks out for, such as *rates* and *we*. A cue keeps whatever other meaning the list gives it.

A list that you saved earlier still works, but it needs the built-in list's `cue` lines to get the rules above on rates, on "each", on clauses about the hotel, on "in some chalets", on "for 3 nights", on "gluten free", on "closed until", on "was" and "now", on "worth", on "all guests", on "throughout the hotel", on "such as" and on "the rest". An older one also needs the `include`, `helper`, `closed`, `am or pm`, `time of day`, `distance unit` and `within` lines, with those words taken off their old lines. It doesn't get words that were added later, such as `per month`, `currency CAD`, *inclusive of*, *fall*, *cover*, *waive* and *haven't*.
