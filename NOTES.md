# Notes

## Open questions
- **Does a claim with no season promise the whole year?** It's taken to, so "an outdoor pool" is contradicted by a pool that opens from June to August. A guest who comes in March would complain.
- **Does a claim that names no rooms cover them all?** It's taken to, so "free WiFi" is contradicted by one room that pays for it.
- **Does an unconfirmed price come before a contradicted amenity?** It does, since the spec puts money first.
- **Are the room records all of the hotel's rooms?** They're taken to be, so "some rooms have a bath" is contradicted once every listed room is recorded as having none.

## Rules that must always hold
1. A claim about all rooms fails on one exception.
2. A claim about some rooms needs only one example.
3. A missing record never makes a claim false. Whatever is called false is shown beside a record that says so.
4. Nothing is confirmed as free while the records charge for it.
5. Every finding quotes my description's exact words, and says where they are.
6. Money problems come first, and no problem is lost in the sorting.
