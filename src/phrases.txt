# The phrase list. Each line is a meaning, a colon, and its phrases with commas between them.
# A meaning may have several lines, but a phrase may have only one meaning, apart from a cue.
#
# The longest phrase wins, so "pool table" under `ignore` keeps it from being a pool.
# Case and hyphens don't matter, except that a phrase in quotes needs a capital letter.
# The names in the records are looked up here too.

# ---- What a hotel can promise

amenity pool: pool, pools, swimming pool, outdoor pool
amenity indoor pool: indoor pool, indoor swimming pool
amenity private pool: private pool, private pools, plunge pool, plunge pools
amenity gym: gym, fitness center, fitness centre, fitness room
amenity sauna: sauna, saunas
amenity hot tub: hot tub, hot tubs, jacuzzi, whirlpool
amenity restaurant: restaurant
amenity bar: bar
amenity beach: beach, beachfront, beach access
amenity golf course: golf course
amenity tennis court: tennis court, tennis courts
amenity elevator: elevator, elevators, lift, lifts
amenity wheelchair access: wheelchair access, wheelchair accessible, step-free access
amenity 24-hour reception: 24-hour reception, 24-hour front desk
amenity room service: room service
amenity air conditioning: air conditioning, air conditioned, aircon, a/c, ac
amenity air conditioning: air conditioning unit, air conditioning units, a/c unit, ac unit
amenity balcony: balcony, balconies
amenity terrace: terrace, terraces
amenity sea view: sea view, sea views, ocean view, ocean views, view of the sea, views of the sea
amenity kitchen: kitchen, kitchens, kitchenette, kitchenettes
amenity bathtub: bathtub, bathtubs, bath, baths
amenity tv: tv, tvs, television, televisions
amenity minibar: minibar, minibars, mini bar, mini bars
amenity smoking: smoking

# A service is an amenity that's often charged for, so "free WiFi and parking" makes both free.
service parking: parking, car park, car parking, self-parking
service valet parking: valet parking, valet
service wifi: wifi, wi-fi, internet, wireless internet, wifi internet
service breakfast: breakfast, breakfasts
service airport shuttle: airport shuttle, shuttle, airport transfer, airport transfers
service spa: spa
service pets: pets, pet, pet-friendly, pets welcome, dogs, dog-friendly
service bikes: bikes, bicycles, bike rental, bike hire
service ev charging: ev charging, electric car charging
service laundry: laundry
service crib: crib, cribs, cot, cots
service extra bed: extra bed, extra beds, rollaway bed, rollaway beds
service late checkout: late checkout, late check-out
service cancellation: cancellation
service pool towels: pool towels, beach towels

# These say that the hotel doesn't have or allow something.
without smoking: non-smoking, smoke-free
without pets: pet-free

fee resort fee: resort fee, resort fees, destination fee, destination fees
fee cleaning fee: cleaning fee, cleaning fees
fee booking fee: booking fee, booking fees
fee city tax: city tax, tourist tax
no mandatory fees: no hidden fees, no hidden charges, no hidden costs, no surprise fees

bed king: king bed, king beds, king-size bed, king-size beds, king-sized bed, king-sized beds
bed queen: queen bed, queen beds, queen-size bed, queen-size beds, queen-sized bed, queen-sized beds
bed double: double bed, double beds
bed single: single bed, single beds, twin bed, twin beds
bed sofa: sofa bed, sofa beds, sleeper sofa
bed bunk: bunk bed, bunk beds
any bed: bed, beds
sleeps: sleeps, sleep, sleeping, accommodates, accommodate, accommodating, fits, occupancy
guests: guest, guests, people, person, persons, adult, adults

# ---- Qualifiers

not: no, not, never, none, neither, without, cannot, can't, don't, doesn't, isn't, aren't, won't
not: didn't, wasn't, weren't, hasn't, haven't, wouldn't, couldn't, shouldn't, mustn't, zero
not: no longer, unable, lack, lacks, unavailable, prohibited, forbidden, banned
nearby: nearby, near, close to, close by, next to, next door, off-site, offsite, opposite, away
nearby: walk, walk to, walk from, drive, drive to, drive from, stroll, stroll to, stroll from
nearby: steps from, minutes from, miles from, km from, meters from, metres from, not far, not far from
nearby: walking distance, walking distance of, across the street, across the road, around the corner
nearby: minute from, mins from, min from, minutes to, minute to, mins to, min to
on site: on-site, onsite, on the premises

# A number and a unit mean nearby, before a word for from or after a word for within.
distance unit: m, km, kms, mi, ft, metre, metres, meter, meters, kilometre, kilometres, kilometer
distance unit: kilometers, mile, miles, yard, yards, foot, feet, block, blocks
within: within

# With a time of day, as in 10 pm, 22:00 or noon, these give opening hours. Otherwise they mean not.
closed: closed, closes
am or pm: am, a.m, pm, p.m, o'clock
time of day: noon, midday, midnight

free: free, complimentary, included, free of charge, on the house, waived, waive, waives
free: costs nothing, cost nothing, pay nothing
free: rate includes, rates include, price includes, prices include, stay includes
# A service or a fee that rooms include is free in those rooms.
include: include, includes, cover, covers
charged: paid, pay, fee, fees, charge, charges, charged, chargeable, surcharge, cost
charged: costs extra, cost extra, is extra, fees may apply, charges may apply, subject to charges
from: from, starting at, starting from, starts at, start at, starts from, start from, as little as
up to: up to, at most, maximum, max, maximum of, under, less than, about, around
# A bare $ or "dollars" means the records' currency, if one of that currency's phrases has a $ in it.
currency USD: $, us$, usd, usd$, dollar, dollars
currency CAD: ca$, c$, cad, cad$
currency AUD: au$, a$, aud, aud$
currency NZD: nz$, nzd, nzd$
currency EUR: €, eur, euro, euros
currency GBP: £, gbp, pounds
per night: per night, a night, nightly, /night, per day, a day, daily, /day, per 24 hours
per stay: per stay, /stay, for the whole stay, for the entire stay
per stay: for the stay, for your whole stay, for your entire stay
per hour: per hour, an hour, hourly, /hour, per hr, /hr
per week: per week, a week, weekly, /week
per month: per month, a month, monthly, /month
per year: per year, yearly, annually, /year

# A hotel's records can give its own months for a season.
season spring = mar-may: spring, springtime
season summer = jun-aug: summer, summertime, summer months, summer season
season autumn = sep-nov: autumn, the fall, fall
season winter = dec-feb: winter, wintertime, winter months, winter season
season all year = jan-dec: all year, year-round, all year round, throughout the year
month jan: january, "Jan"
month feb: february, feb
month mar: "March", "Mar"
month apr: april, apr
month may: "May"
month jun: june, jun
month jul: july, jul
month aug: august, aug
month sep: september, sep, sept
month oct: october, oct
month nov: november, nov
month dec: december, dec
seasonal: seasonal, seasonally, in season
seasonal: warmer months, warm months, colder months, cold months, cooler months
only: only
otherwise: otherwise, rest of the year, at other times
between: between
through: to, through, thru, until, till, -, –

room: room, rooms, guest room, guest rooms, guestroom, guestrooms, bedroom, bedrooms
room: unit, units
room kind suite: suite, suites
room kind studio: studio, studios
room kind apartment: apartment, apartments
room kind villa: villa, villas
room kind bungalow: bungalow, bungalows
room kind cabin: cabin, cabins
room kind penthouse: penthouse, penthouses
all: all, every, each, both
some: some, select, selected, certain, several, many, most, few, almost all, nearly all, almost every
some: others, half of, a couple of, a number of, a limited number of, a handful of, majority of
except: except, except for, apart from, other than, excluding
pronoun: it, they, them, it's, they're

# No record can show these, so a price or a denial that depends on one is unconfirmed.
condition: if, unless, may, might, on request, upon request, subject to availability
condition: after, before, at night, overnight, first hour, first night, minimum stay
condition: weekend, weekends, weekdays, holidays, mondays, tuesdays, wednesdays, thursdays, fridays
condition: saturdays, sundays, members, non-guests, book direct, direct bookings
condition: high season, low season, peak season, off-season, off-peak, public areas, lobby
children: child, children, kids

number 1: one
number 2: two
number 3: three
number 4: four
number 5: five
number 6: six
number 7: seven
number 8: eight
number 9: nine
number 10: ten
number 11: eleven
number 12: twelve

# ---- The words that hold a sentence together

and: and, &, +, plus, as well as
or: or, nor
with: with
but: but, though, although, however, while, whereas, where, so, because, (, ), —
which: which, that
is: is, was, costs, remains, stays, :
are: are, were, remain
verb: has, have, having, offer, offers, offering, feature, features, featuring
verb: provide, provides, boast, boasts, enjoy, enjoys, come with, comes with, get, gets, got, find
verb: allow, accept, serve, serves, there's, you'll, we've, book, choose
helper: do, does, be, will, can
preposition: in, at, on, for, of, by, into, during, throughout, inside, over, across
article: a, an, the, our, your, its, their, this, these, those, any

# Fillers change nothing. Any other word before "rooms" is taken as part of a room's name.
filler: we, you, there, here, also, too, please, sorry, unfortunately, always, still, just, now
filler: available, open, opens, allowed, permitted, accepted, welcome, offered, provided, served, runs
filler: apply, applies, access, use, service, extra, additional, small, mandatory, completely
filler: hotel, hotel's, property, stay, own, private, en-suite, as standard, per person, per room
filler: per car, per vehicle, per pet, mid, early, late, minute, minutes, short, equipped, fully
filler: spacious, comfortable, stylish, elegant, modern, bright, cozy, cosy, beautiful, lovely
filler: charming, airy, quiet, newly, renovated, refurbished, beautifully, individually, tastefully
filler: decorated, furnished, appointed, well-appointed, designed, luxurious, not only, ideal, perfect, suitable
filler: don't miss, not to be missed, feel free, no matter, look no further, among others

ignore: pool table, pool view, pool views, beach view, beach views, coffee bar, snack bar, sound bar
ignore: free of, free time, free weights, bed and breakfast, bed & breakfast, ski lift
ignore: ski lifts, hot spring, spring water, bath towels, bath products, sun beds, summer house
ignore: room for, room to, plenty of room, living room, dining room, steam room, meeting room
ignore: meeting rooms, conference room, conference rooms, game room, changing rooms, yoga studio
ignore: shower unit, storage unit, storage units, zero waste, zero emission, zero emissions
ignore: zero carbon, zero entry, zero gravity, fall in love

# ---- Cues, which one rule looks out for. Anywhere else, they mean what they do above.

# After this and a word for some, an unknown noun names rooms, as in "a balcony in some chalets".
cue in: in

# A later clause with one of these as its subject is read as a sentence of its own.
cue hotel: we, we're, we've, we'll, the hotel, our hotel
# A number of guests isn't about one room if its subject is one of those, or one of these.
cue building: hotel, hotel's, property
# What these include is free, and what they don't include isn't.
cue rate: rate, rates, price, prices, stay, stays
# These may come between either subject and its verb, as may a filler or a word that ends in -ly.
cue adverb: even, itself, often
# After a price of rooms or rates, these are words for include. So is "including" after "not".
cue including: including, inclusive of
# With one of these, the amount that ends a list of what rates don't include is that of every item.
cue each: each, apiece
# A price is unconfirmed if it's for two or more of these nights, or for any of these weeks.
cue for: for, per, every, /, (
cue nights: night, nights, day, days
cue weeks: week, a week, weeks, fortnight, month, a month
# The "free" of these isn't about a price, just as it isn't after a hyphen.
cue free of: gluten free, wheat free, dairy free, lactose free, nut free, egg free, soy free
cue free of: sugar free, fat free, meat free, alcohol free, allergen free, hassle free, stress free
# This is a season only where it's used as one, as in "in fall" or "spring and fall".
cue also a verb: fall
# A denial is unconfirmed if one of these gives its end, and nothing gives its start.
cue until: until, till
# These deny a thing, but never a later denial, so "the closed spa is unavailable" has no spa.
cue absent: closed, closes, unavailable, prohibited, forbidden, banned
# Rooms after one of these, or after "including" or an adverb, are examples of the ones before them.
cue such as: such as, like
# A later clause that names no rooms stands alone if it starts with one of these, or has one of the
# next before the hotel.
cue everyone: all guests, all our guests, all of our guests, every guest
cue throughout: throughout, throughout the whole, throughout the entire
# "The rest have" is about rooms that it doesn't name.
cue rest: rest, remainder, others
# A cost after one of these isn't claimed if a later one comes with one of the next.
cue was: was, were
cue now: now
# An amount beside one of these isn't the price of something that's called free.
cue worth: worth, value, valued, save, saves, saving, savings
