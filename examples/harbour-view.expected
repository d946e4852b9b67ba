examples/harbour-view/description.txt:1:65: contradicted (money), Harbour View
  Sentence:  Enjoy free parking
             and WiFi, with no hidden fees.
  Words:     free parking
  Read as:   no charge for parking
  Record:    fees[0] parking: 25.00 USD per night, in Jun-Aug

examples/harbour-view/description.txt:2:36: contradicted, Harbour View
  Sentence:  Our outdoor pool is open from May to September,
             and the sauna is open all year.
  Words:     outdoor pool is open from May to September
  Read as:   has pool, in May-Sep
  Record:    amenities[1] pool: available, Jun-Sep only

examples/harbour-view/description.txt:5:1: contradicted, Harbour View
  Sentence:  All rooms are air-conditioned, and some have a balcony.
  Words:     All rooms are air-conditioned
  Read as:   has air conditioning
  Fails for: Attic Double
  Record:    amenities[4] air conditioning: not available, for Attic Double

examples/harbour-view/description.txt:8:35: contradicted, Harbour View
  Sentence:  Sleeps up to 5 guests.
  Words:     Sleeps up to 5 guests
  Read as:   sleeps 5, in Family Suite
  Fails for: Family Suite
  Record:    rooms[2] Family Suite: sleeps 4, 2 × queen

examples/harbour-view/description.txt:3:9: unconfirmed, Harbour View
  Sentence:  Our outdoor pool is open from May to September,
             and the sauna is open all year.
  Words:     sauna is open all year
  Read as:   has sauna
  Record:    none settles this

12 claims in 1 listing: 4 contradicted, 1 unconfirmed, 7 confirmed.
