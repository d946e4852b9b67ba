import ./months

test "records are matched by any of a topic's phrases, or by its own name" {
  var hotel = records.read(`
    {
      "name": "Inn",
      "currency": "euros",
      "seasons": {"Summer": "dec-feb", "monsoon": "jul"},
      "amenities": [{"name": "Wi-Fi"}, {"name": "Zip line"}, {"name": "Boats"}],
      "fees": [{"name": "Car park fee", "amount": 1, "per": "day"}],
      "rooms": [{"name": "A", "beds": [{"kind": "Twin"}, {"kind": "hammock"}]}]
    }
    `)

  list = phrases.parse(phrases.built_in + "amenity boats: kayak")
  expect assign(edit hotel, list) == ["Zip line", "hammock", "monsoon"]
  expect hotel.seasons.keys() == ["summer"]
  expect hotel.amenities.map(amenity => amenity.topic) == ["wifi", "zip line", "boats"]
  expect hotel.fees[0].topic == "parking" and hotel.fees[0].period == "night"
  expect hotel.rooms[0].beds?.get(0)?.topic == "single"
  expect hotel.currency_code == "EUR"
}

fn with_capitals(text: Str, capitals: [Bool]) -> Text {
  var recased = ""
  for at, capital in capitals[..text.size] {
    recased += if capital { text[at..=at].upper_ascii() } else { text[at..=at].lower_ascii() }
  }

  recased
}

test "no capital in a record changes what it's about" (capitals: [Bool; 16]) {
  list = phrases.parse(phrases.built_in)
  for (written, topic) in [
    ("parking", "parking"),
    ("parking fee", "parking"),
    ("wi-fi fee", "wifi"),
    ("destination fee", "resort fee"),
    ("tourist tax fee", "city tax"),
    ("zip line fee", "zip line fee"),
  ] {
    name = with_capitals(written, capitals)
    per = with_capitals("day", capitals)
    beds = records.Beds { kind: with_capitals("twin bed", capitals) }
    var hotel = Hotel {
      name: "Inn",
      currency: with_capitals("euros", capitals),
      seasons: Map.of_pairs([(with_capitals("summer", capitals), months.span(7, 7))]),
      amenities: [records.Amenity { name }],
      fees: [records.Fee { name, amount: 1, per }],
      rooms: [records.Room { name: "A", beds: [beds] }],
    }

    _ = assign(edit hotel, list)
    expect hotel.amenities[0].topic == topic and hotel.fees[0].topic == topic
    expect hotel.fees[0].period == "night" and hotel.currency_code == "EUR"
    expect hotel.seasons.keys() == ["summer"] and hotel.rooms[0].beds?.get(0)?.topic == "single"
  }
}

test "a record is about its phrase, whatever word for a charge follows it" {
  list = phrases.parse(phrases.built_in)
  (phrase, topic) = each(("Parking", "parking"), ("wi-fi", "wifi"), ("Tourist tax", "city tax"))
  for ending in [" fee", " fees", " charge", " Charges", " surcharge", " cost", "-fee", "  fee "] {
    name = phrase + ending
    var hotel = Hotel { name: "Inn", fees: [records.Fee { name, amount: 1 }] }
    unknown = assign(edit hotel, list)
    expect (name, hotel.fees[0].topic, unknown) == (name, topic, [])
  }
}
