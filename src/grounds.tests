import random
import ./findings { Listing }
import ./phrases
import ./topics

const inn_records = `
  {
    "name": "Inn",
    "currency": "USD",
    "amenities": [
      {"name": "gym"},
      {"name": "balcony", "available": false, "rooms": ["Twin", "Loft"]},
      {"name": "balcony", "available": false, "rooms": ["Attic"]}
    ],
    "fees": [
      {"name": "parking", "amount": 25, "per": "night", "months": "jun-aug"},
      {"name": "parking", "amount": 0, "months": "sep-may", "rooms": ["Twin", "Attic"]},
      {"name": "resort fee", "amount": 30, "mandatory": true},
      {"name": "city tax", "amount": 0, "mandatory": true},
      {"name": "breakfast", "amount": 15}
    ],
    "rooms": [
      {"name": "Twin", "sleeps": 2, "beds": [{"kind": "single", "count": 2}, {"kind": "sofa"}]},
      {"name": "Loft", "sleeps": 3},
      {"name": "Attic", "sleeps": 4}
    ]
  }
  `

fn terms_in(description: Str, take hotel: Hotel) -> List<(Identity, Grounds)> {
  list = phrases.parse(phrases.built_in)
  _ = topics.assign(edit hotel, list)
  found = findings.check(Listing { file: "inn.txt", description, hotel }, list)
  found.map(finding => (key_of(finding, hotel), grounds_of(finding, hotel)))
}

fn first_key(description: Str) -> Identity { terms_in(description, records.read(inn_records))[0].0 }

test "position, spacing and line breaks don't make a new finding" {
  moved = each(
    "Welcome!\n\n  Our well-kept café has no sauna, sadly.",
    "Our well-kept\r\ncafé has no\n  sauna,\nsadly.",
    "Our  well-kept\tcafé\u{a0}has no sauna , sadly .",
    "Our well-\nkept café has no sauna,sadly.",
  )
  expect first_key(moved) == first_key("Our well-kept café has no sauna, sadly.")
}

test "any other edit to the sentence or its reading does" {
  edited = each(
    "our café has a sauna now here.",
    "Our cafe has a sauna now here.",
    "Our café has a sauna nowhere.",
    "Our café has a sauna now here!",
    "Our café has a sauna, now here.",
    "Nearby:\nOur café has a sauna now here.",
  )
  expect first_key(edited) != first_key("Our café has a sauna now here.")
}

test "no order of the records, or of the rooms and beds in one, changes anything" (seed: u64) {
  description = """
    All rooms have a balcony. The Twin and the Loft have a sauna. Rooms sleep 4.
    The Twin, the Loft and the Attic have a TV. All rooms but the Loft have a minibar.
    Free parking. Parking is $5 for members. No hidden fees. The Twin has a king bed.
    """
  hotel = records.read(inn_records)
  var shuffled = copy hotel, rng = random.new(seed)
  rng.shuffle(edit shuffled.amenities)
  rng.shuffle(edit shuffled.fees)
  rng.shuffle(edit shuffled.rooms)
  for edit amenity in shuffled.amenities { amenity.rooms = amenity.rooms.map(it => it.reversed()) }
  for edit fee in shuffled.fees { fee.rooms = fee.rooms.map(it => it.reversed()) }
  for edit room in shuffled.rooms { room.beds = room.beds.map(it => it.reversed()) }

  terms = terms_in(description, hotel)
  expect terms.size == 9 and terms_in(description, shuffled) == terms
}

// The sentences whose grounds change with this edit of the records.
fn upset_by(before: Str, after: Str) -> Text {
  sentences: List<Text> = [
    "Free parking.", "No hidden fees.", "Free WiFi.", "Rooms sleep 3.", "A balcony.", "A sauna.",
  ]
  description = sentences.join(" ")
  was = terms_in(description, records.read(inn_records))
  now = terms_in(description, records.read(inn_records.replace(before, after)))
  expect now.map(it => it.0) == was.map(it => it.0)
  var upset = List<Text>()
  for at, sentence in sentences {
    if now[at].1 != was[at].1 { upset.push(sentence) }
  }

  upset.join(" ")
}

test "grounds change with the verdict, the rooms named and the cited records" {
  expect upset_by(`{"name": "gym"}`, `{"name": "sauna", "available": false}`) == "A sauna."
  expect upset_by(`{"name": "gym"}`, `{"name": "sauna", "rooms": ["Loft"]}`) == "A sauna."
  expect upset_by(`"available": false, "rooms": ["Attic"]`, `"months": "may", "rooms": ["Attic"]`)
    == "A balcony."
  expect upset_by(`"sleeps": 2`, `"sleeps": 1`) == "Rooms sleep 3."
  expect upset_by(`25`, `26`) == "Free parking."
}

test "those of money change with the currency, and with any part of an uncited fee" {
  expect upset_by(`"USD"`, each(`"EUR"`, `null`)) == "Free parking. No hidden fees. Free WiFi."
  for (before, after) in [
    (`"months": "sep-may"`, `"months": "oct-may"`),
    (`"months": "sep-may"`, `"months": "sep-may", "per": "stay"`),
    (`"months": "sep-may"`, `"months": "sep-may", "location": "nearby"`),
    (`["Twin", "Attic"]`, `["Twin"]`),
    (`"breakfast"`, `"Parking fee", "location": "nearby"`),
  ] {
    expect (after, upset_by(before, after)) == (after, "Free parking.")
  }

  expect upset_by(`"amount": 0, "mandatory": true`, `"amount": 0`) == "No hidden fees."
  expect upset_by(`"amount": 15`, `"amount": 0, "mandatory": true`) == "No hidden fees."
}

test "other records don't count" {
  expect upset_by(`"amount": 15`, `"amount": 16`) == ""
  expect upset_by(`"sleeps": 4`, `"sleeps": 5`) == ""
  expect upset_by(`"gym"`, `"pool"`) == ""
  expect upset_by(`"Inn"`, `"Lodge"`) == ""
}
