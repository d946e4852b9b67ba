// Claims about some rooms, even by a noun that the phrase list lacks.

import server/scenarios { CommandResult }
import ../folder_helpers { expect_check, one_balcony, reported }
import ../reading_helpers { expect_understood, findings_at, quoted, suites, understood }
import ../records

test "some isn't lost on the way to its rooms" {
  expect understood(
    each("Some large, bright suites have a TV", "Some of the resort's suites have a TV")
  ) == "has tv, in some of {suites}"
  expect understood("Some sunny Deluxe rooms have a TV")
    == "has tv, in some of Deluxe King / Deluxe Twin"
  expect understood("We have a gym, and some of our suites have a TV and a bath")
    == "has gym; has tv, in some of {suites}; has bathtub, in some of {suites}"
}

test "some is read as some wherever it stands, and with or without its noun" {
  word = each(
    "some",
    "most",
    "a few",
    "half of the",
    "a couple of",
    "a number of",
    "a handful of our",
    "the majority of",
  )

  for text in [
    "@ rooms have a balcony.",
    "A balcony in @ rooms.",
    "Balcony (@ rooms).",
    "Balcony (@ rooms only).",
    "Balcony, @ rooms only.",
  ] {
    expect_understood(text.replace("@", word), "has balcony, in some rooms")
  }

  for rest in [
    ", some a balcony",
    " and most also a balcony",
    "; others have a balcony",
    ". Others have a balcony",
    " and a balcony (selected rooms only)",
  ] {
    expect_understood("Rooms have a TV{rest}.", "has tv; has balcony, in some rooms")
  }
}

test "rooms in a note belong to the item before it, and to nothing else" {
  expect understood("A TV (suites only), and parking is free")
    == "has tv, in {suites}; no charge for parking"
  expect understood("The Attic has a TV (bedroom only)") == "has tv, in The Attic"
  expect quoted("We offer a TV (some rooms)") == "TV (some rooms"
}

test "a balcony in some rooms only needs one" with scenarios {
  description = each("Balcony (some rooms only).", "Half of the rooms have a balcony.")
  expect reported(description, one_balcony) == "confirmed: has balcony, in some rooms"
}

test "a claim about some rooms isn't contradicted while one is an example" {
  hotel = records.read(`
    {
      "name": "Inn",
      "amenities": [
        {"name": "TV"},
        {"name": "balcony", "available": false},
        {"name": "balcony", "rooms": ["Deluxe Suite"]}
      ],
      "rooms": [{"name": "Deluxe Suite"}, {"name": "Deluxe Twin"}, {"name": "Family Suite"}]
    }
    `)

  var misread = List<Text>()
  opening = each("", "All rooms have a TV, and ", "In summer ")
  for word in ["some", "many", "a few", "most of our", "several of the resort's"] {
    for adjectives in ["", "wooden", "large, bright", "Inn"] {
      for noun in ["rooms", "units", "suites", "Deluxe rooms", "chalets", "guest cottages"] {
        for rest in [
          "have a balcony",
          "also come with a TV and a balcony",
          "near the lake have a balcony",
          "with a TV have a balcony",
          "contain a balcony",
        ] {
          description = "{opening}{word} {adjectives} {noun} {rest}."
          balcony = findings_at(hotel, description)
            .last_where(finding => finding.read_as.starts_with("has balcony"))
          if balcony?.verdict is not some(:confirmed | :unconfirmed) { misread.push(description) }
        }
      }
    }
  }

  expect misread == []
}

test "some with an unknown noun is read like rooms that have no record" {
  for text in [
    "Some @ have a TV and a bath",
    "Only a few of our wooden @ don't have a TV",
    "Some beach @ are air-conditioned",
    "Some @ sleep 6",
    "Some @ include breakfast",
    "Some @ even have a TV",
    "Some @ overlook the pool",
    "Some @ on the lake have a TV",
    "Some @ with a TV and a bath have a balcony",
    "Some @, however, have a TV",
    "Some @ and suites have a TV",
    "Some @ have a TV, and others have a bath",
    "Rooms have a TV and some @ have a bath",
    "Some @ have:\n- TV",
  ] {
    expected = understood(text.replace("@", "villas")).replace("villas", "chalets")
    expect expected.contains("no such room")
      and understood(text.replace("@", "chalets")) == expected
  }

  expect understood("Some accommodation has a TV")
    == "has tv, in \"accommodation\" (no such room in the records)"
  expect understood("Some chalets have a TV, and parking is free")
    == "has tv, in \"chalets\" (no such room in the records); no charge for parking"
}

test "some is only about rooms where it's the subject, with an unknown noun" {
  for text in [
    "Many guests enjoy free parking",
    "Many happy guests enjoy free parking",
    "Most days parking is free",
    "Most importantly we offer free parking",
    "We offer many extras and free parking",
    "Our most popular extras are free parking and newspapers",
    "Some highlights: free parking",
    "We have a garden, some loungers beside it and free parking",
    "Many visitors come by car, and parking is free",
  ] {
    expect understood(text) == "no charge for parking"
  }

  expect understood(each("A few steps away is the beach", "Many shops and the beach are nearby"))
    == "has beach, nearby"
}

test "some units, or some chalets, aren't all rooms" with scenarios {
  description = """
    Some units have a balcony.
    Some chalets have a balcony.
    All units have a balcony.
    """
  records = `
    {
      "name": "Inn",
      "amenities": [
        {"name": "balcony", "available": false},
        {"name": "balcony", "rooms": ["Family Suite"]}
      ],
      "rooms": [{"name": "Family Suite"}, {"name": "Twin"}]
    }
    `

  stdout = """
    h/description.txt:3:1: contradicted, Inn
      Sentence:  All units have a balcony.
      Words:     All units have a balcony
      Read as:   has balcony
      Fails for: Twin
      Record:    amenities[0] balcony: not available

    h/description.txt:2:1: unconfirmed, Inn
      Sentence:  Some chalets have a balcony.
      Words:     Some chalets have a balcony
      Read as:   has balcony, in "chalets" (no such room in the records)
      Open for:  "chalets" (no such room in the records)
      Record:    none settles this

    3 claims in 1 listing: 1 contradicted, 1 unconfirmed, 1 confirmed.

    """
  expect_check(description, records, CommandResult { exit_code: 1, stdout })
}

test "in some, with an unknown noun, is read and quoted like rooms that have no record" {
  for text in [
    "There is a balcony in # @.",
    "No TV in # wooden @",
    "TVs and baths in # @, and parking is free",
    "A balcony (in # @)",
    "Breakfast is included in # beach @",
    "In # @ there is a TV and a bath",
    "In # @, parking is free",
    "Rooms have a TV, and in # @ there is a bath",
    "A TV in # @ and suites",
    "A TV in only # @",
    "A TV, except in # @",
    "In # @:\n- TV",
  ] {
    for word in ["some", "selected", "a few", "most of our", "several of the Inn's"] {
      villas = text.replace("#", word).replace("@", "villas")
      chalets = villas.replace("villas", "chalets")
      expect understood(chalets) == understood(villas).replace("villas", "chalets")
      expect quoted(chalets) == quoted(villas).replace("villas", "chalets")
    }
  }

  expect understood(each("A TV in some accommodation.", "In some accommodation there is a TV"))
    == "has tv, in \"accommodation\" (no such room in the records)"
}

test "in some makes no unknown rooms of what the phrase list knows" {
  expect understood("A TV in some large, bright suites") == "has tv, in some of {suites}"
  expect understood(
    each(
      "Free parking for some visitors",
      "Free parking in our many garages",
      "Free parking, and discounts in some shops",
    )
  ) == "no charge for parking"
  expect understood("A TV in some accommodation, and parking is free")
    .ends_with("in the records); no charge for parking")
  expect understood("A TV in some Standard and Deluxe rooms")
    == "has tv, in some of Standard Double / Deluxe King / Deluxe Twin"
  expect understood("No smoking in most heated pools") == "no smoking; has pool"
}

test "what's in some chalets isn't promised of all rooms" with scenarios {
  description = """
    There is a balcony in some chalets.
    Free parking in most cases.
    There is a balcony in some units.
    """
  records = `
    {
      "name": "Inn",
      "currency": "USD",
      "amenities": [
        {"name": "balcony", "available": false},
        {"name": "balcony", "rooms": ["Family Suite"]}
      ],
      "fees": [
        {"name": "parking", "amount": 25, "per": "night"},
        {"name": "parking", "amount": 0, "rooms": ["Family Suite"]}
      ],
      "rooms": [{"name": "Family Suite"}, {"name": "Twin"}]
    }
    `

  stdout = """
    h/description.txt:2:1: unconfirmed (money), Inn
      Sentence:  Free parking in most cases.
      Words:     Free parking in most cases
      Read as:   no charge for parking, in "cases" (no such room in the records)
      Open for:  "cases" (no such room in the records)
      Record:    none settles this

    h/description.txt:1:12: unconfirmed, Inn
      Sentence:  There is a balcony in some chalets.
      Words:     balcony in some chalets
      Read as:   has balcony, in "chalets" (no such room in the records)
      Open for:  "chalets" (no such room in the records)
      Record:    none settles this

    3 claims in 1 listing: 0 contradicted, 2 unconfirmed, 1 confirmed.

    """
  expect_check(description, records, CommandResult { exit_code: 0, stdout })
}
