// What is nearby, and what is on site.

import server/scenarios { CommandResult }
import ../folder_helpers { expect_check, reported }
import ../reading_helpers { expect_understood, promises_in, quoted, understood }

test "nearby" {
  expect understood(
    each("Parking nearby", "Off-site parking", "Parking, which is nearby", "Parking is not far")
  ) == "has parking, nearby"
  expect understood("Parking, and the station is nearby") == "has parking"
  expect understood("The pool is a short walk from the beach") == "has pool; has beach, nearby"
  expect understood("Close to shops, the beach and a spa") == "has beach, nearby; has spa, nearby"
  expect understood("Nearby: beach, spa") == "has beach, nearby; has spa, nearby"
  expect understood("A gym and a spa are nearby") == "has gym, nearby; has spa, nearby"
  expect understood("No parking on site, but there is parking nearby")
    == "no parking; has parking, nearby"
}

test "a number and any unit mean nearby before from or after within, and nowhere else" {
  number = each("300 ", "300", "1.5 ", "1,200-", "two ")
  for unit in [
    "m", "km", "mi", "ft", "ft.", "metre", "metres", "meter", "meters", "kilometre", "kilometres",
    "kilometer", "kilometers", "mile", "miles", "yard", "yards", "foot", "feet", "block", "blocks",
  ] {
    for (text, expected) in [
      ("The beach is @ from the hotel.", "nearby"),
      ("We are just @ from the beach.", "nearby"),
      ("The beach is within @", "nearby"),
      ("Parking (within about @)", "nearby"),
      ("Our pool is @ from the beach and the spa.", "on_site nearby nearby"),
      ("We have a @ pool.", "on_site"),
      ("The pool is @ long, from end to end.", "on_site"),
    ] {
      description = text.replace("@", number + unit)
      locations = promises_in(description).map(promise => promise.location.name)
      expect "{description} {locations.join(" ")}" == "{description} {expected}"
    }
  }
}

test "a distance belongs to the place that it leads to" {
  expect understood(each("The pool is within 50 m of the beach", "A pool, 500 ft. from the beach"))
    == "has pool; has beach, nearby"
  expect understood(each("The beach is within 2 to 3 km of the hotel", "Beach (300m from the Inn)"))
    == "has beach, nearby"
  expect understood("Within the hotel, a 25 m pool") == "has pool"
  expect understood("Parking is within 200 m, from $10") == "parking from 10.00 USD, nearby"
  expect understood("Yard rooms have a TV")
    == "has tv, in \"yard rooms\" (no such room in the records)"
  expect quoted("Only 300 m from the beach") == "300 m from the beach"
}

test "giving a length again in brackets changes no reading" {
  again = each("984 ft", "about 0.2 miles", "984 ft.", "roughly 330 yards", "5 minutes")
  for text in [
    "The beach is 300 m@ from the hotel.",
    "We are 300 m@ from the beach and a spa.",
    "The pool is within 300 m@ of the beach.",
    "Parking is within 300 m@.",
    "We have a 300 m@ pool.",
  ] {
    expect_understood(text.replace("@", " ({again})"), understood(text.replace("@", "")))
  }
}

test "a distance means nearby, and a length doesn't" with scenarios {
  description = """
    The beach is 300 m from the hotel.
    The hotel is 1 mile from the golf course.
    The tennis court is within 500 yards.
    We have a 25 m pool.
    """
  records = `
    {
      "name": "Inn",
      "amenities": [
        {"name": "beach", "location": "nearby"},
        {"name": "golf course", "location": "nearby"},
        {"name": "tennis court", "location": "nearby"},
        {"name": "pool", "location": "nearby"}
      ]
    }
    `

  stdout = """
    h/description.txt:4:16: contradicted, Inn
      Sentence:  We have a 25 m pool.
      Words:     pool
      Read as:   has pool
      Record:    amenities[3] pool: available nearby

    4 claims in 1 listing: 1 contradicted, 0 unconfirmed, 3 confirmed.

    """
  expect_check(description, records, CommandResult { exit_code: 1, stdout })
}

test "minutes to a place are read as minutes from it" {
  words =
    each("minutes to", "minute to", "mins to", "min to", "minute from", "mins from", "min from")
  for text in [
    "5 @ the beach.",
    "A gym, and only ten @ the beach and a spa.",
    "Our pool is 2-3 @ the beach.",
    "Beach (5 @ the hotel)",
  ] {
    expect_understood(text.replace("@", words), understood(text.replace("@", "minutes from")))
  }
}

test "minutes to a place put it nearby" with scenarios {
  fields = `"amenities": [{"name": "beach", "location": "nearby"}]`
  expect reported("5 minutes to the beach.", fields) == "confirmed: has beach, nearby"
}
