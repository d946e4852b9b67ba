// Seasons, months and ranges of dates.

import server/scenarios { CommandResult, run_command }
import ../folder_helpers { records_with, reported, with_hotel }
import ../reading_helpers { expect_understood, unclear, understood, understood_and_quoted }

test "seasons" {
  for text in [
    "The pool is open in summer",
    "Pool (June-August)",
    "Pool from mid-June to late August",
    "A pool, open between June 15 and August 31",
    "In June, July and August, enjoy the pool",
  ] {
    expect understood(text) == "has pool, in Jun-Aug"
  }

  for text in ["Pool (summer only)", "A summer-only pool", "The pool is only open in the summer"] {
    expect understood(text) == "has pool, in Jun-Aug only"
  }

  expect understood("A seasonal pool") == "has pool, in some months"
  expect understood("The pool is not open all year") == "no pool, in some months"
  expect understood("The pool is open all year, except in January") == "has pool, in Feb-Dec"
  expect understood("The pool is open from autumn to winter") == "has pool, in Sep-Feb"
  expect understood("The pool opens in spring") == "has pool, in Apr-May"  // the inn's own spring
  expect understood("You may use the pool in May") == "has pool, in some rooms, in May"
  expect understood(each("A pool, heated in winter", "A pool, not heated in winter")) == "has pool"
}

test "a season covers only its own claims" {
  expect understood("A gym and a pool (summer only)") == "has gym; has pool, in Jun-Aug only"
  expect understood("We have a gym and a pool, and parking is free in June")
    == "has gym; has pool; no charge for parking, in Jun"
  expect understood("The gym and pool are closed in June") == "no gym, in Jun; no pool, in Jun"
  expect understood("In June we offer a gym and a pool; parking too")
    == "has gym, in Jun; has pool, in Jun; has parking"
}

test "contrasts between seasons" {
  expect understood("Parking is free in winter but $20 in summer")
    == "no charge for parking, in Dec-Feb; parking at 20.00 USD, in Jun-Aug"
  expect understood("Parking is free, but not in summer")
    == "no charge for parking, in Sep-May; parking not free, in Jun-Aug"
  expect understood("A pool (closed for repairs in January)")
    == "has pool, in Feb-Dec; no pool, in Jan"
  expect understood("The pool is closed in winter and open in summer")
    == "no pool, in Dec-Feb; has pool, in Jun-Aug"
  expect understood("A pool (closed on Mondays)") == "has pool; no pool, {unclear}"
}

test "seasons in real listings" {
  expect understood(
    each("Parking is $25, or free from October to April", "Parking is $25 (free October-April)")
  ) == "parking at 25.00 USD, in May-Sep; no charge for parking, in Oct-Apr"
  expect understood("Parking is free in winter and $25 during the rest of the year.")
    == "no charge for parking, in Dec-Feb; parking at 25.00 USD, in Mar-Nov"
}

test "a range has the same months however its ends are written" {
  start = each(
    "April",
    "Apr.",
    "1 April",
    "1st April",
    "April 2nd",
    "the 3rd of April",
    "April 4, 2027",
    "the beginning of April",
    "mid-April",
  )

  for end in [
    "October",
    "Oct.",
    "31st October",
    "October 22nd",
    "the 5th of October",
    "October 6, 2027",
    "the end of October",
    "the first week of October",
    "late October",
  ] {
    for range in [
      "from @ to #",
      "from @ until #",
      "from @ through to #",
      "between @ and #",
      "@ - #",
    ] {
      text = "Parking is free {range.replace("@", start).replace("#", end)}. We have a gym."
      expect_understood(text, "no charge for parking, in Apr-Oct; has gym")
    }
  }
}

test "a long dash makes a range of months, and other words between two months don't" {
  expect understood("A pool, open May—September") == "has pool, in May-Sep"
  expect understood("The pool is open in May to members and in July").contains("in May, Jul")
}

test "a range of dates takes in the months between its ends" with scenarios {
  fees = `"fees": [{"name": "parking", "amount": 0, "months": "sep-may"},`
    + `{"name": "parking", "amount": 25, "months": "jun-aug"}]`
  expect reported("Free parking from 1st May to 30th September.", fees)
    == "contradicted: no charge for parking, in May-Sep"
}

test "other words for a season are read as the usual ones" {
  for text in [
    "The pool is open in @.",
    "In @ we offer a gym and a pool.",
    "Parking is free only in late @.",
    "The pool is closed during @ and winter.",
    "The pool is open from spring to @.",
    "The pool is open in spring, summer and @.",
    "Pool (@ only)",
    "Pool (@-winter)",
  ] {
    expect_understood(text.replace("@", "fall"), understood(text.replace("@", "autumn")))
  }

  for words in ["in the warmer months", "during warm months", "in the colder months"] {
    expect_understood("The pool is open {words}.", "has pool, in some months")
  }
}

test "fall is no season as a verb" {
  for text in [
    "Fall asleep by the pool.",
    "You are sure to fall for our pool.",
    "Come in and fall in love with the pool.",
    "Leaves fall on the pool.",
  ] {
    expect_understood(text, "has pool")
  }
}

test "fall and the warmer months aren't all year" with scenarios {
  fields = `"amenities": [{"name": "pool", "months": "jun-nov"}]`
  expect reported("The pool is open in fall.", fields) == "confirmed: has pool, in Sep-Nov"
  expect reported("The pool is open in the warmer months.", fields)
    == "confirmed: has pool, in some months"
}

test "a denial with an end and no start is read and quoted as one on Mondays is" {
  end = each(
    "until June",
    "till mid-May",
    "until the end of March",
    "until 1st April",
    "until next summer",
    "from now until June",
  )

  for text in [
    "The pool is closed @.",
    "The pool is closed for repairs @.",
    "The pool does not open @.",
    "The pool and gym are unavailable @.",
    "Suites have no TV @.",
    "Parking is not free @.",
    "Parking is free, but not @.",
  ] {
    expected = understood_and_quoted(text.replace("@", "on Mondays"))
      .map(it => it.replace("on Mondays", end))
    expect (text, understood_and_quoted(text.replace("@", end))) == (text, expected)
  }
}

test "until puts only a denial with no start in doubt" {
  expect understood("The pool is closed from October until May") == "no pool, in Oct-May"
  expect understood("The pool is closed through the winter") == "no pool, in Dec-Feb"
  expect understood(each("Parking is free until June", "No parking fees until June"))
    == "no charge for parking, in Jun"
  expect understood(each("A pool (closed until June)", "We have a pool. It's closed until June."))
    == "has pool, in some months; no pool, {unclear}"
}

test "closed until June doesn't mean closed in June" with scenarios {
  fields = `"amenities": [{"name": "pool", "months": "jun-nov"}]`
  expect reported("The pool is closed until June.", fields)
    == "unconfirmed: no pool, with a condition or unclear wording"
}

test "seasons are judged by the hotel's own months, and a question claims nothing" with scenarios {
  description = """
    The pool is open in summer only.
    The sauna is open in summer only.
    A seasonal bar.
    Is there a spa?

    """
  fields = `
    "seasons": {"summer": "dec-feb"},
    "amenities": [
      {"name": "pool", "months": "dec-feb"},
      {"name": "sauna"},
      {"name": "bar", "months": "jul"},
      {"name": "spa", "available": false}
    ]
    `
  stdout = """
    h/description.txt:2:5: contradicted, Alder Inn
      Sentence:  The sauna is open in summer only.
      Words:     sauna is open in summer only
      Read as:   has sauna, in Dec-Feb only
      Record:    amenities[1] sauna: available

    h/description.txt:1:5: confirmed, Alder Inn
      Sentence:  The pool is open in summer only.
      Words:     pool is open in summer only
      Read as:   has pool, in Dec-Feb only
      Record:    amenities[0] pool: available, Dec-Feb only

    h/description.txt:3:3: confirmed, Alder Inn
      Sentence:  A seasonal bar.
      Words:     seasonal bar
      Read as:   has bar, in some months
      Record:    amenities[2] bar: available, Jul only

    3 claims in 1 listing: 1 contradicted, 0 unconfirmed, 2 confirmed.

    """
  with_hotel(description, records_with(fields, "Alder Inn"), () => {
    expect run_command("--all h") == CommandResult { exit_code: 1, stdout }
  })
}
