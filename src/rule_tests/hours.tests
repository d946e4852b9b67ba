// Opening hours, which deny nothing.

import server/scenarios { CommandResult }
import ../folder_helpers { expect_check }
import ../reading_helpers { promises_in, understood }

test "closing at a time of day claims what being open until then does" {
  closing = each(
    "closes at @",
    "closes daily at @",
    "is closed from @ to 6 am",
    "is closed between @ and 06:00",
    "is closed after @",
    "is closed (@ - 6 am)",
    "never closes before @",
    "opens at 7 am and closes at @",
  )

  for time in [
    "10 pm", "10pm", "10 PM", "10:30 p.m.", "10.30pm", "ten pm", "22:00", "noon", "midnight",
  ] {
    for text in [
      "The gym #.",
      "A free sauna, which #.",
      "No pool, but the bar #.",
      "The gym # and WiFi is free.",
    ] {
      closed = promises_in(text.replace("#", closing.replace("@", time)))
      expect closed == promises_in(text.replace("#", "is open until {time}"))
    }
  }
}

test "closed is a denial, unless it has a time of day of its own" {
  expect understood(
    each(
      "After 10 pm, the gym is closed",
      "The gym is closed between 2 and 4 pm",
      "The gym is closed for cleaning, from 14:00 to 16:00",
    )
  ) == "has gym"
  expect understood(
    each("The gym is closed", "The 7 am gym is closed", "The gym is closed for 10 days")
  ) == "no gym"
  expect understood(
    each("The gym is closed and the bar opens at noon", "The gym is closed - the bar opens at noon")
  ) == "no gym; has bar"
  expect understood("The gym is closed in winter, and closes at 10 pm in summer")
    == "no gym, in Dec-Feb; has gym, in Jun-Aug"
  expect understood("From 7 am, enjoy the gym (closed in winter)")
    == "has gym, in Mar-Nov; no gym, in Dec-Feb"
  expect understood("Free breakfast is served from 7 am to 10 am") == "no charge for breakfast"
  expect understood("The Midnight Suite has a TV")
    == "has tv, in \"midnight suite\" (no such room in the records)"
}

test "a closing time doesn't deny what closes" with scenarios {
  description = """
    The gym closes at 10 pm.
    The bar closes at midnight.
    The sauna is closed from 22:00 to 06:00.
    Free breakfast is served from 7 am to 10 am.
    """
  records = `
    {
      "name": "Inn",
      "currency": "USD",
      "amenities": [{"name": "gym"}, {"name": "bar"}, {"name": "sauna"}],
      "fees": [{"name": "breakfast", "amount": 15}]
    }
    `

  stdout = """
    h/description.txt:4:1: contradicted (money), Inn
      Sentence:  Free breakfast is served from 7 am to 10 am.
      Words:     Free breakfast
      Read as:   no charge for breakfast
      Record:    fees[0] breakfast: 15.00 USD

    4 claims in 1 listing: 1 contradicted, 0 unconfirmed, 3 confirmed.

    """
  expect_check(description, records, CommandResult { exit_code: 1, stdout })
}
