// Runs the program on descriptions that have HTML in them.

import server/scenarios { CommandResult, run_command, write_file }
import ./folder_helpers { expect_check, records_with, with_hotel }

fn all_confirmed(count: Int) -> CommandResult {
  claims = count.with_noun("claim", "claims")
  CommandResult {
    stdout: "{claims} in 1 listing: 0 contradicted, 0 unconfirmed, {count} confirmed.\n",
  }
}

const alder_inn = `
  {
    "name": "Alder Inn",
    "currency": "USD",
    "amenities": [{"name": "pool", "available": false}, {"name": "spa", "available": false}],
    "fees": [{"name": "parking", "amount": 25, "per": "night"}]
  }
  `

test "a link's address and title claim nothing" with scenarios {
  description =
    `There is <STRONG>no</STRONG> pool. See <a href="/spa" title="Free parking">our map</a>.`
  expect_check(description + "\n", alder_inn, all_confirmed(1))
}

test "paragraphs and breaks part sentences as they do in plain text" with scenarios {
  description = """
    <p class="facts">No pool</p><p>Free WiFi<br />No spa</p>
    <p>Enjoy free<br>
    parking.</p>

    """
  fields = `
    "amenities": [{"name": "pool", "available": false}, {"name": "spa", "available": false}],
    "fees": [{"name": "wifi", "amount": 0}, {"name": "parking", "amount": 0}]
    `
  expect_check(description, records_with(fields, "Alder Inn"), all_confirmed(4))
}

test "signs for less and more hide nothing between them" with scenarios {
  description = """
    Enjoy free parking.

    Children <5 are welcome. There is <em>no</em> pool. Groups >8 should call.

    """
  stdout = """
    h/description.txt:1:7: contradicted (money), Alder Inn
      Sentence:  Enjoy free parking.
      Words:     free parking
      Read as:   no charge for parking
      Record:    fees[0] parking: 25.00 USD per night

    2 claims in 1 listing: 1 contradicted, 0 unconfirmed, 1 confirmed.

    """
  expect_check(description, alder_inn, CommandResult { exit_code: 1, stdout })
}

test "a finding is quoted, placed and accepted as it stands in the file" with scenarios {
  with_hotel("<p>Hello</p>\n<p>Café<br>Enjoy <b>fr<i>ee</i></b> parking.</p>", alder_inn, () => {
    finding = """
      h/description.txt:2:21: contradicted (money), Alder Inn
        Sentence:  Enjoy <b>fr<i>ee</i></b> parking.
        Words:     fr<i>ee</i></b> parking
        Read as:   no charge for parking
        Record:    fees[0] parking: 25.00 USD per night

      """
    expect run_command("h").stdout.starts_with(finding)
    expect run_command("--accept 2:21 --reason Direct h")
      == CommandResult { stdout: "{finding}  Accepted:  Direct\n\n" }

    write_file("h/description.txt", "<p><u>Enjoy <b>fr<i>ee</i></b>\nparking.</u></p>")
    expect run_command("h").stdout.ends_with(" 1 accepted.\n")

    // Other markup inside the sentence is an edit to it.
    write_file("h/description.txt", "<p>Enjoy <b>free</b> parking.</p>")
    expect run_command("h").exit_code == 1
  })
}

test "a no-break space doesn't part free from parking" with scenarios {
  fields = `
    "fees": [
      {"name": "parking", "amount": 0},
      {"name": "wifi", "amount": 0},
      {"name": "breakfast", "amount": 0}
    ]
    `
  expect_check(
    "Enjoy free&nbsp;parking. Fr<b>ee</b> WiFi &amp; breakfast.\n",
    records_with(fields, "Alder Inn"),
    all_confirmed(3),
  )
}

test "an entity doesn't hide a charge, even after the hotel's name" with scenarios {
  stdout = """
    h/description.txt:1:35: contradicted (money), Alder Inn
      Sentence:  Alder&nbsp;Inn&rsquo;s guests get free&nbsp;parking.
      Words:     free&nbsp;parking
      Read as:   no charge for parking
      Record:    fees[0] parking: 25.00 USD per night

    1 claim in 1 listing: 1 contradicted, 0 unconfirmed, 0 confirmed.

    """
  expect_check("Alder&nbsp;Inn&rsquo;s guests get free&nbsp;parking.", alder_inn, CommandResult {
    exit_code: 1,
    stdout,
  })
}

test "prices and denials may be written with entities" with scenarios {
  description =
    "Parking is &euro;25 per night. We don&#39;t have a pool. Breakfast is &#x20AC;15.\n"
  fields = `
    "amenities": [{"name": "pool", "available": false}],
    "fees": [{"name": "parking", "amount": 25, "per": "night"}, {"name": "breakfast", "amount": 15}]
    `
  expect_check(description, records_with(fields, "Alder Inn", "EUR"), all_confirmed(3))
}

test "the records and the phrase list have no markup" with scenarios {
  with_hotel("A &lt;i&gt;dip.", `{"name": "Alder Inn", "amenities": [{"name": "<b>pool"}]}`, () => {
    write_file("mine", "amenity pool: <i>dip, pool")
    run = run_command("--phrases mine h")
    expect run.stdout.contains("  Words:     &lt;i&gt;dip\n  Read as:   has pool\n")
    expect run.stderr
      == "listing-check: h/records.json: note: \"<b>pool\" isn't in the phrase list\n"
  })
}
