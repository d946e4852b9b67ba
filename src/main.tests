import server/scenarios { CommandResult, run_command, write_file }

const inn_records = `
  {
    "name": "Inn",
    "currency": "USD",
    "amenities": [{"name": "gym"}, {"name": "pool", "months": "jun-aug"}],
    "fees": [{"name": "parking", "amount": 25, "per": "night"}]
  }
  `

fn with_inn(description: Str, scene: fn()) {
  files: [(Str, [u8])] = [("inn/description.txt", description), ("inn/records.json", inn_records)]
  scenarios.run(main, autostart: false, files: files, scene)
}

test "each doubtful sentence is shown beside its record" with scenarios {
  with_inn("\u{feff}A gym and a sauna.\nSwim in our\r\nheated pool\u{1b}!", () => {
    stdout = """
      inn/description.txt:3:8: contradicted, Inn
        Sentence:  Swim in our
                   heated pool\u{fffd}!
        Words:     pool
        Read as:   has pool
        Record:    amenities[1] pool: available, Jun-Aug only

      inn/description.txt:1:13: unconfirmed, Inn
        Sentence:  A gym and a sauna.
        Words:     sauna
        Read as:   has sauna
        Record:    none settles this

      3 claims in 1 listing: 1 contradicted, 1 unconfirmed, 1 confirmed.

      """
    expect run_command("inn/") == CommandResult { exit_code: 1, stdout }
    expect run_command("inn --all").stdout.contains("inn/description.txt:1:3: confirmed, Inn\n")
  })
}

test "an unconfirmed claim doesn't fail the check" with scenarios {
  with_inn(each("", "A sauna"), () => { expect run_command("inn").exit_code == 0 })
}

test "a listing that can't be read is reported, and the rest are checked" with scenarios {
  with_inn("A gym", () => {
    write_file("bad/description.txt", "A gym")
    write_file("bad/records.json", `{"name": " "}`)
    expect run_command("gone bad inn") == CommandResult {
      exit_code: 2,
      stdout: "1 claim in 1 listing: 0 contradicted, 0 unconfirmed, 1 confirmed.\n",
      stderr: "listing-check: gone/description.txt: no such file or folder\n"
        + "listing-check: bad/records.json: name: can't be blank\n",
    }

    expect run_command("").exit_code == 2
  })
}

test "the phrase list can be printed, edited and used" with scenarios {
  with_inn("Take a dip", () => {
    expect run_command("inn").exit_code == 0
    write_file("mine", run_command("--print-phrases").stdout + "amenity pool: dip\n")
    expect run_command("inn --phrases mine").exit_code == 1

    write_file("mine", "amenity pool: pool\namenity gym: gym")
    expect run_command("inn --phrases mine").stderr
      == "listing-check: inn/records.json: note: \"parking\" isn't in the phrase list\n"

    write_file("mine", "pool: dip")
    expect run_command("inn --phrases mine") == CommandResult {
      exit_code: 2,
      stderr: "listing-check: mine: line 1: \"pool\" isn't a meaning\n",
    }
  })
}

test "JSON has the exact words, with money first across hotels" with scenarios {
  with_inn("A pool", () => {
    write_file("lodge/description.txt", "A gym.\nOh, FREE\tparking!")
    write_file("lodge/records.json", inn_records)
    [first, second] = run_command("--json inn lodge").stdout.lines() else panic("two findings")
    expect first
      == `{"verdict":"contradicted","is_about_money":true,"hotel":"Inn",`
        + `"file":"lodge/description.txt",`
        + `"sentence":{"text":"Oh, FREE\tparking!","line":2,"column":1},`
        + `"words":{"text":"FREE\tparking","line":2,"column":5},"read_as":"no charge for parking",`
        + `"rooms":[],"records":[{"path":"fees[0]","says":"parking: 25.00 USD per night"}]}`
    expect second.contains(`"file":"inn/description.txt"`)
  })
}
