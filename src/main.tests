import server/scenarios { CommandResult, run_command, write_file }
import ./folder_helpers { paid_parking, records_with, with_hotel, write_hotel }

const inn_records = `
  {
    "name": "Inn",
    "currency": "USD",
    "amenities": [{"name": "gym"}, {"name": "pool", "months": "jun-aug"}],
    "fees": [{"name": "parking", "amount": 25, "per": "night"}]
  }
  `

test "each doubtful sentence is shown beside its record" with scenarios {
  with_hotel("\u{feff}A gym and a sauna.\nSwim in our\r\nheated pool\u{1b}!", inn_records, () => {
    stdout = """
      h/description.txt:3:8: contradicted, Inn
        Sentence:  Swim in our
                   heated pool\u{fffd}!
        Words:     pool
        Read as:   has pool
        Record:    amenities[1] pool: available, Jun-Aug only

      h/description.txt:1:13: unconfirmed, Inn
        Sentence:  A gym and a sauna.
        Words:     sauna
        Read as:   has sauna
        Record:    none settles this

      3 claims in 1 listing: 1 contradicted, 1 unconfirmed, 1 confirmed.

      """
    expect run_command("h/") == CommandResult { exit_code: 1, stdout }
    expect run_command("h --all").stdout.contains("h/description.txt:1:3: confirmed, Inn\n")
  })
}

test "an unconfirmed claim doesn't fail the check" with scenarios {
  with_hotel(each("", "A sauna"), inn_records, () => { expect run_command("h").exit_code == 0 })
}

test "a listing that can't be read is reported, and the rest are checked" with scenarios {
  with_hotel("A gym", inn_records, () => {
    write_hotel("bad", "A gym", `{"name": " "}`)
    expect run_command("gone bad h") == CommandResult {
      exit_code: 2,
      stdout: "1 claim in 1 listing: 0 contradicted, 0 unconfirmed, 1 confirmed.\n",
      stderr: "listing-check: gone/description.txt: no such file or folder\n"
        + "listing-check: bad/records.json: name: can't be blank\n",
    }

    expect run_command("").exit_code == 2
  })
}

test "the phrase list can be printed, edited and used" with scenarios {
  with_hotel("Take a dip", inn_records, () => {
    expect run_command("h").exit_code == 0
    write_file("mine", run_command("--print-phrases").stdout + "amenity pool: dip\n")
    expect run_command("h --phrases mine").exit_code == 1

    write_file("mine", "amenity pool: pool\namenity gym: gym")
    expect run_command("h --phrases mine").stderr
      == "listing-check: h/records.json: note: \"parking\" isn't in the phrase list\n"

    write_file("mine", "pool: dip")
    expect run_command("h --phrases mine") == CommandResult {
      exit_code: 2,
      stderr: "listing-check: mine: line 1: \"pool\" isn't a meaning\n",
    }
  })
}

test "JSON has the exact words, with money first across hotels" with scenarios {
  with_hotel("A pool", inn_records, () => {
    write_hotel("lodge", "A gym.\nOh, FREE\tparking!", inn_records)
    [first, second] = run_command("--json h lodge").stdout.lines() else panic("two findings")
    expect first
      == `{"verdict":"contradicted","is_about_money":true,"hotel":"Inn",`
        + `"file":"lodge/description.txt",`
        + `"sentence":{"text":"Oh, FREE\tparking!","line":2,"column":1},`
        + `"words":{"text":"FREE\tparking","line":2,"column":5},"read_as":"no charge for parking",`
        + `"rooms":[],"records":[{"path":"fees[0]","says":"parking: 25.00 USD per night"}]}`
    expect second.contains(`"file":"h/description.txt"`)
  })
}

// Sentences about the inn, in the order that their findings are shown. The last two tie.
table Sample       | text: Str         | verdict: Str   | is_money: Bool | rank: Int {
  false_price      | "Free parking."   | "contradicted" | true           | 0
  unrecorded_price | "Free WiFi."      | "unconfirmed"  | true           | 1
  false_offer      | "A pool."         | "contradicted" | false          | 2
  unrecorded_offer | "A sauna."        | "unconfirmed"  | false          | 3
  true_price       | "Parking is $25." | "confirmed"    | true           | 4
  true_offer       | "A gym."          | "confirmed"    | false          | 4
}

test "every problem of every listing is printed once, with money first" (
  first: List<Sample>,
  second: List<Sample>,
  shows_all: Bool,
) with scenarios {
  with_hotel(first.map(sample => sample.text).join("\n"), inn_records, () => {
    write_hotel("lodge", second.map(sample => sample.text).join("\n"), inn_records)

    var expected = List<(Text, Sample)>()
    for rank in 0..=(if shows_all { 4 } else { 3 }) {
      for (folder, samples) in [("h", first[..]), ("lodge", second[..])] {
        for at, sample in samples {
          if sample.rank == rank { expected.push(("{folder}/description.txt:{at + 1}", sample)) }
        }
      }
    }

    flags = if shows_all { " --all" } else { "" }
    run = run_command("h lodge{flags}")
    headings = run.stdout.lines().filter(line => line.contains("description.txt"))
    expect headings.size == expected.size
    for at, (position, sample) in expected {
      expect headings[at].starts_with("{position}:")
      expect headings[at].ends_with(
        ": {sample.verdict}{if sample.is_money { " (money)" } else { "" }}, Inn"
      )
    }

    is_contradicted = expected.any(((_, sample)) => sample.verdict == "contradicted")
    expect run.exit_code == if is_contradicted { 1 } else { 0 }

    json_run = run_command("h lodge --json{flags}")
    lines = json_run.stdout.lines()
    expect json_run.exit_code == run.exit_code and lines.size == expected.size
    for at, (position, sample) in expected {
      (file, line) = position.cut(':')
      expect lines[at].starts_with("\{\"verdict\":\"{sample.verdict}\"")
      expect lines[at].contains(
        "\"file\":\"{file}\",\"sentence\":\{\"text\":\"{sample.text}\",\"line\":{line else ""},"
      )
    }
  })
}

test "a phrase list of one's own replaces the built-in one" with scenarios {
  fields = `"amenities": [{"name": "pool"}], "fees": [{"name": "parking", "amount": 25}]`
  with_hotel("Gratis parking.\nNo lido.\nA sauna.\n", records_with(fields, "Alder Inn"), () => {
    write_file("p.txt", "amenity pool: lido\nservice parking: parking\nfree: gratis\nnot: no\n")
    stdout = """
      h/description.txt:1:1: contradicted (money), Alder Inn
        Sentence:  Gratis parking.
        Words:     Gratis parking
        Read as:   no charge for parking
        Record:    fees[0] parking: 25.00 USD

      h/description.txt:2:1: contradicted, Alder Inn
        Sentence:  No lido.
        Words:     No lido
        Read as:   no pool
        Record:    amenities[0] pool: available

      2 claims in 1 listing: 2 contradicted, 0 unconfirmed, 0 confirmed.

      """
    expect run_command("--phrases p.txt h") == CommandResult { exit_code: 1, stdout }
  })
}

test "a phrase list that gives a phrase two meanings is refused" with scenarios {
  with_hotel("A lido.\n", `{"name": "Alder Inn", "currency": "USD"}`, () => {
    write_file("p.txt", "amenity pool: lido\namenity beach: lido\n")
    stderr = "listing-check: p.txt: line 2: \"lido\" has another meaning on line 1\n"
    expect run_command("--phrases p.txt h") == CommandResult { exit_code: 2, stderr }
  })
}

test "a misspelled field is refused, and its exit code outranks a contradiction" with scenarios {
  with_hotel("Free parking.\n", records_with(paid_parking, "Alder Inn"), () => {
    misspelled = `"amenities": [{"name": "pool", "monhts": "jun-aug"}]`
    write_hotel("bad", "A pool.\n", records_with(misspelled, "Alder Inn"))
    stdout = """
      h/description.txt:1:1: contradicted (money), Alder Inn
        Sentence:  Free parking.
        Words:     Free parking
        Read as:   no charge for parking
        Record:    fees[0] parking: 25.00 USD per night

      1 claim in 1 listing: 1 contradicted, 0 unconfirmed, 0 confirmed.

      """
    run = run_command("bad h")
    expect (run.exit_code, run.stdout) == (2, stdout)
    expect run.stderr.starts_with("listing-check: bad/records.json: ")
  })
}
