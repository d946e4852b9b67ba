// Runs the program on hotels that have acceptances.

import server/scenarios { CommandResult, read_file, run_command, write_file }
import ./main

const mar_description = """
  Relax by the pool. We have a sauna.
  Breakfast is $15 for adults and $8 for children.

  """

const mar_records = `
  {
    "name": "Hotel Mar",
    "currency": "USD",
    "amenities": [{"name": "pool", "months": "may-oct"}],
    "fees": [{"name": "breakfast", "amount": 15}]
  }
  `

fn with_hotel(description: Str, scene: fn()) {
  files: [(Str, [u8])] = [("h/description.txt", description), ("h/records.json", mar_records)]
  scenarios.run(main.main, autostart: false, files: files, scene)
}

const pool_accepted = `
  {
    "acceptances": [
      {
        "finding": {
          "sentence": "Relax by the pool.",
          "words": "pool",
          "read_as": "has pool"
        },
        "reason": "In season",
        "grounds": {
          "verdict": "contradicted",
          "rooms": [],
          "records": [
            "pool: available, May-Oct only"
          ]
        }
      }
    ]
  }
  `

const pool_finding = """
  h/description.txt:1:14: contradicted, Hotel Mar
    Sentence:  Relax by the pool.
    Words:     pool
    Read as:   has pool
    Record:    amenities[0] pool: available, May-Oct only

  """

const one_contradicted = "1 claim in 1 listing: 1 contradicted, 0 unconfirmed, 0 confirmed.\n"

test "an accepted finding is only counted, unless all are asked for" with scenarios {
  with_hotel("Relax by the pool.", () => {
    write_file("h/accepted.json", pool_accepted)
    totals = "1 claim in 1 listing: 0 contradicted, 0 unconfirmed, 0 confirmed, 1 accepted.\n"
    expect run_command("h") == CommandResult { stdout: totals }
    expect run_command("h --all")
      == CommandResult { stdout: "{pool_finding}  Accepted:  In season\n\n{totals}" }
    expect run_command("h --json") == CommandResult {}
    expect run_command("h --json --all").stdout.ends_with(`only"}],"accepted":"In season"}` + "\n")
  })
}

test "an acceptance lapses until everything changes back" with scenarios {
  with_hotel("Relax by the pool.", () => {
    write_file("h/accepted.json", pool_accepted)
    write_file("h/records.json", mar_records.replace("oct", "sep"))
    stdout = "{pool_finding.replace("Oct", "Sep")}  Lapsed:    In season\n\n{one_contradicted}"
    expect run_command("h") == CommandResult { exit_code: 1, stdout }
    expect run_command("h --json").stdout.ends_with(`only"}],"lapsed":"In season"}` + "\n")

    write_file("h/records.json", mar_records.replace("may-oct", "jan-dec"))
    confirmed = run_command("h --all").stdout
    expect confirmed.ends_with(
      "only\n\n1 claim in 1 listing: 0 contradicted, 0 unconfirmed, 1 confirmed.\n"
    )

    write_file("h/records.json", mar_records)
    expect run_command("h").stdout.ends_with(" 1 accepted.\n")
    expect read_file("h/accepted.json") == pool_accepted
  })
}

test "an acceptance is for its own folder" with scenarios {
  with_hotel("Relax by the pool.", () => {
    write_file("other/description.txt", "Relax by the pool.")
    write_file("other/records.json", mar_records)
    write_file("other/accepted.json", pool_accepted)
    totals = "2 claims in 2 listings: 1 contradicted, 0 unconfirmed, 0 confirmed, 1 accepted.\n"
    expect run_command("other h")
      == CommandResult { exit_code: 1, stdout: "{pool_finding}\n{totals}" }
  })
}

fn unusable_files() -> List<Text> {
  entry = pool_accepted.cut('[').1?.cut_last(']').0 else panic("it has a list")
  [
    "not json",
    "",
    "\{}",
    pool_accepted.first_bytes(100),
    pool_accepted.replace("In season", " "),
    pool_accepted.replace(`"rooms"`, `"note": "mine", "rooms"`),
    pool_accepted.replace(entry, "{entry},{entry.replace("by the", "by  the")}"),
  ]
}

test "a listing is checked with nothing accepted if its file can't be used" with scenarios {
  with_hotel("Relax by the pool.", () => {
    contents = each(unusable_files())
    write_file(each("h/accepted.json", "h/accepted.json/inside"), contents)
    run = run_command("h")
    expect (run.exit_code, run.stdout) == (2, "{pool_finding}\n{one_contradicted}")
    expect run.stderr.starts_with("listing-check: h/accepted.json: ")
  })
}
