// Runs the program on hotels that have acceptances.

import server/scenarios {
  CommandResult, check_all_or_nothing, check_concurrent, main_host, read_file, run_command,
  write_file,
}
import ./folder_helpers { records_with, with_hotel, write_hotel }

const mar_description = """
  Relax by the pool. We have a sauna.
  Breakfast is $15 for adults and $8 for children.

  """

const mar_records = `
  {
    "name": "Hotel Mar",
    "currency": "USD",
    "amenities": [{"name": "pool", "months": "may-oct"}],
    "fees": [{"name": "breakfast", "amount": 15}]
  }
  `

const pool_accepted = `
  {
    "acceptances": [
      {
        "finding": {
          "sentence": "Relax by the pool.",
          "words": "pool",
          "read_as": "has pool"
        },
        "reason": "In season",
        "grounds": {
          "verdict": "contradicted",
          "rooms": [],
          "records": [
            "pool: available, May-Oct only"
          ]
        }
      }
    ]
  }
  `

const pool_finding = """
  h/description.txt:1:14: contradicted, Hotel Mar
    Sentence:  Relax by the pool.
    Words:     pool
    Read as:   has pool
    Record:    amenities[0] pool: available, May-Oct only

  """

const one_contradicted = "1 claim in 1 listing: 1 contradicted, 0 unconfirmed, 0 confirmed.\n"

test "an accepted finding is only counted, unless all are asked for" with scenarios {
  with_hotel("Relax by the pool.", mar_records, () => {
    write_file("h/accepted.json", pool_accepted)
    totals = "1 claim in 1 listing: 0 contradicted, 0 unconfirmed, 0 confirmed, 1 accepted.\n"
    expect run_command("h") == CommandResult { stdout: totals }
    expect run_command("h --all")
      == CommandResult { stdout: "{pool_finding}  Accepted:  In season\n\n{totals}" }
    expect run_command("h --json") == CommandResult {}
    expect run_command("h --json --all").stdout.ends_with(`only"}],"accepted":"In season"}` + "\n")
  })
}

test "an acceptance lapses until everything changes back" with scenarios {
  with_hotel("Relax by the pool.", mar_records, () => {
    write_file("h/accepted.json", pool_accepted)
    write_file("h/records.json", mar_records.replace("oct", "sep"))
    stdout = "{pool_finding.replace("Oct", "Sep")}  Lapsed:    In season\n\n{one_contradicted}"
    expect run_command("h") == CommandResult { exit_code: 1, stdout }
    expect run_command("h --json").stdout.ends_with(`only"}],"lapsed":"In season"}` + "\n")

    write_file("h/records.json", mar_records.replace("may-oct", "jan-dec"))
    confirmed = run_command("h --all").stdout
    expect confirmed.ends_with(
      "only\n\n1 claim in 1 listing: 0 contradicted, 0 unconfirmed, 1 confirmed.\n"
    )

    write_file("h/records.json", mar_records)
    expect run_command("h").stdout.ends_with(" 1 accepted.\n")
    expect read_file("h/accepted.json") == pool_accepted
  })
}

test "a saved file hides one finding, and its other has lapsed with the fee" with scenarios {
  saved = `
    {
      "acceptances": [
        {
          "finding": {
            "sentence": "Enjoy free parking.",
            "words": "free parking",
            "read_as": "no charge for parking"
          },
          "reason": "Being fixed",
          "grounds": {
            "verdict": "contradicted",
            "rooms": [],
            "records": [
              "parking: 25.00 USD"
            ],
            "charges": {
              "currency": "USD",
              "fees": [
                "parking: 25.00 USD"
              ]
            }
          }
        },
        {
          "finding": {
            "sentence": "A sauna.",
            "words": "sauna",
            "read_as": "has sauna"
          },
          "reason": "Seen on a visit",
          "grounds": {
            "verdict": "unconfirmed",
            "rooms": [],
            "records": [],
            "charges": null
          }
        }
      ]
    }
    `
  stdout = """
    h/description.txt:2:7: contradicted (money), Alder Inn
      Sentence:  Enjoy free parking.
      Words:     free parking
      Read as:   no charge for parking
      Record:    fees[0] parking: 30.00 USD
      Lapsed:    Being fixed

    h/description.txt:1:3: unconfirmed, Alder Inn
      Sentence:  A sauna.
      Words:     sauna
      Read as:   has sauna
      Record:    none settles this
      Accepted:  Seen on a visit

    2 claims in 1 listing: 1 contradicted, 0 unconfirmed, 0 confirmed, 1 accepted.

    """
  records = records_with(`"fees": [{"name": "parking", "amount": 30}]`, "Alder Inn")
  with_hotel("A sauna.\nEnjoy free parking.\n", records, () => {
    write_file("h/accepted.json", saved)
    expect run_command("--all h") == CommandResult { exit_code: 1, stdout }
  })
}

test "an acceptance is for its own folder" with scenarios {
  with_hotel("Relax by the pool.", mar_records, () => {
    write_hotel("other", "Relax by the pool.", mar_records)
    write_file("other/accepted.json", pool_accepted)
    totals = "2 claims in 2 listings: 1 contradicted, 0 unconfirmed, 0 confirmed, 1 accepted.\n"
    expect run_command("other h")
      == CommandResult { exit_code: 1, stdout: "{pool_finding}\n{totals}" }
  })
}

fn unusable_files() -> List<Text> {
  entry = pool_accepted.cut('[').1?.cut_last(']').0 else panic("it has a list")
  [
    "not json",
    "",
    "\{}",
    pool_accepted.first_bytes(100),
    pool_accepted.replace("In season", " "),
    pool_accepted.replace(`"rooms"`, `"note": "mine", "rooms"`),
    pool_accepted.replace(entry, "{entry},{entry.replace("by the", "by  the")}"),
  ]
}

test "a listing is checked with nothing accepted if its file can't be used" with scenarios {
  with_hotel("Relax by the pool.", mar_records, () => {
    contents = each(unusable_files())
    write_file(each("h/accepted.json", "h/accepted.json/inside"), contents)
    run = run_command("h")
    expect (run.exit_code, run.stdout) == (2, "{pool_finding}\n{one_contradicted}")
    expect run.stderr.starts_with("listing-check: h/accepted.json: ")
  })
}

test "accepting prints the finding, and saves it for a person to read" with scenarios {
  with_hotel(mar_description, mar_records, () => {
    expect run_command("--accept 1:14 --reason First h").exit_code == 0
    expect run_command("--accept 1:14 --reason 'In season' h")
      == CommandResult { stdout: "{pool_finding}  Accepted:  In season\n\n" }
    expect read_file("h/accepted.json") == pool_accepted + "\n"
  })
}

const adults = "breakfast at 15.00 USD, with a condition or unclear wording"

test "findings that share a position are picked by their reading" with scenarios {
  with_hotel(mar_description, mar_records, () => {
    stderr = """
      listing-check: h/description.txt:2:1: pick one of these with --read-as:
      listing-check:   {adults}
      listing-check:   {adults.replace("15", "8")}

      """
    expect run_command("--accept 2:1 --reason Menu h") == CommandResult { exit_code: 2, stderr }
    expect read_file("h/accepted.json") is none

    stdout = `{"verdict":"unconfirmed","is_about_money":true,"hotel":"Hotel Mar",`
      + `"file":"h/description.txt","sentence":{"text":`
      + `"Breakfast is $15 for adults and $8 for children.","line":2,"column":1},`
      + `"words":{"text":"Breakfast is $15","line":2,"column":1},`
      + `"read_as":"breakfast at 15.00 USD, with a condition or unclear wording",`
      + `"rooms":[],"records":[],"accepted":"Checked the menu"}`
      + "\n"
    expect run_command("--json --accept 2:1 --read-as '{adults}' --reason 'Checked the menu' h")
      == CommandResult { stdout }
    expect run_command("h").stdout.ends_with(" 2 unconfirmed, 0 confirmed, 1 accepted.\n")
  })
}

// The position at the head of each finding that a command prints.
fn positions(arguments: Str) -> Text {
  headings = run_command(arguments).stdout.lines().filter(line => line.contains("description.txt"))
  headings.map(line => line.cut_text(": ").0.replace("/description.txt", "")).join(" ")
}

test "a repeat is accepted and reopened too, unless it's read another way" with scenarios {
  with_hotel("A pool.\n\nA\npool.\n\nNearby:\nA pool.\n\nA pool!", mar_records, () => {
    expect positions("--accept 4:1 --reason Yes h") == "h:1:3 h:4:1"
    expect positions("h") == "h:9:3 h:7:3"
    expect positions("--reopen 1:3 h") == "h:1:3 h:4:1"
    expect positions("h") == "h:1:3 h:4:1 h:9:3 h:7:3"
  })
}

test "findings with the same position and reading are accepted together" with scenarios {
  with_hotel("No pool or swimming pool.", mar_records, () => {
    expect positions("--accept 1:1 --reason Yes h") == "h:1:1 h:1:1"
  })
}

test "accepting uses the phrase list that it's given" with scenarios {
  with_hotel("A dip.", mar_records, () => {
    write_file("mine", run_command("--print-phrases").stdout + "amenity pool: dip\n")
    expect positions("--phrases mine --accept 1:3 --reason Yes h") == "h:1:3"
    expect run_command("--phrases mine h").exit_code == 0
  })
}

fn expect_refusal(arguments: Str) {
  before = read_file("h/accepted.json")
  run = run_command(arguments)
  expect (arguments, run.exit_code, run.stdout) == (arguments, 2, "")
  expect not run.stderr.is_empty() and read_file("h/accepted.json") == before
}

test "a refused command prints nothing and changes nothing" with scenarios {
  with_hotel(mar_description + "Breakfast is $15.", mar_records, () => {
    if each(true, false) { write_file("h/accepted.json", pool_accepted) }
    for arguments in [
      "--accept 1:14 h",
      "--accept 1:14 --reason '' h",
      "--accept 1:14 --reason ' \t\u{a0}' h",
      "--accept 1:1 --reason Yes h",
      "--accept 3:1 --reason Yes h",
      "--accept 14 --reason Yes h",
      "--accept 1:14:1 --reason Yes h",
      "--accept 1:99999999999999999999 --reason Yes h",
      "--accept 2:1 --reason Yes h",
      "--accept 2:1 --read-as breakfast --reason Yes h",
      "--accept 1:14 --read-as 'has sauna' --reason Yes h",
      "--accept 1:14 --reason Yes h h",
      "--accept 1:14 --reason Yes",
      "--accept 1:14 --reason Yes gone",
      "--accept 1:14 --accept 1:30 --reason Yes h",
      "--accept 1:14 --reason Yes --all h",
      "--accept 1:14 --reason Yes --print-phrases",
      "--accept 1:30 --reason Yes --reopen 1:14 h",
      "--accept unconfirmed h",
      "--accept unconfirmed --reason ' ' h",
      "--accept unconfirmed --read-as 'has sauna' --reason Yes h",
      "--accept unconfirmed --reason Yes --all h",
      "--accept contradicted --reason Yes h",
      "--reopen unconfirmed h",
      "--reopen 1:30 --reopen 1:14 h",
      "--reopen 1:30 h",
      "--reopen 1:14 --read-as 'has sauna' h",
      "--reopen 1:14 --reason Yes h",
      "--reopen 1:14 --all h",
      "--reopen 1:14 h h",
      "--reopen 1:14 --print-phrases",
      "--reason Yes h",
      "--reason Yes --print-phrases",
      "--read-as 'has pool' h",
    ] {
      expect_refusal(arguments)
    }
  })
}

test "a file that can't be used is left alone" with scenarios {
  with_hotel(mar_description, mar_records, () => {
    write_file("h/accepted.json", each(unusable_files()))
    expect_refusal("--accept 1:14 --reason Yes h")
    expect_refusal("--reopen 1:14 h")
    expect_refusal("--accept unconfirmed --reason Yes h")
  })
}

test "reopening chooses among the accepted findings" with scenarios {
  with_hotel(mar_description, mar_records, () => {
    children = adults.replace("15", "8")
    for reading in [adults, children] {
      expect positions("--accept 2:1 --read-as '{reading}' --reason Menu h") == "h:2:1"
    }

    expect_refusal("--reopen 2:1 h")
    expect run_command("--reopen 2:1 --read-as '{children}' --json h").stdout
      .ends_with("\"{children}\",\"rooms\":[],\"records\":[]}\n")
    expect run_command("--reopen 2:1 h").stdout
      .ends_with("{adults}\n  Record:    none settles this\n\n")
    expect_refusal("--reopen 2:1 h")
  })
}

test "a lapsed finding can be accepted afresh" with scenarios {
  with_hotel("Relax by the pool.", mar_records, () => {
    write_file("h/accepted.json", pool_accepted)
    write_file("h/records.json", mar_records.replace("oct", "sep"))
    expect run_command("--accept 1:14 --reason Shorter h").stdout
      .ends_with("Accepted:  Shorter\n\n")
    write_file("h/records.json", mar_records)
    expect run_command("h").stdout == "{pool_finding}  Lapsed:    Shorter\n\n{one_contradicted}"
  })
}

test "reopening clears a lapsed acceptance for good" with scenarios {
  inn_records =
    records_with(`"fees": [{"name": "parking", "amount": 25, "per": "night"}]`, "Alder Inn")
  with_hotel("Enjoy free parking.\n", inn_records, () => {
    expect positions("--accept 1:7 --reason 'Free for direct bookings' h") == "h:1:7"
    write_file("h/records.json", inn_records.replace("25", "30"))

    finding = """
      h/description.txt:1:7: contradicted (money), Alder Inn
        Sentence:  Enjoy free parking.
        Words:     free parking
        Read as:   no charge for parking
        Record:    fees[0] parking: 30.00 USD per night


      """
    expect run_command("--reopen 1:7 h") == CommandResult { stdout: finding }
    expect run_command("h") == CommandResult { exit_code: 1, stdout: finding + one_contradicted }
    expect run_command("--reopen 1:7 h") == CommandResult {
      exit_code: 2,
      stderr: "listing-check: h/description.txt:1:7: no accepted or lapsed finding is there\n",
    }

    write_file("h/records.json", inn_records)
    expect run_command("h").stdout == finding.replace("30", "25") + one_contradicted
  })
}

test "reopening chooses among the accepted and lapsed findings together" with scenarios {
  with_hotel(mar_description, mar_records, () => {
    expect positions("--accept 2:1 --read-as '{adults}' --reason Old h") == "h:2:1"
    write_file("h/records.json", mar_records.replace("15", "18"))
    children = adults.replace("15", "8")
    expect positions("--accept 2:1 --read-as '{children}' --reason New h") == "h:2:1"

    expect_refusal("--reopen 2:1 h")
    expect run_command("--reopen 2:1 --read-as '{adults}' --json h").stdout
      .ends_with("\"{adults}\",\"rooms\":[],\"records\":[]}\n")
    report = run_command("--all h").stdout
    expect report.contains("Accepted:  New") and not report.contains("Old")
  })
}

test "accepting what's unconfirmed leaves out money and keeps earlier reasons" with scenarios {
  with_hotel("A gym. Free WiFi. A pool. A sauna. A bar. A gym.", mar_records, () => {
    expect positions("--accept 1:29 --reason Mine h") == "h:1:29"
    expect positions("--accept unconfirmed --reason Visit h") == "h:1:3 h:1:38 h:1:45"
    expect positions("h") == "h:1:8 h:1:21"
    expect run_command("--all h").stdout.contains("Accepted:  Mine")
    expect run_command("--accept unconfirmed --reason Again h") == CommandResult {}
  })
}

test "accepting what's unconfirmed takes lapsed findings too" with scenarios {
  with_hotel("Relax by the pool.", mar_records, () => {
    expect run_command("--accept unconfirmed --reason Visit h") == CommandResult {}
    expect read_file("h/accepted.json") is none

    write_file("h/accepted.json", pool_accepted)
    write_file("h/records.json", `{"name": "Hotel Mar"}`)
    expect positions("--accept unconfirmed --reason Visit h") == "h:1:14"
    expect positions("h") == ""
  })
}

test "one bad folder doesn't keep the others from being accepted" with scenarios {
  with_hotel("A gym.", mar_records, () => {
    for folder in ["bad", "last"] { write_hotel(folder, "A bar.", mar_records) }
    write_file("bad/accepted.json", "not json")
    run = run_command("--accept unconfirmed --reason Visit --json h gone bad h last")
    expect run.exit_code == 2 and run.stdout.lines().size == 2
    expect run.stderr.contains("gone/description.txt") and run.stderr.contains("bad/accepted.json")
    expect positions("h bad last") == "bad:1:3"
    expect read_file("bad/accepted.json") == "not json"
  })
}

test "acceptances outlast a new paragraph, but not a new fee" with scenarios {
  with_hotel(mar_description, mar_records, () => {
    season = "The season is given on the page"
    expect run_command("--accept 1:14 --reason '{season}' h")
      == CommandResult { stdout: "{pool_finding}  Accepted:  {season}\n\n" }
    expect positions("--accept 2:1 --read-as '{adults}' --reason 'Checked the menu' h") == "h:2:1"
    sauna = """
      h/description.txt:1:30: unconfirmed, Hotel Mar
        Sentence:  We have a sauna.
        Words:     sauna
        Read as:   has sauna
        Record:    none settles this
        Accepted:  Seen on a visit


      """
    expect run_command("--accept unconfirmed --reason 'Seen on a visit' h")
      == CommandResult { stdout: sauna }

    rewrapped = mar_description.replace("by the pool.", "by\nthe pool. ")
    write_file("h/description.txt", "Visit the gym.\n\n{rewrapped}")
    with_gym = mar_records.replace(`{"name": "pool"`, `{"name": "gym"}, {"name": "pool"`)
    write_file("h/records.json", with_gym.replace("15", "18"))
    stdout = """
      h/description.txt:5:1: unconfirmed (money), Hotel Mar
        Sentence:  Breakfast is $15 for adults and $8 for children.
        Words:     Breakfast is $15
        Read as:   breakfast at 15.00 USD, with a condition or unclear wording
        Record:    none settles this
        Lapsed:    Checked the menu

      h/description.txt:5:1: unconfirmed (money), Hotel Mar
        Sentence:  Breakfast is $15 for adults and $8 for children.
        Words:     Breakfast is $15 for adults and $8 for children
        Read as:   breakfast at 8.00 USD, with a condition or unclear wording
        Record:    none settles this

      5 claims in 1 listing: 0 contradicted, 2 unconfirmed, 1 confirmed, 2 accepted.

      """
    expect run_command("h") == CommandResult { stdout }

    reopened = """
      h/description.txt:4:5: contradicted, Hotel Mar
        Sentence:  Relax by
                   the pool.
        Words:     pool
        Read as:   has pool
        Record:    amenities[1] pool: available, May-Oct only


      """
    expect run_command("--reopen 4:5 h") == CommandResult { stdout: reopened }
  })
}

table Change | arguments: Str {
  accept     | "--accept 1:30 --reason Seen h"
  replace    | "--accept 1:14 --reason Again h"
  accept_all | "--accept unconfirmed --reason All h"
  reopen     | "--reopen 1:14 h"
}

// The pool and the adults' breakfast are accepted already.
fn with_acceptances(scene: fn()) {
  with_hotel(mar_description, mar_records, () => {
    expect positions("--accept 1:14 --reason First h") == "h:1:14"
    expect positions("--accept 2:1 --read-as '{adults}' --reason Menu h") == "h:2:1"
    scene()
  })
}

test "a failed write prints nothing and leaves the file as it was" with scenarios {
  with_acceptances(() => {
    main_host().edit_disk(disk => { disk.free_bytes = 0 })
    arguments = each(Change.all).arguments
    expect_refusal(arguments)
    expect run_command(arguments).stderr.starts_with("listing-check: h/accepted.json: ")
  })
}

test "after a kill, a power cut or a disk error, the file is old or new" with scenarios {
  set_time_limit(120s)
  with_acceptances(() => check_all_or_nothing(each(Change.all).arguments))
}

test "two commands at once act as if one ran after the other" with scenarios {
  set_time_limit(120s)
  second = each(Change.all.map(change => "{change.arguments}") + ["--all h"])
  with_acceptances(() => check_concurrent(each(Change.all).arguments, second))
}

// What a drawn hotel's files say. Each number picks one of a few values.
data World {
  pool: Pick,
  has_no_sauna: Bool,
  parking: Pick,
  breakfast: Pick,
  is_in_euros: Bool,
  is_rearranged: Bool,
}

type Pick = Int where 0 <= it <= 2

table Sentence | text: Str                       | is_money: Bool {
  parking      | "Free parking."                 | true
  breakfast    | "Breakfast is £15 for members." | true
  pool         | "Pool."                         | false
  sauna        | "Sauna."                        | false
}

fn World.line(self, sentence: Sentence) -> Int {
  if @is_rearranged { 9 - 2 * Int(sentence) } else { 1 + 2 * Int(sentence) }
}

fn World.write(self) {
  var lines = List.filled(9, "")
  for sentence in Sentence.all { lines[@line(sentence) - 1] = sentence.text }

  var amenities: List<Text> = [`{"name": "pool", "months": "jan-@"}`]
  amenities[0] = amenities[0].replace("@", ["dec", "may", "jun"][@pool])
  if @has_no_sauna { amenities.push(`{"name": "sauna", "available": false}`) }
  var fees: List<Text> = [
    `{"name": "parking", "amount": @}`.replace("@", "{@parking}"),
    `{"name": "breakfast", "amount": @}`.replace("@", "{@breakfast}"),
  ]
  if @is_rearranged {
    amenities.reverse()
    fees.reverse()
  }

  currency = if @is_in_euros { "EUR" } else { "USD" }
  lists = "\"amenities\": [{amenities.join(",")}], \"fees\": [{fees.join(",")}]"
  write_hotel("h", lines.join("\n"), records_with(lists, currency: currency))
}

// The sentence's verdict, and all else that its acceptance depends on.
fn World.facts(self, sentence: Sentence) -> (Text, Int, Bool) {
  match sentence {
    :parking => (if @parking == 0 { "confirmed" } else { "contradicted" }, @parking, @is_in_euros)
    :breakfast => ("unconfirmed", @breakfast, @is_in_euros)
    :pool => (if @pool == 0 { "confirmed" } else { "contradicted" }, @pool, false)
    :sauna => (if @has_no_sauna { "contradicted" } else { "unconfirmed" }, 0, false)
  }
}

type Step = accept(Sentence) | reopen(Sentence) | accept_unconfirmed | edit_files(World)

// Remembers the reason and the whole world of each acceptance.
data Model { world: World, accepted: Map<Sentence, (Text, World)> = Map() }

// How the sentence's line of JSON ends.
fn Model.ending(self, sentence: Sentence) -> Text {
  now = @world.facts(sentence)
  (reason, then) = @accepted.get(sentence) else return "]}"
  if now.0 == "confirmed" { return "]}" }
  "],\"{if then.facts(sentence) == now { "accepted" } else { "lapsed" }}\":\"{reason}\"}"
}

fn Model.is_accepted(self, sentence: Sentence) -> Bool { @ending(sentence).contains("accepted") }

fn Model.take_step(edit self, step: Step, reason: Str) {
  match step {
    :accept(sentence) => {
      can = @world.facts(sentence).0 != "confirmed"
      run = run_command("--accept {@world.line(sentence)}:1 --reason {reason} h")
      expect run.exit_code == if can { 0 } else { 2 }
      if can { @accepted[sentence] = (reason, @world) }
    }
    :reopen(sentence) => {
      can = @accepted.has(sentence) and @world.facts(sentence).0 != "confirmed"
      expect run_command("--reopen {@world.line(sentence)}:1 h").exit_code
        == if can { 0 } else { 2 }
      if can { _ = @accepted.swap_remove(sentence) }
    }
    :accept_unconfirmed => {
      expect run_command("--accept unconfirmed --reason {reason} h").exit_code == 0
      for sentence in Sentence.all {
        is_open = @world.facts(sentence).0 == "unconfirmed" and not @is_accepted(sentence)
        if is_open and not sentence.is_money { @accepted[sentence] = (reason, @world) }
      }
    }
    :edit_files(world) => {
      @world = world
      world.write()
    }
  }
}

fn Model.expect_report(self) {
  run = run_command("--all --json h")
  lines = run.stdout.lines()
  expect lines.size == Sentence.all.size
  money_problems = Sentence.all.count(it => it.is_money and @world.facts(it).0 != "confirmed")
  for sentence in Sentence.all {
    at = lines.find_where(line => line.contains(sentence.text)) else panic("a finding is lost")
    verdict = @world.facts(sentence).0
    expect lines[at].starts_with("\{\"verdict\":\"{verdict}\"")
    expect lines[at].ends_with(@ending(sentence))
    expect (at < money_problems) == (sentence.is_money and verdict != "confirmed")
  }

  shown = lines.filter(line => not line.contains(`"confirmed"`) and not line.contains(`"accepted"`))
  expect run_command("--json h").stdout.lines() == shown
  expect run.exit_code == if shown.any(line => line.contains(`"contradicted"`)) { 1 } else { 0 }
}

test "any run of commands and edits matches a plain model" (world: World, steps: [Step; 12])
    with scenarios {
  set_time_limit(120s)
  with_hotel("", mar_records, () => {
    var model = Model { world }
    world.write()
    for at, step in steps {
      model.take_step(step, "Step{at}")
      model.expect_report()
    }
  })
}
