// listing-check [--phrases FILE] [--all] [--json] FOLDER...

import cli
import io
import system
import ./acceptances { Acceptances }
import ./findings { Finding, Listing }
import ./phrases { PhraseList }
import ./records
import ./report
import ./topics

// Compares hotels' descriptions with their records. Each FOLDER is one hotel, and holds
// description.txt and records.json. Exits with 1 if a claim is contradicted, and with 2 if an input
// can't be used.
data Options {
  folders: List<cli.File>,
  phrases: cli.File?,   // use this phrase list in place of the built-in one
  print_phrases: Bool,  // print the built-in phrase list, to start your own from
  all: Bool,            // show the confirmed and accepted claims too
  json: Bool,           // print each finding as one line of JSON
} where print_phrases == folders.is_empty(), "give either a hotel's folder or --print-phrases"

Options is cli.Cli { folders as "FOLDER", phrases as "--phrases FILE" }

data BadInput { message: Text }

fn read_file(path: Path, name: Str) -> Text {
  text = io.read_text(path) catch e { fail BadInput { message: "{name}: {e.reason}" } }
  text.trim_prefix("\u{feff}")
}

fn load_phrases(file: cli.File?) -> PhraseList {
  chosen = file
    else return phrases.parse(phrases.built_in) catch _ { panic("the built-in list is tested") }
  text = read_file(chosen.path(), chosen.text())
  phrases.parse(text) catch e {
    fail BadInput { message: "{chosen.text()}: line {e.line}: {e.message}" }
  }
}

// How a file in a hotel's folder is named to the user.
fn name_in(folder: cli.File, file: Str) -> Text { "{folder.text().trim_end_chars("/")}/{file}" }

fn load_listing(folder: cli.File, list: PhraseList) -> Listing {
  file = name_in(folder, "description.txt")
  description = read_file("{folder.path()}/description.txt", file)

  records_file = name_in(folder, "records.json")
  source = read_file("{folder.path()}/records.json", records_file)
  var hotel = records.read(source) catch e {
    fail BadInput { message: "{records_file}: {e.message}" }
  }

  for unknown in topics.assign(edit hotel, list) {
    complain("{records_file}: note: \"{unknown}\" isn't in the phrase list")
  }

  Listing { file, description, hotel }
}

fn load_acceptances(folder: cli.File) -> Acceptances {
  name = name_in(folder, "accepted.json")
  source = io.read("{folder.path()}/accepted.json") catch e {
    if e.reason is :missing { return acceptances.empty() }
    fail BadInput { message: "{name}: {e.reason}" }
  }

  acceptances.read(source) catch e { fail BadInput { message: "{name}: {e.message}" } }
}

fn complain(message: Str) { Log.line("listing-check: {system.unquoted_line(message)}") }

fn print(found: [Finding], listings: Int, options: Options) {
  io.with_stdout(add => {
    for finding in found {
      if finding.counted_verdict() is none | some(:confirmed) and not options.all { continue }
      add(if options.json { report.finding_json(finding) } else { report.finding_text(finding) })
    }

    if not options.json { add(report.summary(found, listings)) }
  })
}

// A listing that can't be read doesn't keep the others from being checked.
fn check_listings(options: Options) -> u8 {
  list = load_phrases(options.phrases) catch e {
    complain(e.message)
    return 2
  }

  var found = List<Finding>(), checked = 0, has_failed = false
  for folder in options.folders {
    listing = load_listing(folder, list) catch e {
      complain(e.message)
      has_failed = true
      continue
    }

    accepted = load_acceptances(folder) catch e {
      complain(e.message)
      has_failed = true
      acceptances.empty()
    }

    var own = findings.check(listing, list)
    accepted.mark(edit own, listing.hotel)
    found.append(own)
    checked += 1
  }

  findings.put_money_first(edit found)
  print(found, checked, options)
  if has_failed { return 2 }
  if found.any(finding => finding.counted_verdict() == :contradicted) { 1 } else { 0 }
}

fn print_phrases() -> u8 {
  io.write_stdout(phrases.built_in)
  0
}

fn main() -> u8 {
  options = cli.read<Options>("listing-check") catch e { return cli.report(e) }
  (if options.print_phrases { print_phrases() } else { check_listings(options) }) catch e {
    io.report(2, "listing-check: the output is incomplete: {e}")
  }
}
