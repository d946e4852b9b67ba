// listing-check [--phrases FILE] [--all] [--json] FOLDER...
// listing-check --accept LINE:COLUMN [--read-as TEXT] --reason TEXT FOLDER
// listing-check --accept unconfirmed --reason TEXT FOLDER...
// listing-check --reopen LINE:COLUMN [--read-as TEXT] FOLDER

import cli
import io
import system
import ./acceptances { Acceptances, Reason }
import ./findings { Finding, Listing }
import ./phrases { PhraseList }
import ./records
import ./report
import ./requests { Choice, Position, Request, Target }
import ./topics

// Compares hotels' descriptions with their records. Each FOLDER is one hotel, and holds
// description.txt and records.json. Exits with 1 if a claim is contradicted, and with 2 if an input
// can't be used.
data Options {
  folders: List<cli.File>,
  phrases: cli.File?,   // use this phrase list in place of the built-in one
  print_phrases: Bool,  // print the built-in phrase list, to start your own from
  all: Bool,            // show the confirmed and accepted claims too
  json: Bool,           // print each finding as one line of JSON
  accept: Target?,      // accept the one at LINE:COLUMN, or every "unconfirmed" but money
  reason: Reason?,      // why it's accepted
  reopen: Position?,    // clear the acceptance there, even if it has lapsed
  read_as: Text?,       // pick the finding with this reading, if several share a position
} where print_phrases == folders.is_empty(), "give either a hotel's folder or --print-phrases"

Options is cli.Cli {
  folders as "FOLDER"
  phrases as "--phrases FILE"
  accept as "--accept FINDING"
  reason as "--reason TEXT"
  reopen as "--reopen LINE:COLUMN"
  read_as as "--read-as TEXT"
}

// Returns none if the options only ask for a check or for the phrase list.
fn Options.request(self) -> Request? {
  has_position = @accept is some(:at(_)) or @reopen is not none
  if has_position and @folders.size > 1 { fail misuse("a position goes with one folder") }
  if @read_as is not none and not has_position { fail misuse("--read-as goes with a position") }
  if @reason is not none and @accept is none { fail misuse("--reason goes with --accept") }
  if @accept is none and @reopen is none { return none }
  if @all or @print_phrases {
    fail misuse("--accept and --reopen don't go with --all or --print-phrases")
  }

  target = @accept else return :reopen(Choice { position: try @reopen, read_as: @read_as })
  if @reopen is not none { fail misuse("give either --accept or --reopen") }
  reason = @reason else fail misuse("--accept needs a --reason")
  match target {
    :at(position) => :accept(Choice { position, read_as: @read_as }, reason)
    :unconfirmed => :accept_unconfirmed(reason)
  }
}

fn misuse(message: LogLine) -> cli.Error { cli.invalid("listing-check", message) }

// `details` are shown below the message, one on each line.
data BadInput { message: Text, details: List<Text> = [] }

fn read_file(path: Path, name: Str) -> Text {
  text = io.read_text(path) catch e { fail BadInput { message: "{name}: {e.reason}" } }
  text.trim_prefix("\u{feff}")
}

fn load_phrases(file: cli.File?) -> PhraseList {
  chosen = file
    else return phrases.parse(phrases.built_in) catch _ { panic("the built-in list is tested") }
  text = read_file(chosen.path(), chosen.text())
  phrases.parse(text) catch e {
    fail BadInput { message: "{chosen.text()}: line {e.line}: {e.message}" }
  }
}

// How a file in a hotel's folder is named to the user.
fn name_in(folder: cli.File, file: Str) -> Text { "{folder.text().trim_end_chars("/")}/{file}" }

fn load_listing(folder: cli.File, list: PhraseList) -> Listing {
  file = name_in(folder, "description.txt")
  description = read_file("{folder.path()}/description.txt", file)

  records_file = name_in(folder, "records.json")
  source = read_file("{folder.path()}/records.json", records_file)
  var hotel = records.read(source) catch e {
    fail BadInput { message: "{records_file}: {e.message}" }
  }

  for unknown in topics.assign(edit hotel, list) {
    complain("{records_file}: note: \"{unknown}\" isn't in the phrase list")
  }

  Listing { file, description, hotel }
}

fn bad_acceptances(folder: cli.File, why: Str) -> BadInput {
  BadInput { message: "{name_in(folder, "accepted.json")}: {why}" }
}

fn load_acceptances(folder: cli.File) -> Acceptances {
  source = io.read("{folder.path()}/accepted.json") catch e {
    if e.reason is :missing { return acceptances.empty() }
    fail bad_acceptances(folder, "{e.reason}")
  }

  acceptances.read(source) catch e { fail bad_acceptances(folder, e.message) }
}

fn complain(message: Str) { Log.line("listing-check: {system.unquoted_line(message)}") }

fn formatted(finding: Finding, options: Options) -> Text {
  if options.json { report.finding_json(finding) } else { report.finding_text(finding) }
}

fn print(found: [Finding], listings: Int, options: Options) {
  io.with_stdout(add => {
    for finding in found {
      if finding.counted_verdict() is none | some(:confirmed) and not options.all { continue }
      add(formatted(finding, options))
    }

    if not options.json { add(report.summary(found, listings)) }
  })
}

// A listing that can't be read doesn't keep the others from being checked.
fn check_listings(options: Options, list: PhraseList) -> u8 {
  claim never uses files except [files.read]

  var found = List<Finding>(), checked = 0, has_failed = false
  for folder in options.folders {
    listing = load_listing(folder, list) catch e {
      complain(e.message)
      has_failed = true
      continue
    }

    accepted = load_acceptances(folder) catch e {
      complain(e.message)
      has_failed = true
      acceptances.empty()
    }

    var own = findings.check(listing, list)
    accepted.mark(edit own, listing.hotel)
    found.append(own)
    checked += 1
  }

  findings.put_money_first(edit found)
  print(found, checked, options)
  if has_failed { return 2 }
  if found.any(finding => finding.counted_verdict() == :contradicted) { 1 } else { 0 }
}

// Returns the findings that it changed, once they're saved.
fn change_listing(request: Request, folder: cli.File, list: PhraseList) -> List<Finding> {
  // Nothing is saved over a file that can't be used, or after a refusal.
  claim before io.save(_, _) {
    io.lock returned _ and load_acceptances returned _ and requests.carry_out returned _
  }

  claim never uses files except [files.read, io.lock, io.save, io.sync_parent]

  listing = load_listing(folder, list)
  found = findings.check(listing, list)

  // Without this, a run could save over what another has just accepted.
  _lock = io.lock("{folder.path()}/") catch e { fail bad_acceptances(folder, "{e.reason}") }
  var accepted = load_acceptances(folder)
  changed = requests.carry_out(request, edit accepted, found, listing.hotel) catch e {
    fail BadInput { message: "{listing.file}:{e.message}", details: e.readings }
  }

  file: Path = "{folder.path()}/accepted.json"
  (if changed.is_empty() {
    // An interrupted run may have done the work, without making it safe from a power cut.
    io.sync_parent(file)
  } else {
    io.save(file, accepted.file_text())
  }) catch e {
    fail bad_acceptances(folder, "{e.reason}")
  }

  changed
}

fn change_listings(request: Request, options: Options, list: PhraseList) -> u8 {
  var changed = List<Finding>(), has_failed = false
  for folder in options.folders {
    own = change_listing(request, folder, list) catch e {
      complain(e.message)
      for detail in e.details { complain("  {detail}") }
      has_failed = true
      continue
    }

    changed.append(own)
  }

  findings.put_money_first(edit changed)
  io.with_stdout(add => {
    for finding in changed { add(formatted(finding, options)) }
  })

  if has_failed { 2 } else { 0 }
}

fn run(options: Options, request: Request?) -> u8 {
  if options.print_phrases {
    io.write_stdout(phrases.built_in)
    return 0
  }

  list = load_phrases(options.phrases) catch e {
    complain(e.message)
    return 2
  }

  match request {
    some(change) => change_listings(change, options, list)
    none => check_listings(options, list)
  }
}

fn main() -> u8 {
  options = cli.read<Options>("listing-check") catch e { return cli.report(e) }
  request = options.request() catch e { return cli.report(e) }
  if request is not none {
    // A check lets a later option replace an earlier one, but here that would drop a request.
    _ = cli.read<Options>("listing-check", reject_repeats: true) catch e { return cli.report(e) }
  }

  run(options, request) catch e { io.report(2, "listing-check: the output is incomplete: {e}") }
}
