// Carries out an editor's request to accept or reopen findings.

import ./acceptances { Acceptances, Reason }
import ./findings { Finding }
import ./grounds { Identity }
import ./records { Hotel }

// Where a finding's quoted words start.
pub data Position { line: Int, column: Int }

pub Position is FromText {
  misfit = "must be LINE:COLUMN"

  fn read(text: Str) -> Position? {
    (line, some(column)) = text.cut(':') else return none
    Position { line: try line.parse_digits(10), column: try column.parse_digits(10) }
  }
}

pub Position is Shown {
  fn text(self) -> Text { "{@line}:{@column}" }
}

// What follows --accept.
pub type Target = at(Position) | unconfirmed

pub Target is FromText {
  misfit = "must be LINE:COLUMN or unconfirmed"

  fn read(text: Str) -> Target? {
    if text == "unconfirmed" { :unconfirmed } else { :at(try Position.read(text)) }
  }
}

pub Target is Shown {
  fn text(self) -> Text {
    if self is :at(position) { "{position}" } else { "unconfirmed" }
  }
}

pub data Choice { position: Position, read_as: Text? = none }

pub type Request = accept(Choice, Reason) | accept_unconfirmed(Reason) | reopen(Choice)

// `readings` are those that the editor could pick from.
pub data Refusal { message: Text, readings: List<Text> = [] }

spec fn is_at(finding: Finding, choice: Choice) -> Bool {
  finding.words.line == choice.position.line
    and finding.words.column == choice.position.column
    and (choice.read_as is none or choice.read_as == finding.read_as)
}

// Money is only ever accepted by position.
spec fn may_change(request: Request, finding: Finding) -> Bool {
  match request {
    :accept(choice, _) | :reopen(choice) =>
      is_at(finding, choice) and finding.verdict is not :confirmed
    :accept_unconfirmed(_) => finding.verdict is :unconfirmed and not finding.is_about_money
  }
}

// Returns the findings that it changed, as they now stand, in the description's order.
pub fn carry_out(
  request: Request,
  edit accepted: Acceptances,
  take found: List<Finding>,
  hotel: Hotel,
) -> List<Finding> {
  claim if fails { accepted == old accepted }
  claim if request is not :reopen(_) {
    every key: Identity {
      if (old accepted).by_key.has(key) { accepted.by_key.has(key) }
    }
  }

  claim every key: Identity {
    accepted.by_key.get(key) == (old accepted).by_key.get(key) or any finding in (old found) {
      may_change(request, finding) and key == grounds.key_of(finding, hotel)
    }
  }

  found.retain(finding => finding.verdict is not :confirmed)
  accepted.mark(edit found, hotel)
  chosen = choose(request, found)
  for finding in chosen {
    match request {
      :accept(_, reason) | :accept_unconfirmed(reason) => accepted.add(finding, reason, hotel)
      :reopen(_) => accepted.remove(finding, hotel)
    }
  }

  // A repeat of the sentence changes with it.
  keys = Set.of(chosen.map(finding => grounds.key_of(finding, hotel)))
  found.retain(finding => keys.has(grounds.key_of(finding, hotel)))
  accepted.mark(edit found, hotel)
  found
}

fn choose(request: Request, problems: [Finding]) -> List<Finding> {
  proved require every finding in problems { finding.verdict is not :confirmed }
  claim if succeeds {
    every finding in result { problems.has(finding) and may_change(request, finding) }
  }

  match request {
    :accept(choice, _) => pick(choice, problems, "contradicted or unconfirmed")
    :accept_unconfirmed(_) => problems.filter(finding => {
      finding.counted_verdict() == :unconfirmed and not finding.is_about_money
    })
    :reopen(choice) =>
      pick(choice, problems.filter(finding => finding.standing is not :open), "accepted or lapsed")
  }
}

// Findings that share a reading as well as a position can't be told apart, so they go together.
fn pick(choice: Choice, candidates: [Finding], kind: Str) -> List<Finding> {
  claim if succeeds {
    every finding in result { candidates.has(finding) and is_at(finding, choice) }
  }

  position = choice.position
  there = candidates.filter(finding => {
    finding.words.line == position.line and finding.words.column == position.column
  })

  if there.is_empty() {
    fail Refusal { message: "{position}: no {kind} finding is there" }
  }

  readings = Set.of(there.map(finding => finding.read_as)).keys()
  wanted = choice.read_as else {
    if readings.size == 1 { return there }
    fail Refusal { message: "{position}: pick one of these with --read-as:", readings }
  }

  if not readings.has(wanted) {
    fail Refusal { message: "{position}: no {kind} finding is read that way, only as:", readings }
  }

  there.filter(finding => finding.read_as == wanted)
}
