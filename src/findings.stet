// Judges each claim of a listing, and puts the findings in the order that an editor should see
// them.

import json { Json }
import ./judge { Judgment }
import ./markup
import ./phrases { PhraseList }
import ./promise_rules
import ./promises { Promise }
import ./quotes { Cursor, Quote }
import ./reading { Span, Statement }
import ./records { Hotel }
import ./verdicts { Verdict }
import ./wording

pub data Listing { file: Text, description: Text, hotel: Hotel }

pub data Finding {
  verdict: Verdict,
  is_about_money: Bool,
  hotel: Text,
  file: Text,
  sentence: Quote,
  words: Quote,
  read_as: Text,
  // The rooms that have this verdict. It's empty if that's all of the hotel's.
  rooms: List<Text>,
  records: List<CitedRecord>,
  // What the fields above put into words.
  promise: Promise,
  judgment: Judgment,
  standing: Standing = :open,
}

// What an editor has made of a finding. A lapsed one was accepted before something changed.
pub type Standing = open | accepted(reason: Text) | lapsed(reason: Text)

pub data CitedRecord { path: Text, says: Text }

pub CitedRecord is Json

// The verdict that it's reported and counted by, which is none once it's accepted.
pub fn Finding.counted_verdict(self) -> Verdict? {
  if @standing is :accepted(_) { none } else { @verdict }
}

// Returns a finding for every claim, even a confirmed one, in the description's order.
pub fn check(listing: Listing, list: PhraseList) -> List<Finding> {
  claim if statements_in(listing, list) returns statements {
    has_a_finding_for_each(result, statements, listing)
  }

  findings_for(statements_in(listing, list), listing)
}

// Reads the text that a guest sees, and places each statement in the description as it's written.
fn statements_in(listing: Listing, list: PhraseList) -> List<Statement> {
  claim if markup.guest_view(listing.description) returns view
      and reading.read(view.text, listing.hotel, list) returns plain {
    result.size == plain.size
      and every at, statement in plain { result[at].promise == statement.promise }
  }

  claim if markup.has_no_markup(listing.description)
      and reading.read(listing.description, listing.hotel, list) returns plain {
    result == plain
  }

  view = markup.guest_view(listing.description)
  var statements = reading.read(view.text, listing.hotel, list)
  for edit statement in statements {
    statement.sentence = view.as_written(statement.sentence)
    statement.words = view.as_written(statement.words)
  }

  statements
}

spec fn has_a_finding_for_each(
  findings: [Finding],
  statements: [Statement],
  listing: Listing,
) -> Bool {
  findings.size == statements.size
    and every at, statement in statements { is_finding_for(findings[at], statement, listing) }
}

spec fn is_finding_for(finding: Finding, statement: Statement, listing: Listing) -> Bool {
  opaque
  finding.verdict == promise_rules.verdict_on(listing.hotel, statement.promise)
    and finding.records.is_empty() == (finding.verdict is :unconfirmed)
    and finding.is_about_money
      == (statement.promise.assertion is not :offered(_) | :beds(_, _) | :sleeps(_) | :either(_))
    and finding.promise == statement.promise
    and finding.read_as == wording.promise_text(statement.promise, listing.hotel)
    and finding.file == listing.file
    and quotes_exactly(finding.sentence, listing.description, statement.sentence)
    and quotes_exactly(finding.words, listing.description, statement.words)
}

fn findings_for(statements: [Statement], listing: Listing) -> List<Finding> {
  claim has_a_finding_for_each(result, statements, listing)

  var findings = List<Finding>(), cursor = Cursor(listing.description)
  for statement in statements {
    cursor = cursor.moved_to(statement.sentence.start)
    findings.push(finding_for(statement, cursor, listing))
  }

  findings
}

spec fn quotes_exactly(quote: Quote, text: [u8], span: Span) -> Bool {
  span.start <= span.end <= text.size
    and quote.text.bytes == text[span.start..span.end]
    and quote.line == quotes.line_after(text[..span.start])
    and quote.column == quotes.column_after(text[..span.start])
}

fn finding_for(statement: Statement, cursor: Cursor, listing: Listing) -> Finding {
  proved require cursor.text == listing.description
  claim is_finding_for(result, statement, listing)
  claim quotes_exactly(result.sentence, listing.description, statement.sentence)
  claim quotes_exactly(result.words, listing.description, statement.words)

  hotel = listing.hotel
  judgment = judge.judge(hotel, statement.promise)
  is_every_room = judgment.places == promises.every_place(hotel.rooms.size)

  Finding {
    verdict: judgment.outcome.verdict,
    is_about_money: promises.is_about_money(statement.promise.assertion),
    hotel: hotel.name,
    file: listing.file,
    sentence: cursor.quote(statement.sentence.start, statement.sentence.end),
    words: cursor.quote(statement.words.start, statement.words.end),
    read_as: wording.promise_text(statement.promise, hotel),
    rooms: if is_every_room {
      []
    } else {
      judgment.places.map(place => wording.place_text(place, hotel))
    },
    records: judgment.outcome.evidence.map(source => {
      CitedRecord { path: wording.source_path(source), says: wording.record_text(source, hotel) }
    }),
    promise: statement.promise,
    judgment,
  }
}

table rank(verdict: Verdict, is_about_money: Bool) -> Int {
  :contradicted | true  => 0
  :unconfirmed  | true  => 1
  :contradicted | false => 2
  :unconfirmed  | false => 3
  :confirmed    | _     => 4
}

spec fn is_money_problem(finding: Finding) -> Bool {
  finding.is_about_money and finding.verdict is not :confirmed
}

// Findings of the same rank keep their order.
pub fn put_money_first(edit findings: List<Finding>) {
  claim is_permutation(findings, old findings)
  claim every later in 0..findings.size {
    every earlier in 0..later {
      if is_money_problem(findings[later]) { is_money_problem(findings[earlier]) }
    }
  }

  findings.sort_by(finding => rank(finding.verdict, finding.is_about_money))
}
