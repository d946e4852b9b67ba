// Writes findings for an editor or a program to read.

import json
import printf
import ./findings { Finding }
import ./verdicts { Verdict }

pub fn finding_text(finding: Finding) -> Text {
  money = if finding.is_about_money { " (money)" } else { "" }
  position = "{finding.file}:{finding.words.line}:{finding.words.column}"
  var text = "{shown(position)}: {finding.verdict.name}{money}, {shown(finding.hotel)}\n"
  text += row("Sentence", finding.sentence.text)
  text += row("Words", finding.words.text)
  text += row("Read as", finding.read_as)
  if not finding.rooms.is_empty() {
    text += row(rooms_label(finding.verdict), finding.rooms.join(" / "))
  }

  for record in finding.records { text += row("Record", "{record.path} {record.says}") }
  if finding.records.is_empty() { text += row("Record", "none settles this") }
  match finding.standing {
    :open => {}
    :accepted(reason) => text += row("Accepted", reason)
    :lapsed(reason) => text += row("Lapsed", reason)
  }

  text + "\n"
}

table rooms_label(verdict: Verdict) -> Str {
  :contradicted => "Fails for"
  :unconfirmed  => "Open for"
  :confirmed    => "Holds for"
}

const label_width = 11

// A value keeps its own line breaks, with the later lines indented to match.
fn row(label: Str, value: Str) -> Text {
  lines = value.lines().map(line => shown(line))
  "  {"{label}:".pad_end(label_width)}{lines.join("\n  {" ".repeat(label_width)}")}\n"
}

// A listing mustn't be able to send commands to the terminal. Tabs are harmless.
fn shown(text: Str) -> Text {
  text.split('\t').map(piece => printf.replace_control_chars(piece)).join("\t")
}

pub fn summary(findings: [Finding], listings: Int) -> Text {
  var counts = Verdict.all.map(verdict => {
    count = findings.count(finding => finding.counted_verdict() == verdict)
    "{count.with_commas()} {verdict.name}"
  })

  accepted = findings.count(finding => finding.standing is :accepted(_))
  if accepted > 0 { counts.push("{accepted.with_commas()} accepted") }
  "{findings.size.with_noun("claim", "claims")} in {listings.with_noun("listing", "listings")}: {counts.join(", ")}.\n"
}

pub fn finding_json(finding: Finding) -> Text {
  line = json.object()
    .put("verdict", finding.verdict.name)
    .put("is_about_money", finding.is_about_money)
    .put("hotel", finding.hotel)
    .put("file", finding.file)
    .put("sentence", finding.sentence)
    .put("words", finding.words)
    .put("read_as", finding.read_as)
    .put("rooms", finding.rooms)
    .put("records", finding.records)
  whole = match finding.standing {
    :open => line
    :accepted(reason) => line.put("accepted", reason)
    :lapsed(reason) => line.put("lapsed", reason)
  }

  whole.finish() + "\n"
}
