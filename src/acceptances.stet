// The findings that an editor has accepted for one hotel, as accepted.json keeps them.

import json { Json }
import unicode
import ./findings { Finding, Standing }
import ./grounds { Grounds, Identity }
import ./records { Hotel }

pub type Reason = Text where not unicode.trim(it).is_empty(), "can't be blank"

pub data Acceptance { finding: Identity, reason: Reason, grounds: Grounds }

// One is kept even while no finding matches it, since the sentence may come back.
pub type Acceptances { pub readonly by_key: Map<Identity, Acceptance> }

data Saved { acceptances: List<Acceptance> }

Saved is Json { is_saved = true }

pub data Unusable { message: Text }

pub fn empty() -> Acceptances { Acceptances { by_key: Map() } }

// An unknown field or a second entry for a finding is refused, since the next save would lose it.
pub fn read(source: [u8]) -> Acceptances {
  saved = json.decode_saved<Saved>(source) catch e {
    fail Unusable { message: if e.path.is_empty() { "{e.reason}" } else { "{e.path}: {e.reason}" } }
  }

  var by_key = Map<Identity, Acceptance>()
  for at, acceptance in saved.acceptances {
    key = acceptance.finding.key()
    if by_key.has(key) {
      fail Unusable { message: "acceptances[{at}]: an earlier one is for the same finding" }
    }

    by_key[key] = acceptance
  }

  Acceptances { by_key }
}

pub fn Acceptances.file_text(self) -> Text {
  json.pretty(json.encode(Saved { acceptances: @by_key.values() })) + "\n"
}

// This replaces any earlier acceptance of the finding.
pub fn Acceptances.add(edit self, finding: Finding, reason: Reason, hotel: Hotel) {
  claim @by_key.get(grounds.key_of(finding, hotel)) is some(added)
    and added.reason == reason
    and added.grounds == grounds.grounds_of(finding, hotel)
  claim every key: Identity {
    key == grounds.key_of(finding, hotel) or @by_key.get(key) == (old @by_key).get(key)
  }

  @by_key[grounds.key_of(finding, hotel)] = Acceptance {
    finding: grounds.identity_of(finding, hotel),
    reason,
    grounds: grounds.grounds_of(finding, hotel),
  }
}

pub fn Acceptances.remove(edit self, finding: Finding, hotel: Hotel) {
  claim not @by_key.has(grounds.key_of(finding, hotel))
  claim every key: Identity {
    key == grounds.key_of(finding, hotel) or @by_key.get(key) == (old @by_key).get(key)
  }

  removed = grounds.key_of(finding, hotel)
  @by_key.retain((key, _) => key != removed)
}

// Says of each finding whether it's accepted or has lapsed.
pub fn Acceptances.mark(self, edit found: List<Finding>, hotel: Hotel) {
  claim found.size == (old found).size
  claim every at, finding in (old found) {
    found[at] == Finding { ..finding, standing: @standing_of(finding, hotel) }
  }

  for edit finding in found { finding.standing = @standing_of(finding, hotel) }
}

fn Acceptances.standing_of(self, finding: Finding, hotel: Hotel) -> Standing {
  claim (result is :open)
    == (finding.verdict is :confirmed or not @by_key.has(grounds.key_of(finding, hotel)))
  claim if result is :accepted(reason) | :lapsed(reason) {
    @by_key.get(grounds.key_of(finding, hotel)) is some(saved)
      and saved.reason == reason
      and (result is :accepted(_)) == (saved.grounds == grounds.grounds_of(finding, hotel))
  }

  // A money problem is hidden only while the currency and its fees are those that were accepted.
  claim if result is :accepted(_) and finding.is_about_money {
    @by_key.get(grounds.key_of(finding, hotel))?.grounds.charges is some(charges)
      and grounds.are_charges_for(charges, finding.promise.assertion, hotel)
  }

  if finding.verdict is :confirmed or @by_key.is_empty() { return :open }
  acceptance = @by_key.get(grounds.key_of(finding, hotel)) else return :open
  if acceptance.grounds == grounds.grounds_of(finding, hotel) {
    :accepted(acceptance.reason)
  } else {
    :lapsed(acceptance.reason)
  }
}
