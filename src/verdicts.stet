// Verdicts, and how "all", "some" and "not" combine them. Knowing nothing is a verdict of its own,
// so that it can't be taken for a no.

pub type Verdict = contradicted | unconfirmed | confirmed
pub type Quantifier = every_one | at_least_one

// A record, by its position in one of the hotel's lists.
pub type Source = amenity(Size) | fee(Size) | room(Size)

pub type Outcome { pub readonly verdict: Verdict, pub readonly evidence: List<Source> }
  // Nothing is called true or false without a record to show for it.
  claim (@verdict is :unconfirmed) == @evidence.is_empty()

pub fn unconfirmed() -> Outcome { Outcome { verdict: :unconfirmed, evidence: [] } }

// What these records decide. If there are none, they decide nothing.
pub fn decided(holds: Bool, take evidence: List<Source>) -> Outcome {
  if evidence.is_empty() { return unconfirmed() }
  Outcome { verdict: if holds { :confirmed } else { :contradicted }, evidence }
}

pub fn Outcome.negated(self) -> Outcome { decided(@verdict is :contradicted, @evidence) }

// With no cases at all, there's no record either way, and the result is unconfirmed.
pub fn combine(quantifier: Quantifier, cases: [Outcome]) -> Outcome {
  claim if quantifier is :every_one {
    (result.verdict is :contradicted) == cases.any(case => case.verdict is :contradicted)
      and (result.verdict is :confirmed)
        == (cases.size > 0 and cases.all(case => case.verdict is :confirmed))
  } else {
    (result.verdict is :confirmed) == cases.any(case => case.verdict is :confirmed)
      and (result.verdict is :contradicted)
        == (cases.size > 0 and cases.all(case => case.verdict is :contradicted))
  }

  decisive: Verdict = if quantifier is :every_one { :contradicted } else { :confirmed }
  if cases.any(case => case.verdict == decisive) {
    decided(decisive is :confirmed, evidence_for(decisive, cases))
  } else if cases.any(case => case.verdict is :unconfirmed) {
    unconfirmed()
  } else {
    rest: Verdict = if quantifier is :every_one { :confirmed } else { :contradicted }
    decided(rest is :confirmed, evidence_for(rest, cases))
  }
}

fn evidence_for(verdict: Verdict, cases: [Outcome]) -> List<Source> {
  claim every case in cases {
    if case.verdict == verdict and not case.evidence.is_empty() { not result.is_empty() }
  }

  var sources = List<Source>()
  for case in cases {
    if case.verdict == verdict { add_new(edit sources, case.evidence) }
  }

  sources
}

fn add_new(edit sources: List<Source>, more: [Source]) {
  claim sources.is_empty() == ((old sources).is_empty() and more.is_empty())

  for source in more { sources.push_unique(source) }
}
