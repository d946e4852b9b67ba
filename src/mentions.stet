// A mention is one thing that a sentence speaks of, with the qualifiers that belong to it.
// mention_passes finds them.

import ./marks { Class, Mark, has_class, sets }

pub data Mention {
  subject: Mark,
  qualifiers: List<Mark> = [],
  // There's a "not" beside it that may be about something else, as in "no glass in the pool".
  is_unclear: Bool = false,
  // It's one side of an "or".
  is_alternative: Bool = false,
  // It's the second claim of "$5 per hour or $20 per day".
  is_second_price: Bool = false,
}

pub fn Mention.has(self, class: Class) -> Bool { has_class(@qualifiers, class) }

// Finds its subject among the marks that it was read from.
pub fn Mention.position_in(self, marks: [Mark]) -> Int {
  marks.find_where(mark => mark == @subject) else panic("a subject is one of the marks")
}

pub fn Mention.is_left_out(self) -> Bool { @qualifiers.any(mark => mark.is_left_out()) }

// Two denials cancel, as in "never closed". One that only repeats another isn't among them.
pub fn Mention.is_denied(self) -> Bool { @qualifiers.count(mark => mark.plays(:negation)) % 2 == 1 }

pub fn Mention.names_charge(self) -> Bool {
  @subject.sense is :phrase(:fee(_)) or @qualifiers.any(mark => mark.plays(:charged))
}

// It's a service or a fee, so a "free" that's said of a list can be its own.
pub fn Mention.is_chargeable(self) -> Bool {
  @subject.sense is :phrase(:amenity(_, true) | :fee(_))
}

// It has an amount, a word for free or the terms of rates. A mere "for a fee" doesn't count, since
// it leaves room for an amount.
pub fn Mention.has_stated_cost(self) -> Bool {
  @qualifiers.any(mark => mark.class() is :cost and not mark.plays(:charged))
}

// It's called free or included, as a resort fee may be too, or a charge for it is denied. An amount
// outranks those.
pub fn Mention.is_free(self) -> Bool {
  if @is_left_out() or @qualifiers.any(Mark.is_price) { return false }
  if @qualifiers.any(mark => mark.says_free()) {
    not @is_denied()
  } else {
    @names_charge() and @is_denied()
  }
}

// Adds the heading's qualifiers where the mention has none of its own. They take the subject's
// position, since they're outside the sentence.
pub fn Mention.under(self, heading: [Mark]) -> Mention {
  keeps_own_terms =
    @has(:cost) or @has(:negation) or (has_class(heading, :cost) and not @is_chargeable())
  usable = heading.filter(mark => mark.class() is not :cost | :negation or not keeps_own_terms)
  var qualified = @in_scene(usable.map(mark => Mark { ..@subject, sense: mark.sense }))
  if heading.first_where(Mark.covers_any_item) is some(mark) and not @has(:negation) {
    qualified.take_terms(Mark { ..@subject, sense: mark.sense })
  }

  qualified
}

// Puts the terms of rates in place of any cost but an amount, unless it's said to be free, as in
// "the sauna, which is free in winter".
pub fn Mention.take_terms(edit self, cost: Mark) {
  if @qualifiers.any(mark => mark.plays(:free) and mark.first > @subject.first) { return }
  @qualifiers.retain(mark => mark.class() is not :cost or mark.is_price())
  @qualifiers.push(cost)
}

// Adds those of the scene's qualifiers whose class it has none of.
pub fn Mention.in_scene(self, scene: [Mark]) -> Mention {
  Mention {
    ..self,
    qualifiers: @qualifiers + scene.filter(mark => not sets(@qualifiers, mark.class())),
  }
}
