// Marks each run of a sentence's tokens with what it means.

import ./months { Months }
import ./phrases { Cue, Match, Meaning, PhraseList, Role }
import ./promises { Feature, Place, Price }
import ./verdicts { Quantifier }
import ./words { Token }

// It covers the tokens from `first` up to `end`, which is left out.
pub data Mark { sense: Sense, first: Size, end: Size }

// Later passes join several marks into one, with the senses that follow `phrase`.
pub type Sense =
  | phrase(Meaning)
  | price(Price)
  | when(When)
  | rooms(Group)
  | beds(topic: Text?, count: u32)
  | sleeps(Occupancy)
  | either(List<Feature>)
  | in_rates(RateTerms)
  | including(noun: Size?)  // after a price, with the token of any rooms or rates that it's for
  | hotel_name
  | unknown_rooms
  | comma
  | semicolon
  | unknown

// `is_exclusive` is for "only", `is_exception` for "except", and `has_no_start` for "until".
pub data When {
  months: Months,
  is_exclusive: Bool = false,
  is_exception: Bool = false,
  has_no_start: Bool = false,
}

pub data Group {
  places: List<Place>,
  quantifier: Quantifier?,  // none if the words don't say
  is_exception: Bool = false,
  opens_clause: Bool = false,
  is_named: Bool = false,    // it's "suites" or "the Attic", and not just "rooms"
  is_guess: Bool = false,    // the phrase list lacks its noun, so it may not be rooms at all
  is_example: Bool = false,  // it's among the rooms before it, as in "including the Attic"
}

// What "rates include" says, with any words in between. It takes in the "not" of what's left out,
// so that this can't be read as saying that something isn't there.
pub data RateTerms {
  is_left_out: Bool,
  is_some: Bool = false,     // it's said of only some rates
  is_passive: Bool = false,  // "is not included in the rate", which no list follows
}

// `is_most` is for "up to". It stands alone if nothing before it could be what holds the guests.
pub data Occupancy { guests: u32, is_most: Bool, stands_alone: Bool, is_of_hotel: Bool }

// The part that a mark plays in its sentence.
pub table Class | is_qualifier: Bool {
  subject       | false
  negation      | true
  location      | true
  cost          | true
  season        | true
  rooms         | true
  condition     | true
  joiner        | false
  verb          | false
  preposition   | false
  article       | false
  filler        | false
  unknown       | false
}

pub fn Mark.class(self) -> Class {
  match @sense {
    :phrase(:amenity(_, _) | :without(_) | :fee(_)) => :subject
    :price(_) | :in_rates(_) => :cost
    :including(_) => :verb
    :when(_) => :season
    :rooms(_) => :rooms
    :beds(_, _) | :sleeps(_) | :either(_) => :subject
    :phrase(:role(role)) => class_of(role)
    :phrase(:bed(_) | :room_kind(_) | :room_name | :cue(_)) | :unknown_rooms | :unknown => :unknown
    :phrase(:season(_, _) | :month(_) | :number(_) | :currency(_) | :period(_)) => :filler
    :hotel_name => :filler
    :comma | :semicolon => :joiner
  }
}

table class_of(role: Role) -> Class {
  :negation or :closed                              => :negation
  :nearby or :on_site                               => :location
  :condition or :children or :except or :otherwise  => :condition
  :and_word or :or_word or :with_word or :but_word or :which => :joiner
  :singular_be or :plural_be or :verb or :helper or :include => :verb
  :preposition or :from or :between or :through or :within => :preposition
  :article or :all_of or :some_of                   => :article
  :filler or :guests or :only or :pronoun or :up_to => :filler
  :seasonal                                         => :season
  :free or :charged                                 => :cost
  :no_mandatory_fees                                => :subject
  :ignore or :room or :any_bed or :sleeps           => :unknown
  :am_or_pm or :time_of_day or :unit                => :unknown
}

pub fn Mark.plays(self, role: Role) -> Bool {
  match @sense {
    :phrase(:role(own)) => own == role
    :including(_) => role is :include
    else => false
  }
}

// Its words start with a cue of this kind, and hold all of that cue.
pub fn Mark.is_cue(self, cue: Cue, tokens: [Token], list: PhraseList) -> Bool {
  list.has_cue(cue, tokens[@first..@end])
}

// A cue of this kind starts where it does, and may run on past it, as "all guests" does past "all".
pub fn Mark.starts_cue(self, cue: Cue, tokens: [Token], list: PhraseList) -> Bool {
  list.has_cue(cue, tokens[@first..])
}

// Something that can have a price of its own.
pub fn Mark.is_item(self) -> Bool { @sense is :phrase(:amenity(_, _) | :fee(_)) }

pub fn Mark.is_price(self) -> Bool { @sense is :price(_) }

pub fn Mark.is_free_or_price(self) -> Bool { @plays(:free) or @is_price() }

// A word for free, or "rates include".
pub fn Mark.says_free(self) -> Bool {
  @plays(:free) or (@sense is :in_rates(terms) and not terms.is_left_out)
}

// "Not" itself, or a contraction of it.
pub fn Mark.is_not(self, tokens: [Token]) -> Bool {
  @plays(:negation) and (tokens[@first].key == "not" or tokens[@first].key.ends_with("n't"))
}

pub fn Mark.is_denied_be(self, tokens: [Token]) -> Bool {
  @plays(:negation) and tokens[@first].key is "isn't" | "aren't"
}

// A colon, or a table's bar, may stand for "is" without making a clause.
pub fn Mark.is_colon(self, tokens: [Token]) -> Bool { tokens[@first].key is ":" | "|" }

// A word for "and", or one for "or".
pub fn Mark.is_and_or(self) -> Bool { @sense is :phrase(:role(:and_word | :or_word)) }

// It can come between the items of a list.
pub fn Mark.is_list_link(self) -> Bool { @sense is :comma or @is_and_or() }

// An article, a preposition or a filler, as the words of "in our own" are.
pub fn Mark.is_small_word(self) -> Bool { @class() is :article | :filler | :preposition }

// Its first word is "a" or "an".
pub fn Mark.is_a_or_an(self, tokens: [Token]) -> Bool { tokens[@first].key is "a" | "an" }

// Its last word ends in an s.
pub fn Mark.looks_plural(self, tokens: [Token]) -> Bool { tokens[@end - 1].key.ends_with("s") }

// Any verb but "is" and "are".
pub fn Mark.is_action(self) -> Bool {
  @sense is :phrase(:role(:verb | :helper | :include)) | :including(_)
}

// Any verb but a helper, such as "do" or "will".
pub fn Mark.is_main_verb(self) -> Bool { @class() is :verb and not @plays(:helper) }

// A word for "is" or "are".
pub fn Mark.is_be(self) -> Bool { @sense is :phrase(:role(:singular_be | :plural_be)) }

// The whole number that a mark is, in digits or as a word.
pub fn Mark.count(self, tokens: [Token]) -> u32? {
  if @sense is :phrase(:number(count)) { return count }
  if not @plays(:filler) { return none }
  u32.of(try tokens[@first].key.parse_digits(10))
}

// Any number, such as 1.5, 1,200 or two.
pub fn Mark.is_number(self, tokens: [Token]) -> Bool {
  @sense is :phrase(:number(_)) or (@plays(:filler) and tokens[@first].kind is :number)
}

pub fn Mark.is_left_out(self) -> Bool { @sense is :in_rates(terms) and terms.is_left_out }

pub fn Mark.is_of_some_rates(self) -> Bool { @sense is :in_rates(terms) and terms.is_some }

// What rates leave out, or only some include, may be any amenity and not just a service.
pub fn Mark.covers_any_item(self) -> Bool { @is_left_out() or @is_of_some_rates() }

pub fn Mark.is_adverb(self, tokens: [Token], list: PhraseList) -> Bool {
  @sense is :unknown and (tokens[@first].key.ends_with("ly") or @starts_cue(:adverb, tokens, list))
}

pub fn Mark.is_room_noun(self) -> Bool {
  @sense is :phrase(:room_kind(_) | :room_name | :role(:room)) | :unknown_rooms
}

pub fn Mark.is_exception(self) -> Bool {
  @sense is :when(When { is_exception: true, .. }) | :rooms(Group { is_exception: true, .. })
}

pub fn Mark.has_no_start(self) -> Bool {
  @sense is :when(when) and when.has_no_start and not when.is_exception
}

pub fn Mark.opens_clause(self) -> Bool { @sense is :rooms(group) and group.opens_clause }

// A scope says when or where a claim applies, and covers everything in its part.
pub fn Mark.is_scope(self) -> Bool { @class() is :season | :rooms | :condition }

pub fn has_class(marks: [Mark], class: Class) -> Bool { marks.any(mark => mark.class() == class) }

// Unlike `has_class`, this leaves out an exception, which only narrows a scope that's set
// elsewhere.
pub fn sets(marks: [Mark], class: Class) -> Bool {
  marks.any(mark => mark.class() == class and not mark.is_exception())
}

pub fn find(tokens: [Token], list: PhraseList, room_names: PhraseList) -> List<Mark> {
  var marks = List<Mark>(), at = 0
  while at < tokens.size {
    var phrase = list.longest(tokens[at..])

    // The list ignores "room for", but not in "a TV in every room for the evenings".
    if phrase?.meaning == :role(:ignore)
        and marks.last()?.plays(:all_of) == true
        and list.longest(tokens[at..=at]) is some(word)
        and word.meaning == :role(:room) {
      phrase = word
    }

    // As in "gluten free".
    if phrase is some(Match { meaning: :role(:free), size: 1 })
        and at > 0
        and list.has_cue(:free_of, tokens[at - 1..=at]) {
      phrase = none
    }

    name = room_names.longest(tokens[at..])
    longer = if (name?.size else 0) >= (phrase?.size else 0) { name } else { phrase }
    mark = if longer is some(found)
        and (may_be_hyphenated(found.meaning) or stands_alone(tokens, at, at + found.size)) {
      Mark { sense: :phrase(found.meaning), first: at, end: at + found.size }
    } else {
      Mark { sense: sense_of(tokens[at]), first: at, end: at + 1 }
    }

    // The stop in "Parking is available. It is free." separates two parts, as a "which" would.
    if mark.plays(:pronoun)
        and edit marks.last() is some(stop)
        and tokens[stop.first].key is "." | "!" {
      stop.sense = :phrase(:role(:which))
    }

    at = mark.end
    marks.push(mark)
  }

  while marks.last() is some(last) and tokens[last.first].key is "." | "!" { _ = marks.pop() }
  marks
}

// Part of a hyphenated word isn't a phrase, so "stress-free" isn't free.
fn stands_alone(tokens: [Token], first: Int, end: Int) -> Bool {
  not is_tied(tokens, first) and not is_tied(tokens, end)
}

// As in "mid-May", "June-August" and "summer-only".
fn may_be_hyphenated(meaning: Meaning) -> Bool {
  meaning is :month(_) | :season(_, _) | :role(:only | :filler | :through)
}

fn is_tied(tokens: [Token], at: Int) -> Bool {
  at > 0
    and tokens.get(at) is some(token)
    and token.is_joined
    and token.kind is :word
    and tokens[at - 1].kind is :word
}

fn sense_of(token: Token) -> Sense {
  if token.kind is :hotel_name { return :hotel_name }
  if token.key == "," { return :comma }
  if token.key is ";" | "|" | "•" | "·" { return :semicolon }
  if token.kind is :word { :unknown } else { :phrase(:role(:filler)) }
}
