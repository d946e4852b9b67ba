// Compares the judging with a slow model of README.md and NOTES.md, in a small world that has every
// kind of record and promise. The model shares no code with judge, facts or verdicts.

import ./judge
import ./months { Months }
import ./promises { Assertion, Place, Price, Promise, Rooms, Season }
import ./records { Amenity, Beds, Fee, Hotel, Location, Money, Room, RoomNames }
import ./verdicts { Quantifier, Source, Verdict }

// There are few values of everything, so that records and promises often overlap.
type Which = hotel_wide | only_a | only_b | a_and_b
type Span = unsaid | first_half | second_half | new_year
type Sum = Int where 0 <= it <= 2
type Count = u32 where it <= 3
type Period = night | hour | stay
type Bed = king | sofa

// Promises are about "x". One record in four is about "y".
data Scope { is_other: (Bool, Bool), rooms: Which, span: Span }
data DrawnAmenity { scope: Scope, available: Bool, location: Location }
data DrawnFee { scope: Scope, sum: Sum, period: Period?, mandatory: Bool, location: Location? }
data DrawnRoom { sleeps: Count?, beds: List<(Bed, Count)>? }

data World {
  amenities: List<DrawnAmenity>,
  fees: List<DrawnFee>,
  rooms: (DrawnRoom, DrawnRoom),
  is_in_dollars: Bool,
} where amenities.size <= 4 and fees.size <= 4

fn months_of(span: Span) -> Months? {
  match span {
    :unsaid => none
    :first_half => months.span(1, 6)
    :second_half => months.span(7, 12)
    :new_year => months.span(12, 1)
  }
}

fn names_of(which: Which) -> RoomNames? {
  match which {
    :hotel_wide => none
    :only_a => ["A"]
    :only_b => ["B"]
    :a_and_b => ["A", "B"]
  }
}

fn topic_of(scope: Scope) -> Text {
  if scope.is_other == (true, true) { "y" } else { "x" }
}

fn room_of(name: Str, room: DrawnRoom) -> Room {
  beds = room.beds.map(listed => listed.map(((bed, count)) => Beds {
    kind: "bed",
    count,
    topic: bed.name,
  }))

  Room { name, sleeps: room.sleeps, beds }
}

fn hotel_of(world: World) -> Hotel {
  Hotel {
    name: "Inn",
    currency_code: if world.is_in_dollars { "USD" } else { none },
    amenities: world.amenities.map(amenity => Amenity {
      name: "amenity",
      topic: topic_of(amenity.scope),
      available: amenity.available,
      location: amenity.location,
      months: if amenity.available { months_of(amenity.scope.span) } else { none },
      rooms: names_of(amenity.scope.rooms),
    }),
    fees: world.fees.map(fee => Fee {
      name: "fee",
      topic: topic_of(fee.scope),
      amount: Money.units(fee.sum),
      period: fee.period.map(period => "{period.name}"),
      mandatory: fee.mandatory,
      location: fee.location,
      months: months_of(fee.scope.span),
      rooms: names_of(fee.scope.rooms),
    }),
    rooms: [room_of("A", world.rooms.0), room_of("B", world.rooms.1)],
  }
}

// What the records say of one room in one month, and the records that say it. There's no Answer if
// they don't say.
data Answer { holds: Bool, sources: List<Source> }

// `room` is none where only hotel-wide records apply.
data Cell { room: Room?, at: Size, month: Int, location: Location }

fn is_in(months: Months?, month: Int) -> Bool { months?.list.any(each => each == month) != false }

// Keeps the room's own records if it has any, and otherwise the hotel-wide ones.
fn nearest(found: [(Size, RoomNames?)], room: Room?) -> List<Size> {
  own = found.filter(((_, rooms)) => room is some(one) and rooms?.has(one.name) == true)
  (if own.is_empty() { found.filter(((_, rooms)) => rooms is none) } else { own }).map(
    pair => pair.0
  )
}

fn model_offered(hotel: Hotel, cell: Cell, topic: Str = "x") -> Answer? {
  var found = List<(Size, RoomNames?)>()
  for at, amenity in hotel.amenities {
    if amenity.topic == topic { found.push((at, amenity.rooms)) }
  }

  var open = List<(Size, Location)>(), against = List<Source>(), elsewhere = List<Source>()
  var denied = List<Location>()
  for at in nearest(found, cell.room) {
    amenity = hotel.amenities[at]
    is_open = amenity.available and is_in(amenity.months, cell.month)
    if not amenity.available { denied.push(amenity.location) }
    match (cell.location, amenity.location) {
      (:on_site, :nearby) => if amenity.available { elsewhere.push(:amenity(at)) }
      (:nearby, :on_site) => if is_open { open.push((at, :on_site)) }
      else => if is_open { open.push((at, amenity.location)) } else { against.push(:amenity(at)) }
    }
  }

  if open.any(((_, location)) => not denied.has(location)) {
    return Answer { holds: true, sources: open.map(((at, _)) => :amenity(at)) }
  }

  sources = if against.is_empty() { elsewhere } else { against }
  if not open.is_empty() or sources.is_empty() { none } else { Answer { holds: false, sources } }
}

fn model_bill(hotel: Hotel, topic: Str, cell: Cell) -> List<Size> {
  var found = List<(Size, RoomNames?)>()
  for at, fee in hotel.fees {
    is_here = (fee.location else cell.location) == cell.location
    if fee.topic == topic and is_here and is_in(fee.months, cell.month) {
      found.push((at, fee.rooms))
    }
  }

  nearest(found, cell.room)
}

fn by_fees(holds: Bool, fees: [Size]) -> Answer? {
  if fees.is_empty() { none } else { Answer { holds, sources: fees.map(at => :fee(at)) } }
}

fn model_free(hotel: Hotel, bill: [Size]) -> Answer? {
  by_fees(false, bill.filter(at => hotel.fees[at].amount != 0)) else by_fees(true, bill)
}

fn model_priced_bill(hotel: Hotel, price: Price, cell: Cell) -> List<Size> {
  if (hotel.currency_code else price.currency) != price.currency { return [] }
  model_bill(hotel, "x", cell).filter(at => {
    (hotel.fees[at].period else price.period) == (price.period else hotel.fees[at].period)
  })
}

fn cell_of(hotel: Hotel, promise: Promise, place: Place, month: Int) -> Cell {
  at = if place is :room(room) { room } else { hotel.rooms.size }
  Cell { room: copy hotel.rooms.get(at), at, month, location: promise.location }
}

// The cheapest fee of each room and month that's promised, or none where there's no fee.
fn model_cheapest(hotel: Hotel, promise: Promise) -> List<Money?> {
  :costs(_, price) = promise.assertion else return []
  promise.rooms.places.flat_map(place => promise.season.months.list.map(month => {
    if place is :unlisted(_) { return none }
    bill = model_priced_bill(hotel, price, cell_of(hotel, promise, place, month))
    bill.map(at => hotel.fees[at].amount).min()
  }))
}

// `cheapest` is empty out of season, where a month speaks only for itself.
fn model_costs(hotel: Hotel, price: Price, cell: Cell, cheapest: [Money?]) -> Answer? {
  bill = model_priced_bill(hotel, price, cell)
  if bill.is_empty() and price.period == "stay" and not price.is_lowest {
    nightly = model_priced_bill(hotel, Price { ..price, period: "night" }, cell)
    return by_fees(false, nightly.filter(at => hotel.fees[at].amount != 0))
  }

  amounts = bill.map(at => hotel.fees[at].amount)
  dearest = try amounts.max()
  if not price.is_lowest {
    if dearest == price.amount { return by_fees(true, bill) }
    return by_fees(false, bill.filter(at => hotel.fees[at].amount != price.amount))
  }

  if price.highest is some(top) and dearest > top {
    return by_fees(false, bill.filter(at => hotel.fees[at].amount > top))
  }

  low = bill.filter(at => hotel.fees[at].amount <= price.amount)
  if not low.is_empty() { return by_fees(true, low) }
  if cheapest.any(fee => fee is some(amount) and amount <= price.amount) {
    return by_fees(true, bill)
  }

  if cheapest.any(fee => fee is none) { none } else { by_fees(false, bill) }
}

fn opposite(answer: Answer?) -> Answer? { answer.map(it => Answer { ..it, holds: not it.holds }) }

fn model_answer(hotel: Hotel, assertion: Assertion, cell: Cell, cheapest: [Money?]) -> Answer? {
  priced = match assertion {
    :offered(_) => return model_offered(hotel, cell)
    :free(_) => model_free(hotel, model_bill(hotel, "x", cell))
    :charged(_) => opposite(model_free(hotel, model_bill(hotel, "x", cell)))
    :costs(_, price) => model_costs(hotel, price, cell, cheapest)
    :no_mandatory_fees => {
      bill = Location.all.flat_map(location => {
        model_bill(hotel, "x", Cell { ..cell, location })
          + model_bill(hotel, "y", Cell { ..cell, location })
      })

      return model_free(hotel, bill.filter(at => hotel.fees[at].mandatory))
    }
    :beds(kind, wanted) => {
      var count = 0
      for beds in (try (try cell.room).beds) {
        if (kind else beds.topic) == beds.topic { count += beds.count }
      }

      return Answer { holds: count >= wanted, sources: [:room(cell.at)] }
    }
    :either(features) => {
      answers = features.map(feature => match feature {
        :amenity(topic) => model_offered(hotel, cell, topic)
        :beds(kind, wanted) => model_answer(hotel, :beds(kind, wanted), cell, cheapest)
        :unknown => none
      })

      holds = answers.any(answer => answer?.holds == true)
      if not holds and answers.has(none) { return none }
      deciding = answers.filter_map(answer => answer).filter(answer => answer.holds == holds)
      return Answer { holds, sources: deciding.flat_map(answer => answer.sources) }
    }
    :sleeps(guests) => {
      return Answer { holds: (try (try cell.room).sleeps) >= guests, sources: [:room(cell.at)] }
    }
  }

  // Giving something a price also says that it's there.
  if model_offered(hotel, cell) is some(offered) and not offered.holds {
    against = if priced is some(price) and not price.holds { price.sources } else { [] }
    return Answer { holds: false, sources: against + offered.sources }
  }

  priced
}

// The answers for each month of the year, from January.
fn model_year(hotel: Hotel, promise: Promise, place: Place) -> List<Answer?> {
  cheapest = model_cheapest(hotel, promise)
  List.filled_by(12, index => {
    if promise.has_condition or place is :unlisted(_) { return none }
    cell = cell_of(hotel, promise, place, index + 1)
    others = if is_in(promise.season.months, index + 1) { cheapest[..] } else { cheapest[..0] }
    answer = model_answer(hotel, promise.assertion, cell, others)
    if promise.is_negated { opposite(answer) } else { answer }
  })
}

fn quantify(quantifier: Quantifier, cases: [Bool]) -> Bool {
  if quantifier is :every_one { not cases.has(false) } else { cases.has(true) }
}

// Says whether it holds in one room, with the gaps in the records filled for it or against it.
fn holds_all_year(promise: Promise, year: [Answer?], is_hopeful: Bool) -> Bool {
  if promise.has_loose_amount and not is_hopeful { return false }

  var in_season = List<Bool>(), out_of_season = List<Bool>()
  for index, answer in year {
    if is_in(promise.season.months, index + 1) {
      in_season.push(answer?.holds else is_hopeful)
    } else {
      out_of_season.push(answer?.holds else (not is_hopeful))
    }
  }

  needs_an_end = promise.season.is_exclusive and not out_of_season.is_empty()
  quantify(promise.season.quantifier, in_season) and (not needs_an_end or out_of_season.has(false))
}

fn model_verdict(promise: Promise, years: [List<Answer?>]) -> Verdict {
  [at_worst, at_best] = [false, true].map(is_hopeful => {
    quantify(promise.rooms.quantifier, years.map(year => holds_all_year(promise, year, is_hopeful)))
  }) else panic("two fillings")

  if at_worst { :confirmed } else if at_best { :unconfirmed } else { :contradicted }
}

// A record may be cited if it points the verdict's way in season, or the other way out of an
// "only".
fn is_citable(source: Source, verdict: Verdict, promise: Promise, year: [Answer?]) -> Bool {
  any index, answer in year {
    is_in_season = is_in(promise.season.months, index + 1)
    answer is some(said)
      and said.sources.has(source)
      and (is_in_season or promise.season.is_exclusive)
      and (said.holds == is_in_season) == (verdict is :confirmed)
  }
}

fn expect_agreement(hotel: Hotel, promise: Promise) {
  years = promise.rooms.places.map(place => model_year(hotel, promise, place))
  verdict = model_verdict(promise, years)
  judgment = judge.judge(hotel, promise)
  expect (promise, judgment.outcome.verdict) == (promise, verdict)

  var places = List<Place>(), deciding = List<List<Answer?>>()
  for at, year in years {
    if model_verdict(promise, [year]) != verdict { continue }
    places.push(promise.rooms.places[at])
    deciding.push(year)
  }

  expect judgment.places == places
  for source in judgment.outcome.evidence {
    expect deciding.any(year => is_citable(source, verdict, promise, year))
  }
}

type Places = both | just_a | just_b | b_and_unlisted | any_room

data Wording {
  rooms: Quantifier,
  places: Places,
  times: Quantifier,
  span: Span,
  is_only: Bool,
  is_negated: Bool,
  location: Location,
}

fn promise_of(wording: Wording, assertion: Assertion) -> Promise {
  places: List<Place> = match wording.places {
    :both => [:room(0), :room(1)]
    :just_a => [:room(0)]
    :just_b => [:room(1)]
    :b_and_unlisted => [:room(1), :unlisted("Loft")]
    :any_room => [:any_room]
  }

  Promise {
    assertion,
    is_negated: wording.is_negated,
    location: wording.location,
    rooms: Rooms { quantifier: wording.rooms, places },
    season: Season {
      quantifier: wording.times,
      months: months_of(wording.span) else months.all_year(),
      is_exclusive: wording.is_only,
    },
  }
}

test "every kind of promise is judged as the model judges it" (
  world: World,
  wording: Wording,
  period: Period?,
  sum: Sum,
  bed: Bed?,
  count: Count,
) {
  price = Price { amount: Money.units(sum), currency: "USD", period: period.map(it => "{it.name}") }
  assertions: List<Assertion> = [
    :offered("x"),
    :free("x"),
    :charged("x"),
    :costs("x", price),
    :costs("x", Price { ..price, period: "stay" }),
    :costs("x", Price { ..price, is_lowest: true }),
    :costs("x", Price { ..price, is_lowest: true, highest: Money.units(max(sum, 1)) }),
    :costs("x", Price { ..price, currency: "EUR" }),
    :no_mandatory_fees,
    :beds(bed.map(it => "{it.name}"), count),
    :sleeps(count),
    :either([:amenity("x"), :amenity("y")]),
    :either([:beds("king", count), :amenity("x"), :beds("sofa", 2)]),
    :either([:unknown, :amenity("x")]),
  ]

  hotel = hotel_of(world)
  for assertion in assertions {
    promise = promise_of(wording, assertion)
    expect_agreement(hotel, promise)
    expect_agreement(hotel, Promise { ..promise, has_condition: true })
    expect_agreement(hotel, Promise { ..promise, has_loose_amount: true })
  }
}
