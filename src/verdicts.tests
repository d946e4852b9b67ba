fn yes(room: Size) -> Outcome { decided(true, [:room(room)]) }

fn no(room: Size) -> Outcome { decided(false, [:room(room)]) }

test "all fails on one exception, and cites only the exceptions" {
  expect combine(:every_one, [yes(0), unconfirmed(), no(2), no(2)]) == no(2)
  expect combine(:every_one, [yes(0), unconfirmed()]) == unconfirmed()
  expect combine(:every_one, [yes(0), yes(1)]) == decided(true, [:room(0), :room(1)])
}

test "some needs one example, and fails only if every case does" {
  expect combine(:at_least_one, [no(0), unconfirmed(), yes(2)]) == yes(2)
  expect combine(:at_least_one, [no(0), unconfirmed()]) == unconfirmed()
  expect combine(:at_least_one, [no(0), no(1)]) == decided(false, [:room(0), :room(1)])
}

test "no record decides nothing" {
  expect combine(each(Quantifier.all), []) == unconfirmed()
  expect decided(each(true, false), []) == unconfirmed()
  expect unconfirmed().negated() == unconfirmed()
}

test "not all is the same as some not" (cases: List<Outcome>) {
  expect combine(:every_one, cases).negated()
    == combine(:at_least_one, cases.map(case => case.negated()))
}
