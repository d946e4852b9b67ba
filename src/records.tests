fn refusal(fields: Str) -> Text {
  _ = read("\{\"name\": \"Inn\", {fields}}") catch e { return e.message }
  "accepted"
}

test "records are read with their defaults" {
  hotel = read(`
    {
      "name": "Inn",
      "amenities": [{"name": "pool", "months": "jun-aug"}],
      "fees": [{"name": "parking", "amount": 12.5, "rooms": ["Attic"]}],
      "rooms": [{"name": "Attic", "beds": [{"kind": "king"}]}]
    }
    `)

  expect hotel.amenities[0].is_open(6) and not hotel.amenities[0].is_open(5)
  expect hotel.amenities[0].location == :on_site
  expect hotel.fees[0].amount == 12.50 and hotel.fees[0].applies(:on_site, 1)
  expect hotel.rooms[0].sleeps is none
  expect hotel.rooms[0].beds?.size == 1
}

test "a mistake in the records is refused, with where it is" {
  expect refusal(`"amenities": [{"name": "pool", "month": "jun"}]`)
    == "amenities[0].month: line 1: month isn't allowed here. Did you mean months?"
  expect refusal(`"amenities": [{"name": "pool", "months": "summer"}]`)
    == "amenities[0].months: must be months, such as jun-aug or apr, nov-feb"
  expect refusal(`"amenities": [{"name": "pool", "months": "jun", "available": false}]`)
    == "amenities[0]: give the months when it's open, in a record that's available"
  expect refusal(`"amenities": [{"name": "pool", "rooms": []}]`)
    == "amenities[0].rooms: can't be empty: leave it out to cover every room"
  expect refusal(`"fees": [{"name": "pool", "amount": -1}]`) == "fees[0].amount: can't be negative"
  expect refusal(`"fees": [{"name": "pool", "amount": 0.001}]`)
    == "fees[0].amount: must have at most 2 digits after the point"
  expect refusal(`"fees": [{"name": "pool", "amount": 1, "rooms": ["Loft"]}]`)
    == `fees[0]: no room is called "Loft"`
  expect refusal(`"rooms": [{"name": "Loft"}, {"name": "Loft"}]`)
    == `rooms[1]: another room is called "Loft"`
  expect refusal("\n]") == "must be JSON, but has a syntax error at line 2, column 1"
}
