test "records are matched by any of a topic's phrases, or by its own name" {
  var hotel = records.read(`
    {
      "name": "Inn",
      "currency": "euros",
      "seasons": {"Summer": "dec-feb", "monsoon": "jul"},
      "amenities": [{"name": "Wi-Fi"}, {"name": "Zip line"}, {"name": "Boats"}],
      "fees": [{"name": "Car park fee", "amount": 1, "per": "day"}],
      "rooms": [{"name": "A", "beds": [{"kind": "Twin"}, {"kind": "hammock"}]}]
    }
    `)

  list = phrases.parse(phrases.built_in + "amenity boats: kayak")
  expect assign(edit hotel, list) == ["Zip line", "hammock", "monsoon"]
  expect hotel.seasons.keys() == ["summer"]
  expect hotel.amenities.map(amenity => amenity.topic) == ["wifi", "zip line", "boats"]
  expect hotel.fees[0].topic == "parking" and hotel.fees[0].period == "night"
  expect hotel.rooms[0].beds?.get(0)?.topic == "single"
  expect hotel.currency_code == "EUR"
}
