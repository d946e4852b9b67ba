import ./records { Room }
import ./wording

fn inn() -> Hotel {
  names = [
    "Standard Double", "Deluxe King", "Deluxe Twin", "Family Suite", "Spa Suite", "The Attic",
  ]
  Hotel { name: "Inn", rooms: names[..].map(name => Room { name }) }
}

// How each promise in a description is understood, with semicolons between them.
fn understood(description: Str) -> Text {
  hotel = inn()
  statements = read(description, hotel, phrases.parse(phrases.built_in))
  statements.map(statement => wording.promise_text(statement.promise, hotel)).join("; ")
}

fn quoted(description: Str) -> Text {
  statements = read(description, inn(), phrases.parse(phrases.built_in))
  statements.map(statement => description[statement.words.start..statement.words.end]).join("|")
}

const unclear = "with a condition or unclear wording"

test "amenities" {
  expect understood("We have a swimming pool and Wi-Fi.") == "has pool; has wifi"
  expect understood("A pool table and a pool-side view. Need parking?") == ""
  expect understood("A smoke-free hotel") == "no smoking"
  expect quoted("Sadly there is no heated  Pool, but a gym.") == "no heated  Pool|gym"
}

test "negation" {
  expect understood(
    each(
      "No pool",
      "We don’t have a pool",
      "The pool is not available",
      "Pool: no",
      "The pool is closed",
    )
  ) == "no pool"
  expect understood(
    each(
      "The pool is never closed",
      "Don't miss our pool",
      "A pool, and you will not want to leave",
    )
  ) == "has pool"
  expect understood("Not only a pool but also a gym") == "has pool; has gym"
  expect understood(each("No glass in the pool", "The pool is not heated")) == "has pool, {unclear}"
  expect understood("No pool parties") == "no pool, {unclear}"
}

test "negation along a list" {
  expect understood("No pool, gym or sauna") == "no pool; no gym; no sauna"
  expect understood("We have neither a pool nor a gym") == "no pool; no gym"
  expect understood("No parties or pets") == "no pets"
  expect understood("Pets and smoking are not allowed") == "no pets; no smoking"
  expect understood(
    each("No pool, but a gym", "No pool, gym", "No pool and a gym", "No pool; a gym")
  ) == "no pool; has gym"
  expect understood("We have a gym and pets are not allowed") == "has gym; no pets"
}

test "nearby" {
  expect understood(
    each("Parking nearby", "Off-site parking", "Parking, which is nearby", "Parking is not far")
  ) == "has parking, nearby"
  expect understood("Parking, and the station is nearby") == "has parking"
  expect understood("The pool is a short walk from the beach") == "has pool; has beach, nearby"
  expect understood("Close to shops, the beach and a spa") == "has beach, nearby; has spa, nearby"
  expect understood("Nearby: beach, spa") == "has beach, nearby; has spa, nearby"
  expect understood("A gym and a spa are nearby") == "has gym, nearby; has spa, nearby"
  expect understood("No parking on site, but there is parking nearby")
    == "no parking; has parking, nearby"
}

test "conditions" {
  expect understood("A crib on request") == "has crib, in some rooms"
  expect understood(each("The pool is closed on Mondays", "On Mondays, the pool is closed"))
    == "no pool, in some rooms, {unclear}"
}
