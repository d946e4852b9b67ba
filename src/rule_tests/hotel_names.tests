// The hotel's name, which claims and qualifies nothing.

import server/scenarios { CommandResult, run_command }
import ../folder_helpers { expect_check, with_hotel, write_hotel }
import ../reading_helpers {
  Piece, findings_at, inn, is_found_at_its_position, pieces, suites, understood,
}
import ../records { Hotel }
import ../verdicts { Verdict }

fn inn_called(name: Str) -> Hotel { Hotel { ..inn(), name } }

test "the hotel's whole name claims and qualifies nothing" {
  hotel = inn_called("The Palm Beach Hotel")
  for name in ["The Palm Beach Hotel", "the Palm Beach Hotel", "Palm  Beach\nHotel"] {
    expect understood("Welcome to {name}. {name}’s gym is big.", hotel) == "has gym"
    expect understood("All rooms at {name} have a TV", hotel) == "has tv"
    expect understood("Some of {name}'s suites have a TV", hotel) == "has tv, in some of {suites}"
    expect understood("Near {name}:\n- spa", hotel) == "has spa, nearby"
    expect understood("The Attic\nA TV\n{name}\n\nA gym", hotel) == "has tv, in The Attic; has gym"
    expect understood("{name} accommodates 200 guests", hotel) == ""
    expect understood("A gym, but {name} is closed in winter", hotel) == "has gym"
    expect understood("A gym, near {name}", hotel) == "has gym, nearby"
  }

  expect understood("Deluxe Palm Beach Hotel rooms have a TV", hotel)
    == "has tv, in Deluxe King / Deluxe Twin"
  expect understood(
    "Stay at Smith & Co. No pets. Smith & Co. has a gym.",
    inn_called("Smith & Co."),
  ) == "no pets; has gym"
  expect understood("Free parking at Why Not?", inn_called("Why Not?")) == "no charge for parking"
}

test "the words of the hotel's name are read as usual anywhere else" {
  hotel = inn_called("Palm Beach Hotel")
  expect understood(
    each("A palm beach hotel", "PALM BEACH HOTEL", "Palm Beach", "Palm\n\nBeach Hotel"),
    hotel,
  ) == "has beach"
  expect understood("Rooms by the beach have a TV", hotel)
    == "has tv, in \"rooms by the beach\" (no such room in the records)"
}

test "a room whose name contains the hotel's is still that room" {
  expect understood("The Spa Suite has a TV. The Spa has a gym.", inn_called("The Spa"))
    == "has tv, in Spa Suite; has gym"
  expect understood("The Attic has a TV", inn_called("Attic")) == "has tv, in The Attic"

  // This name is a room's plural, and isn't inside the room's.
  expect understood("Family Suites has a gym", inn_called("Family Suites")) == "has gym"
}

// Each has something that the reader could trip on, and none can be made out of `pieces`.
const hotel_names: List<Text> = [
  "Harbour Suites",
  "The Palm Beach Hotel",
  "Summer Lodge",
  "Garden Inn",
  "Sauna",
  "citizenM",
  "Free Spirit, No. 5",
  "25 Rooms & Parking",
  "Not Only Pets (May-June)",
  "St. Mary's",
  "The Grand Metropolitan Hotel and Conference Centre by the Old Harbour",
]

type HotelName = Int where 0 <= it < hotel_names.size

// The verdicts at a hotel of this name, which stands wherever the description has an @. Each comes
// with how it was read, up to any words that are quoted from the description.
fn verdicts_at(name: Str, description: Str) -> List<(Verdict, Text)> {
  var hotel = records.read(`
    {
      "name": "Inn",
      "amenities": [{"name": "TV", "rooms": ["A"]}, {"name": "beach", "location": "nearby"}],
      "fees": [{"name": "parking", "amount": 4, "months": "sep-may"}],
      "rooms": [{"name": "A", "sleeps": 4}, {"name": "Family Suite", "sleeps": 2}]
    }
    `)

  hotel.name = name
  text = description.replace("@", name)
  findings_at(hotel, text).map(finding => {
    expect is_found_at_its_position(finding.sentence, text)
    expect is_found_at_its_position(finding.words, text)
    (finding.verdict, "{finding.read_as.cut('"').0}")
  })
}

test "the hotel's name changes no verdict in a jumble of phrases" (
  chosen: List<(Piece, Piece, Piece, Bool)>,
  name: HotelName,
) {
  text = chosen
    .map(((a, b, c, is_named)) => {
      "{pieces[a]} {pieces[b]} {pieces[c]}{if is_named { " @" } else { "" }}"
    })
    .join(" ")
  expect verdicts_at(hotel_names[name], text) == verdicts_at("Zed", text)
}

test "the hotel's name changes no verdict in everyday wording" {
  text = each(
    "@ offers free parking.",
    "@'s parking is free.",
    "Parking at @ is free.",
    "Some of the @ rooms have a TV.",
    "Rooms by the beach have a TV. Rooms in the garden at @ have a TV.",
    "@\nA TV\n\nNear @:\n- beach",
    "Welcome to @\nNo parking",
    "Free parking\n@ has a TV",
    "No king bed in Garden @ rooms",
    "Some sunny The @ rooms have a TV",
  )
  for name in hotel_names { expect verdicts_at(name, text) == verdicts_at("Zed", text) }
}

test "a kind of room in the hotel's name doesn't hide a charge" with scenarios {
  records = `
    {
      "name": "Harbour Suites",
      "currency": "USD",
      "fees": [{"name": "parking", "amount": 10}],
      "rooms": [{"name": "Family Suite"}, {"name": "Twin"}]
    }
    `

  stdout = """
    h/description.txt:1:23: contradicted (money), Harbour Suites
      Sentence:  Harbour Suites offers free parking.
      Words:     free parking
      Read as:   no charge for parking
      Record:    fees[0] parking: 10.00 USD

    1 claim in 1 listing: 1 contradicted, 0 unconfirmed, 0 confirmed.

    """
  expect_check("Harbour Suites offers free parking.\n", records, CommandResult {
    exit_code: 1,
    stdout,
  })
}

test "a season or an amenity in the hotel's name means nothing" with scenarios {
  records = `
    {
      "name": "The Palm Beach Hotel",
      "amenities": [{"name": "beach", "location": "nearby"}]
    }
    `
  other_records = `
    {
      "name": "Summer Lodge",
      "currency": "USD",
      "fees": [
        {"name": "parking", "amount": 0, "months": "jun-aug"},
        {"name": "parking", "amount": 10, "months": "sep-may"}
      ]
    }
    `

  stdout = """
    other/description.txt:1:1: contradicted (money), Summer Lodge
      Sentence:  Free parking at Summer Lodge.
      Words:     Free parking
      Read as:   no charge for parking
      Record:    fees[1] parking: 10.00 USD, in Sep-May

    2 claims in 2 listings: 1 contradicted, 0 unconfirmed, 1 confirmed.

    """
  with_hotel("Welcome to the Palm Beach Hotel.\nThe beach is nearby.\n", records, () => {
    write_hotel("other", "Free parking at Summer Lodge.\n", other_records)
    expect run_command("h other") == CommandResult { exit_code: 1, stdout }
  })
}
