// Helpers for the tests that run the whole program on a hotel's folder.

import server/scenarios { CommandResult, run_command, write_file }
import ./main

// The text of a records.json that has these fields besides a name and a currency.
pub fn records_with(fields: Str, name: Str = "Inn", currency: Str = "USD") -> Text {
  "\{\"name\": \"{name}\", \"currency\": \"{currency}\", {fields}}"
}

// Fields that the tests of several rules use.
pub const paid_parking = `"fees": [{"name": "parking", "amount": 25, "per": "night"}]`
pub const resort_fee = `"fees": [{"name": "resort fee", "amount": 35, "per": "night"}]`

pub const one_balcony = `
  "amenities": [{"name": "TV"}, {"name": "balcony", "available": false},
    {"name": "balcony", "rooms": ["Family Suite"]}],
  "rooms": [{"name": "Family Suite"}, {"name": "Twin"}]
  `

pub fn write_hotel(folder: Str, description: Str, records: Str) {
  write_file("{folder}/description.txt", description)
  write_file("{folder}/records.json", records)
}

// Runs the scene on a simulated machine that has the program, and this hotel in the folder h.
pub fn with_hotel(description: Str, records: Str, scene: fn()) {
  scenarios.run(main.main, autostart: false, () => {
    write_hotel("h", description, records)
    scene()
  })
}

pub fn expect_check(description: Str, records: Str, expected: CommandResult) {
  with_hotel(description, records, () => { expect run_command("h") == expected })
}

// Checks a description against records with these fields, and returns each verdict with how it was
// read, in the report's order.
pub fn reported(description: Str, fields: Str) -> Text {
  var report = List<Text>(), verdict = ""
  with_hotel(description, records_with(fields), () => {
    for line in run_command("h --all").stdout.lines() {
      if line.starts_with("h/") { verdict = line.split_in(ascii_set(" ,")).list()[1] }
      if line.strip_prefix("  Read as:") is some(reading) {
        report.push("{verdict}: {reading.trim()}")
      }
    }
  })

  report.join("; ")
}
