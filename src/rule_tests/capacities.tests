// Counts of beds and guests.

import server/scenarios
import ../folder_helpers { reported }
import ../reading_helpers { expect_understood, suites, understood }

test "beds" {
  expect understood(each("The Attic has two queen beds", "The Attic: 2 x queen-size beds"))
    == "has 2 queen beds, in The Attic"
  expect understood("Every room has a king bed and a sofa bed") == "has 1 king bed; has 1 sofa bed"
  expect understood("Suites have 3 comfortable beds") == "has 3 beds, in {suites}"
  expect understood("Sink into a king bed") == "has 1 king bed, in some rooms"
  expect understood("All rooms have a king bed or two twin beds")
    == "has 1 king bed or 2 single beds"
  expect understood("No rooms have bunk beds") == "doesn't have 1 bunk bed"
  expect understood("Stay in bed") == ""
}

test "occupancy" {
  for text in [
    "The Attic sleeps four",
    "The Attic sleeps 2-4",
    "The Attic is ideal for up to 4 guests",
    "The Attic accommodates 2 adults and 2 children",
    "The Attic is snug. Maximum occupancy: 4",
  ] {
    expect understood(text) == "sleeps 4, in The Attic"
  }

  expect understood("Suites sleep up to 6") == "sleeps 6, in some of {suites}"
  expect understood(each("All suites sleep up to 6", "Suites sleep 6")) == "sleeps 6, in {suites}"
  expect understood("Rooms sleep 2, and some sleep 3") == "sleeps 2; sleeps 3, in some rooms"
  expect understood("Sleeps 4") == "sleeps 4, in some rooms"
  expect understood(each("The ballroom accommodates 200 guests", "The hall is big. It fits 200."))
    == ""
  expect understood("Breakfast for two guests is included") == "no charge for breakfast"
}

test "no adjective or link changes a count of beds or guests" {
  count = each("three", "3")
  for adjectives in ["large", "extra-long", "big comfortable", "big, comfy", "luxury Italian"] {
    for beds in ["queen beds", "beds"] {
      text = "The Attic has {count} {adjectives} {beds}."
      expect_understood(text, "has 3 {beds}, in The Attic")
    }
  }

  for link in [" and", ",", ", plus", " +", " with"] {
    expect_understood("The Attic sleeps 2 adults{link} {count} children.", "sleeps 5, in The Attic")
  }
}

test "a number that measures or counts something else isn't a count of beds" {
  for words in ["6 ft", "180 centimetre", "5-star", "2 desks,", "2 large windows,", "1 shower,"] {
    expect (words, understood("The Attic has {words} king beds"))
      == (words, "has 1 king bed, in The Attic")
  }

  expect understood("The Attic sleeps 4 guests, 2 children").starts_with("sleeps 4,")
}

test "a count of beds or guests isn't lost on the way" with scenarios {
  rooms = `"rooms": [{"name": "Twin", "sleeps": 2, "beds": [{"kind": "single", "count": 2}]}]`
  expect reported("The Twin has three large single beds.", rooms)
    == "contradicted: has 3 single beds"
  expect reported("The Twin sleeps 2 adults, 2 children.", rooms) == "contradicted: sleeps 4"
}

test "the hotel's number of guests is a claim only where rooms are mentioned" {
  subject = each("We", "The hotel", "Our hotel", "This small hotel", "The property", "In June we")
  for rest in [
    "can accommodate 40 guests",
    "sleeps up to 40",
    "can welcome 40 people",
    "can comfortably accommodate 30 adults and 10 children",
    "has a garden and sleeps 40",
  ] {
    said = "{subject} {rest}"
    for opening in ["", "The Attic is snug. ", "The Attic is snug.\n\nGroups:\n"] {
      expect_understood("{opening}{said}.", "")
    }
  }

  for text in ["{subject} can sleep 5 in the Attic.", "The Attic\n{subject} can sleep 5."] {
    expect (text, understood(text).starts_with("sleeps 5, in The Attic")) == (text, true)
  }
}
