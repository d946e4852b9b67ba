import ./topics

fn findings_of(description: Str) -> List<Finding> {
  list = phrases.parse(phrases.built_in)
  var hotel = records.read(`
    {
      "name": "Inn",
      "amenities": [{"name": "TV"}, {"name": "TV", "available": false, "rooms": ["B"]}],
      "rooms": [{"name": "A"}, {"name": "B"}]
    }
    `)

  _ = topics.assign(edit hotel, list)
  check(Listing { file: "inn.txt", description, hotel }, list)
}

test "a finding has the sentence, its words and the record" {
  [gym, tv] = findings_of("A gym.\r\nCafé?  Enjoy a Television!") else panic("two claims")
  expect gym.verdict == :unconfirmed and gym.records == [] and gym.rooms == []
  expect tv.verdict == :contradicted and tv.rooms == ["B"]
  expect (tv.sentence.text, tv.sentence.line, tv.sentence.column) == ("Enjoy a Television!", 2, 8)
  expect (tv.words.text, tv.words.line, tv.words.column) == ("Television", 2, 16)
  expect tv.records == [CitedRecord { path: "amenities[1]", says: "TV: not available, for B" }]
}

test "money comes first, then contradictions, and ties keep their order" (
  kinds: List<(Verdict, Bool)>,
) {
  sample = findings_of("gym")[0]
  var given = List<Finding>()
  for at, (verdict, is_about_money) in kinds {
    given.push(Finding { ..sample, verdict, is_about_money, file: "{at}" })
  }

  var expected = List<Finding>()
  for money in [true, false] {
    for verdict in [Verdict.contradicted, Verdict.unconfirmed] {
      expected.extend(
        given.filter(finding => finding.is_about_money == money and finding.verdict == verdict)
      )
    }
  }

  expected.extend(given.filter(finding => finding.verdict is :confirmed))
  put_money_first(edit given)
  expect given == expected
}
