fn keys(text: Str) -> Text { tokens(text).map(token => token.key).join("|") }

fn sentences_of(text: Str) -> List<Sentence> { sentences(text, tokens(text)) }

fn split(text: Str) -> Text {
  sentences_of(text).map(sentence => text[sentence.start()..sentence.end()]).join("|")
}

expect keys("Don’t pay $1,200.50, Wi-Fi - 10am") == "don't|pay|$|1,200.50|,|wi|fi|-|10|am"
expect keys("CAFE\u{301}\u{a0}20€") == "café|20|€"
expect tokens("smoke-free and free").map(token => token.is_joined) == [false, true, false, false]

expect split("") == ""
expect split("No pool. free gym! Why? Yes.No") == "No pool.|free gym!|Why?|Yes.|No"

expect split("It's $4.50, approx. 5 min from St. Ives at 9 a.m. daily.")
  == "It's $4.50, approx. 5 min from St. Ives at 9 a.m. daily."

expect split("We say \"no pets.\" (Really.) Sorry... Bye")
  == "We say \"no pets.\"|(Really.)|Sorry...|Bye"

expect split("Free WiFi\r\nPool\n- gym\n\nspa") == "Free WiFi|Pool|- gym|spa"
expect split("Parking is not\nfree") == "Parking is not\nfree"

expect not split("Set among the pines above the bay, our heated pool is open from\nJune.")
  .contains("|")

expect sentences_of("A\nB\n \nC").map(sentence => sentence.starts_paragraph) == [true, false, true]

test "every token is in one sentence, in order" (text: Text) {
  all = tokens(text)
  expect sentences_of(text).flat_map(sentence => sentence.tokens) == all
  for at, token in all {
    expect token.start < token.end and text.slice(token.start, token.end) is not none
    if at > 0 { expect all[at - 1].end <= token.start }
  }
}
