// Passes `check` every text that's made of up to `max_count` of the pieces, with any repeats.
pub fn each_text(pieces: [Str], max_count: Size, check: fn(Str)) {
  for count in 0..=max_count {
    for choices in 0..pieces.size.pow(count) {
      var text = ""
      for place in 0..count {
        text.add(pieces[choices / pieces.size.pow(place) % pieces.size])
      }

      check(text)
    }
  }
}

test "every text of a few pieces is made once" {
  var texts = List<Text>()
  each_text(["a", "bc"], 2, text => texts.push(text))
  expect texts == ["", "a", "bc", "aa", "bca", "abc", "bcbc"]
}
