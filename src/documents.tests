fn cited(text: Str) -> List<Text> {
  Document("d", text).passages.map(passage => "{passage.place()}: {passage.text}")
}

test "paragraphs end at blank lines and at paragraph numbers" {
  text = "Title\n\n[0001] A gel\n  with salt\n[12] as cited.\n[0002]\n\nA foam.\n\nTitle\n"
  expect cited(text) == [
    "line 1: Title",
    "[0001], line 3: A gel with salt [12] as cited.",
    "[0002], line 8: A foam.",
  ]
  expect cited(" \n\n").is_empty()
}

test "a long paragraph is cut between sentences, and never inside a range" {
  first = "Water {"and water ".repeat(70)}is 5 wt. % to 9 wt. %, e.g. Evian."
  expect cited("[0007] {first}\nSalt is next. So is sugar.")
    == ["[0007], line 1: {first}", "[0007], line 2: Salt is next. So is sugar."]
}

test "no word is lost or moved" (gaps: List<u8>) {
  separators: List<Str> = [" ", ". ", "\n", ".\r\n", "\n\n", "\n[0001] "]
  var text = "", words = List<Text>()
  for at, gap in gaps {
    words.push("W{at}{"x".repeat(Int(gap))}")
    text.add(words[at] + separators[Int(gap) % separators.size])
  }

  kept = Document("d", text).passages.map(passage => passage.text).join(" ")
  expect kept.replace(".", "") == words.join(" ")
}

test "a table with no sentences is cut too, between its rows' ranges" {
  rows = List.filled_by(200, at => "{at} weight percent to 500 weight percent sodium oleate")
  passages = Document("d", rows.join("\n")).passages
  expect passages.size == 6 and passages.all(passage => passage.text.ends_with("sodium oleate"))
}

test "a number that's cited at the start of a line doesn't begin a paragraph" {
  expect cited("[0101] Use the polyols in paragraphs\n[0012] to [0034] of JP-1.\n[0102] Stir.") == [
    "[0101], line 1: Use the polyols in paragraphs [0012] to [0034] of JP-1.",
    "[0102], line 3: Stir.",
  ]
}

test "where its lines wrap changes no passage's words or paragraph" (wraps: [Bool; 40]) {
  paragraphs: List<(Str, Str)> = [
    ("[0101]", "See paragraphs [0012] to [0034], and [0040]."),
    ("[0102]", "It grows along the [001] axis or [110], as in"),
    ("[0103]", "a) the gel, and"),
    ("[0104]", "b) the foam of [0101] above."),
    ("[0107]", "wherein it sets."),
    ("[0200]", "Examples"),
    ("[0300]", "The end."),
  ]
  var text = "", count = 0
  for (number, body) in paragraphs {
    text.add("\n{number}")
    for word in body.words() {
      text.add("{if wraps[count] { "\n" } else { " " }}{word}")
      count += 1
    }
  }

  expect Document("d", text).passages.map(passage => "{passage.paragraph else ""} {passage.text}")
    == paragraphs.map(((number, body)) => "{number} {body}")
}
