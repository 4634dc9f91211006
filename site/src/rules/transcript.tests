import ./samples

fn text_of(moves: Str, tick: Int) -> Text {
  json.encode(Transcript { moves: samples.moves(moves), tick })
}

test "a paper is saved as its moves and its tick, which later versions have to read" {
  text = `{"moves":["wait",{"sugar":0},"wait"],"tick":1}`
  paper = restore(samples.exam(), text) else panic("that's a fair paper")
  expect paper.moves == samples.moves(". 0 .") and paper.tick == 1
  expect write(paper) == text
}

test "a paper comes back at any tick, even if it's passed or collected" {
  moves = each("", ". 0 . 3", samples.top.key, "0" + " .".repeat(15))
  var paper = Sitting(samples.exam())
  for move in samples.moves(moves) { expect paper.play(move) }
  paper.go_to(each(0, 2, 16))
  expect restore(samples.exam(), write(paper)) == paper
}

test "a paper that's unreadable, or that the rules don't allow, is refused" {
  for text in [
    "",
    "null",
    `{"moves":["wait"]}`,
    `{"moves":["jump"],"tick":0}`,
    text_of(". 0 0", 1),
    text_of("4", 1),
    text_of("-1", 1),
    text_of(". 0", 3),
    text_of(". 0", -1),
    text_of("{samples.top.key} .", 0),
    text_of(" .".repeat(17), 0),
  ] {
    expect restore(samples.exam(), text) is none
  }
}
