import ./diagram

fn read(text: Str) -> Railroad { parse(text, diagram.parse("Main - A 500\nSpur A - 100")) }

test "the cut with the engine is the train, and the rest are standing" {
  start = read("on Spur at 60\nHOP 40\non Main at 10\nBOX 50\nengine 60")
  expect start.train == [Car { name: "BOX", length: 50 }, Car { name: "engine", length: 60 }]
  expect start.footprint.spans == [Span { track: 0, west: 10, east: 120 }]
  expect start.standing == [
    Cut { span: Span { track: 1, west: 60, east: 100 }, cars: [Car { name: "HOP", length: 40 }] },
  ]
}

const light_engine = "on Main at 0\nengine 60\n"

expect read("") fails Mistake { line: none, message: "no car is named engine" }
expect read("engine 60") fails Mistake { line: 1, .. }
expect read("on Yard at 0") fails Mistake { line: 1, message: "there's no track named Yard" }
expect read("{light_engine}on Spur") fails Mistake { line: 3, .. }
expect read("{light_engine}on Spur at 0") fails Mistake { line: 3, .. }
expect read("{light_engine}BOX 0") fails Mistake { line: 3, .. }

expect read("{light_engine}engine 50") fails Mistake {
  line: 3,
  message: "there's already a car named engine",
}

expect read("{light_engine}on Spur at 51\nBOX 50") fails Mistake {
  line: 3,
  message: "these cars reach to 101 ft, but Spur is 100 ft",
}

expect read("{light_engine}on Main at 59\nBOX 50") fails Mistake {
  line: 3,
  message: "these cars overlap the cut with engine",
}

expect read("{light_engine}on Spur at 0\nBOX 50\non Spur at 49\nHOP 40") fails Mistake {
  line: 5,
  message: "these cars overlap the cut with BOX",
}
