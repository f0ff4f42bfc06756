const station = """
  West    -  A  900
  Main    A  B  400
  Siding  A  B  380
  East    B  -  900
  """

test "a switch joins the tracks on its two sides, and not those on one side" {
  diagram = parse(station)
  expect diagram.tracks[2] == Track { name: "Siding", west: "A", east: "B", length: 380 }
  expect diagram.tracks_beyond(0, :east) == [1, 2] and diagram.tracks_beyond(3, :west) == [1, 2]
  expect diagram.tracks_beyond(1, :east) == [3] and diagram.tracks_beyond(1, :west) == [0]
}

test "two dead ends aren't joined" {
  diagram = parse(station)
  expect diagram.tracks_beyond(0, :west).is_empty() and diagram.tracks_beyond(3, :east).is_empty()
}

expect parse("Main - - 9\nSpur - 9") fails Mistake { line: 2, .. }
expect parse("Main - - 0") fails Mistake { line: 1, .. }
expect parse("train - - 9") fails Mistake { line: 1, .. }

expect parse("Main - - 9\nMain - - 9") fails Mistake {
  line: 2,
  message: "there's already a track named Main",
}

expect parse("Main - A 9\nSpur - A 9") fails Mistake {
  line: 1,
  message: "no track lies east of switch A (write - for a dead end)",
}

expect parse("Up A B 9\nDown B A 9") fails Mistake {
  line: 1,
  message: "going east from Up leads back to it",
}

expect parse("Ring A A 9") fails Mistake { line: 1, .. }

test "a fifth word marks a road track" {
  diagram = parse("road - A 9\nLine A B 9 road # to town\nEast B - 9 # road")
  expect diagram.tracks.map(track => track.is_road) == [false, true, false]
}
