import ./diagram

const junction = """
  Main  -  A  100
  Lead  A  B   30
  Spur  A  -   80
  East  B  -  100
  """

fn span(track: TrackId, west: Feet, east: Feet) -> Span { Span { track, west, east } }

test "a train rolls across switches and back" {
  tracks = diagram.parse(junction)
  var train = Footprint.new(span(0, 40, 100))
  expect train.roll(tracks, :east, span(1, 0, 30)) and train.roll(tracks, :east, span(3, 0, 10))
  expect train.spans == [span(0, 80, 100), span(1, 0, 30), span(3, 0, 10)]
  expect train.roll(tracks, :west, span(0, 0, 80))
  expect train.spans == [span(0, 0, 60)]
}

test "a train can't jump a gap, leave the diagram or take a track that isn't joined" {
  var train = Footprint.new(span(0, 40, 100))
  ahead = each(span(1, 1, 30), span(2, 0, 81), span(3, 0, 10), span(4, 0, 10), span(0, 0, 40))
  expect not train.roll(diagram.parse(junction), :east, ahead)
  expect train.spans == [span(0, 40, 100)]
}

test "a switch can't be changed under a train" {
  tracks = diagram.parse(junction)
  var train = Footprint.new(span(0, 40, 100))
  expect train.roll(tracks, :east, span(1, 0, 1))
  expect not train.roll(tracks, :east, span(2, 0, 10))
}

test "what's split off is on one track" {
  var train = Footprint.new(span(0, 40, 100))
  expect train.split_off(:east, 60) is none
  expect train.roll(diagram.parse(junction), :east, span(2, 0, 20))
  expect train.split_off(:east, 21) is none
  expect train.split_off(:east, 20) == span(2, 0, 20)
  expect train.split_off(:west, 15) == span(0, 60, 75)
  expect train.spans == [span(0, 75, 100)]
}
