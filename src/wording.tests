import ./samples

expect listed([]) == "" and listed(["A"]) == "A" and listed(["A", "B", "C"]) == "A, B and C"

const west = 0
const main = 1
const siding = 2
const east = 3
const dock = 5

fn span(track: Size, from: Int, to: Int) -> Span { Span { track, west: from, east: to } }

test "a runaround, and a shove into a facing spur" {
  job = samples.read(samples.station, "on West at 350; A 50; B 50; engine 50")
  moves: List<Move> = [
    :run(:east, [span(main, 0, 200), span(east, 0, 50)]),
    :uncouple(:west, 2),
    :run(:west, [span(siding, 0, 200), span(west, 450, 500)]),
    :run(:east, [span(main, 0, 100)]),
    :couple(:east, main),
    :run(:west, [span(main, 0, 50), span(west, 350, 500)]),
    :run(:east, [span(dock, 0, 50)]),
    :uncouple(:east, 1),
    :run(:west, [span(west, 390, 400)]),
  ]
  expect instructions(job.start, moves) == [
    "Pull east through Main onto East, to spot A B on Main at 100 ft.",
    "Uncouple engine from B, leaving A B on Main at 100 ft.",
    "Run light west through Siding onto West, until clear of switch A.",
    "Run light east onto Main, up to A.",
    "Couple engine to A, picking up A B.",
    "Pull west onto West, until clear of switch A.",
    "Shove east onto Dock, to spot B on Dock at 0 ft.",
    "Uncouple A from B, leaving B on Dock at 0 ft.",
    "Pull west along West, until the rear is 10 ft into West.",
  ]
}

test "a move that can't be made gets no words" {
  job = samples.read(samples.station, "on West at 450; engine 50; on Main at 10; A 50")
  expect instructions(job.start, [:run(:east, [span(main, 0, 11)])]) fails :cars_in_the_way
}
