import ./diagram
import ./lines { Mistake }
import ./positions

fn read(waybills: Str) -> Job {
  tracks = diagram.parse("Main - A 500\nSpur A - 100")
  parse(waybills, positions.parse("on Spur at 0\nHOP 40\non Main at 0\nBOX 50\nengine 60", tracks))
}

fn routes(job: Job) -> List<(Text, Place, Place)> {
  job.shipments.map(each => (each.car.name, each.origin, each.destination))
}

test "without waybills, everything stays where it is" {
  job = read("")
  expect routes(job)
    == [("engine", :train, :train), ("BOX", :train, :train), ("HOP", :track(1), :track(1))]
  expect job.finish == 0
}

test "waybills drop off, collect, and send the train on" {
  job = read("BOX to Spur\nHOP to train\nengine to Spur")
  expect routes(job)
    == [("engine", :train, :train), ("BOX", :train, :track(1)), ("HOP", :track(1), :train)]
  expect job.finish == 1
}

expect read("BOX Spur") fails Mistake { line: 1, .. }
expect read("engine to train") fails Mistake { line: 1, .. }
expect read("CAB to Spur") fails Mistake { line: 1, message: "there's no car named CAB" }
expect read("BOX to Yard") fails Mistake { line: 1, message: "there's no track named Yard" }

expect read("BOX to Spur\nBOX to Main") fails Mistake {
  line: 2,
  message: "there's already a waybill for BOX",
}
