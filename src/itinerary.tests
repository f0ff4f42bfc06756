import ./samples
import ./sketch { Layout }

test "trailing spurs are served on the way out, and facing ones on the way back" {
  line = "Yard - A 900; Line1 A B 9000 road; Main1 B C 300; Line2 C D 7000 road; Main2 D E 300"
  job = samples.read(
    "Facing1 B - 99; Facing2 D - 99; Trailing2 - E 99; Trailing1 - C 99; {line}; Pass2 D E 300; Tail E - 300; {each("", "Pass1 B C 300")}",
    "on Yard at 0; BOX 50; engine 60",
  )
  chart = Chart.new(job, Layout.new(job), job.finish)
  expect in_order(chart, Sketch.new(job), [0, 1, 2, 3], job.finish) == [3, 2, 1, 0]
}
