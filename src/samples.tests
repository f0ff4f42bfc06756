// Jobs for the tests.
import ./diagram
import ./job { Job }
import ./positions

// Each argument is a file's text, with semicolons between its lines.
pub fn read(tracks: Str, cars: Str, waybills: Str = "") -> Job {
  start = positions.parse(cars.replace(";", "\n"), diagram.parse(tracks.replace(";", "\n")))
  job.parse(waybills.replace(";", "\n"), start)
}

// A runaround, with a spur that trails for an eastbound train and one that faces it.
pub const station =
  "West - A 500; Main A B 200; Siding A B 200; East B - 500; Mill - B 100; Dock A - 100"
