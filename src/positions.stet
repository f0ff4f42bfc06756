// Reads the cars file. A line such as "on Main at 120" begins a cut whose west end is 120 feet from
// the west end of Main. The lines below it name its cars, from west to east, with their lengths.
import ./diagram { Diagram, TrackId }
import ./footprint { Span }
import ./lines { Feet, Line, Mistake }
import ./railroad { Car, Cut, Railroad, total_length }

// A cut as it's written, which may not fit.
data Entry { heading: Line, track: TrackId, at: Feet, cars: List<Car> = [] }

pub fn parse(text: Str, diagram: Diagram) -> Railroad {
  var entries = parse_entries(text, diagram)
  index = entries.find_where(entry => entry.cars.any(car => car.is_engine()))
    else fail Mistake { line: none, message: "no car is named engine" }
  train_entry = entries.remove(index)
  train = train_entry.to_cut(diagram)
  var start = Railroad.new(diagram, train) catch refusal {
    if refusal is not :out_of_service { panic("the train fits, and has the engine") }
    name = diagram.tracks[train.span.track].name
    fail train_entry.heading.mistake("the train begins on {name}, so it can't be closed")
  }

  for entry in entries {
    cut = entry.to_cut(diagram)
    start.place(cut) catch _ {
      other = start.standing.first_where(each => each.span.overlaps(cut.span)) else train
      fail entry.heading.mistake("these cars overlap the cut with {other.cars[0].name}")
    }
  }

  start
}

fn parse_entries(text: Str, diagram: Diagram) -> List<Entry> {
  var entries = List<Entry>(), names = Set<Text>()
  for line in lines.split(text) {
    match line.words {
      ["on", name, "at", feet] => {
        track = diagram.find(name) else fail line.mistake("there's no track named {name}")
        if diagram.tracks[track].is_road {
          fail line.mistake("{name} is a road track, so no cut can begin on it")
        }

        entries.push(Entry { heading: line, track, at: line.feet(feet) })
      }
      [name, length] if name != "on" => {
        if entries.is_empty() {
          fail line.mistake("expected `on TRACK at FEET` before any car")
        }

        if names.has(name) { fail line.mistake("there's already a car named {name}") }
        names.add(name)
        entries[entries.size - 1].cars.push(Car { name, length: line.length(length) })
      }
      else => fail line.mistake("expected `on TRACK at FEET`, or a car's name and length")
    }
  }

  entries
}

fn Entry.to_cut(self, diagram: Diagram) -> Cut {
  if @cars.is_empty() { fail @heading.mistake("no cars are listed below this line") }
  track = diagram.tracks[@track]
  east = @at + total_length(@cars)
  if east > track.length {
    fail @heading.mistake("these cars reach to {east} ft, but {track.name} is {track.length} ft")
  }

  Cut { span: Span { track: @track, west: @at, east }, cars: @cars }
}
