# Notes

## Open questions about the spec
- Where does a collected car go? A waybill may name a track, or `train` for a car that leaves with
  the engine.
- Where does the engine end up? The spec doesn't say, but without a rule it could pull a car into a
  dead end and be trapped behind it. It finishes on the track where it began, unless it has a
  waybill of its own.
- May a car with no waybill be moved? Yes, to get at another, and it's then put back on its track.

## Rules that must always hold
1. A car moves only while it's coupled to the engine.
2. The train never runs through a standing car, off the end of a track, or onto a track that isn't
   joined to its own. So a trapped car comes out only after those in front of it, and a runaround
   is used only when the cars left standing clear both ends.
3. No track holds more than fits, and every car that's left standing is clear of the switches.
4. No car is lost or appears twice.
5. Every car ends where its waybill says, or is reported with the obstacle.
6. No car is left astray: one that isn't delivered ends on the track where it began, or in the
   train if it began there.
