# Notes

## Open questions about the spec
None.

## Rules that must always hold
1. A car moves only while it's coupled to the engine.
2. The train never runs through a standing car, off the end of a track, or onto a track that isn't
   joined to its own. So a trapped car comes out only after those in front of it, and a runaround
   is used only when the cars left standing clear both ends.
3. No track holds more than fits, and no car is left standing across a switch, even for a moment.
4. No car is lost or appears twice.
5. Every car ends where its waybill says, or is reported with the obstacle.
6. No car is left astray: one that isn't delivered ends on the track where it began, or in the
   train if it began there.
7. No line is silently ignored because a name in it begins with `#` and a digit.
8. Every obstacle is true, and a car that's named as trapping another is enough by itself to stop it.
9. No list crosses a road track with a car ahead of the engine, or while cars stand on another road
   track.
10. No part of the train ever enters a closed track.
11. The same input always gives the same switchlist, on a fast machine or a slow one.

## Other rules
### The files
- A switch with no track on one of its sides is refused, since it's probably misspelled.
- A word after `road` is a mistake, unless it begins a comment.
- A track can't be named `train`, and a car can't be named `on`. Names are case-sensitive.
- A line, and so a comment, ends at LF, CR LF, CR or any other of Unicode's line endings.

### The moves
- The train may reach across any number of switches while it works, and may use any car to reach
  another. The engine may finish in the middle of its train.
- A track that's the only way to other work, such as a switchback's tail, gets its cars after that
  work is done.
- With no road track, a town whose runaround and tail are shorter than the train is still worked in
  full. If the cars picked up on the way would make that too hard, the train goes there first, past
  other work.
- Cars that are left on a road track stand at the end that the train leaves by.
- A train that reaches over both switches of a road track has crossed it. It may back up without
  crossing again, so long as its rear hasn't yet come onto the road track.

### The cars that aren't delivered
- When a track hasn't room for all its cars, those listed later in the cars file are turned away
  first, with the train's cars counting as the first listed. A car whose staying put would crowd
  out another is turned away last.
- The route whose cars are named in an obstacle is one that would do for the reported car alone, with
  no detours. A car that's in the way is named with the track where it begins, or else where it ends,
  preferring one that's on that route.
- A car that's billed to a closed track is delivered if it already stands there. Otherwise it's
  reported with that track, even if it stands on another closed one. It may still be moved to get at
  another car, and is then put back.
