# Notes

## Open questions about the spec
None.

## Rules that must always hold
1. A car moves only while it's coupled to the engine.
2. The train never runs through a standing car, off the end of a track, or onto a track that isn't
   joined to its own. So a trapped car comes out only after those in front of it, and a runaround
   is used only when the cars left standing clear both ends.
3. No track holds more than fits, and every car that's left standing is clear of the switches.
4. No car is lost or appears twice.
5. Every car ends where its waybill says, or is reported with the obstacle.
6. No car is left astray: one that isn't delivered ends on the track where it began, or in the
   train if it began there.
7. No line is silently ignored because a name in it begins with `#` and a digit.
8. Every obstacle is true, and a car that's named as trapping another is enough by itself to stop it.
9. No list crosses a road track with a car ahead of the engine, or while cars stand on another road
   track.
10. No part of the train ever enters a closed track.
11. The same input always gives the same switchlist, on a fast machine or a slow one.

## Other rules
- A waybill may name a track, or `train` for a collected car that leaves with the engine.
- The engine finishes on the track where it began, unless it has a waybill of its own.
- A car with no waybill may be moved, to get at another, and is then put back on its track.
- The planner adds deliveries for as long as it finds any and has steps left for the day, and needn't
  trade one for another. Another choice might deliver more cars, or get the engine to its finish.
- Giving up on a car is better than a long wait. A day of up to six towns and 50 cars is answered in
  about a minute at the default effort, with the work that was found.
- A plain line of up to 20 towns is worked in about one trip out and back.
- A track that's the only way to other work, such as a switchback's tail, gets its cars after that
  work is done.
- Cars are never left across a switch, even for a moment. The train itself may reach across any
  number of them while it works, but it starts and finishes in the clear on one track.
- Nothing can be turned, so a diagram can't have a wye or a reversing loop, and one in which going
  east leads back to the same track is refused.
- A switch with no track on one of its sides is refused, since it's probably misspelled.
- A track can't be named `train`, and a car can't be named `on`. Names are case-sensitive.
- A line, and so a comment, ends at LF, CR LF, CR or any other of Unicode's line endings.
- A length or a position is at most 1,000,000,000 ft, so that sums can't overflow.
- A waybill names a track and not a spot on it. A car that's put back may stand elsewhere on its
  track, or in another order.
- When a track hasn't room for all its cars, those listed later in the cars file are turned away
  first, with the train's cars counting as the first listed. A car whose staying put would crowd
  out another is turned away last.
- If no way is found to get the train to its finishing track, it does the work that it can, ends on
  the track where it began, and the engine is reported with the obstacle.
- If no one car traps a car, those named in its obstacle are the ones that begin or end on one route
  that would do for it alone, with no detours. Those on any other routes aren't named.
- A trapping car is named with the track where it begins, or else where it ends, preferring one
  that's on that route.
- A car is said to trap another only once every move of the two has been tried. That stops at five
  million steps, whatever the effort, so on a line of hundreds of tracks a trap could go unnamed.
- With no road track, a town whose runaround and tail are shorter than the train is still worked in
  full. If the cars picked up on the way would make that too hard, the train goes there first, past
  other work. With road tracks, the search may give up on such a town, and the train then turns
  back before it.
- Any car may be shoved for any distance or used to reach another, subject to the road rules, and
  the engine may finish in the middle of its train.
- A word after `road` is a mistake, unless it begins a comment.
- Cars that are left on a road track stand at the end that the train leaves by.
- A train that reaches over both switches of a road track has crossed it. It may back up without
  crossing again, so long as its rear hasn't yet come onto the road track.
- If the only way to deliver a car has the train reach over a whole road track, and depends on just
  where other cars stand, the car is reported as given up on, whatever the effort.
- A car that stands on a closed track and is billed elsewhere has no effect on the plan, but it's
  reported, and the exit code is 1.
- A car that's on one closed track and billed to another is reported with the one it's billed to.
- A car that's billed to the closed track where it already stands is delivered.
- A car that's billed to a closed track may still be moved to get at another, and is then put back.
