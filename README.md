# Switchlist

This command plans a day's work for the conductor of a local freight train. You give it a track
diagram, the cars that stand on it, and the waybills that say where each car must go. It prints a
switchlist, which has the couplings, pulls, shoves and uncouplings that the crew can carry out, in
working order. If a car can't be delivered, it says what's in the way.

## Running it
Build the program, and give it the three files. From the top of this project:

    stet build
    tmp/main examples/millbrook/tracks examples/millbrook/cars examples/millbrook/waybills

That prints the list below. It exits with 1, because one of the day's cars can't be delivered.

    Start on West at 900 ft. Train, west to east: BOX7 FLAT5 engine

     1. Pull east through Main onto East, to spot BOX7 on Main at 250 ft.
     2. Uncouple FLAT5 from BOX7, leaving BOX7 on Main at 250 ft.
     3. Pull east along East, until clear of switch B.
     4. Shove west onto Mill, up to HOP9.
     5. Couple FLAT5 to HOP9, picking up HOP4 HOP9.
     6. Pull east along East, until clear of switch B.
     7. Shove west through Siding onto West, to spot HOP4 on West at 980 ft.
     8. Uncouple HOP9 from HOP4, leaving HOP4 on West at 980 ft.
     9. Pull east onto Main, up to BOX7.
    10. Couple engine to BOX7.
    11. Shove east onto East, until clear of switch B.
    12. Shove west onto Mill, to spot HOP9 on Mill at 65 ft.
    13. Uncouple FLAT5 from HOP9, leaving HOP9 on Mill at 65 ft.
    14. Shove east along East, until clear of switch B.
    15. Shove west through Main onto West, up to HOP4.
    16. Couple FLAT5 to HOP4.
    17. Shove west along West, until clear of switch A.
    18. Shove east onto Dock, to spot BOX7 on Dock at 0 ft.
    19. Uncouple engine from BOX7, leaving BOX7 on Dock at 0 ft.
    20. Shove west along West, until clear of switch A.
    21. Pull east through Main onto East, until clear of switch B.

    Finish on East at 0 ft. Train, west to east: HOP4 FLAT5 engine

    Not delivered:
      FLAT5 to Dock stays in the train: Dock has no room (80 ft, needs 120 ft with the other cars that end there).

Cars are named from west to east, and `at` is the distance from a track's west end to theirs.

The command exits with 0 if everything is delivered, 1 if something isn't, 2 for a mistake in the
input, and 3 if the output can't be written. It has two options. `--closed TRACK`
[takes a track out of service](#closing-a-track), and `--effort N`
[searches N times as long](#how-long-it-takes) before it gives up on a car.

## The three files
Names are single words, lengths are whole feet, and a word that begins with `#` starts a comment.
But if a digit from 0 to 9 directly follows that `#`, as in `#12`, it's a mistake: write `12` for a
name, or `# 12` for a comment. A name such as `No#2` is fine, and so is anything inside a comment.

**Tracks** has a line for each track. It runs from west to east, and each end is at a named switch
or is a dead end (`-`). A train can pass from any track on one side of a switch to any on the other.
The length is what a car can stand on without fouling a switch. A fifth word, `road`, marks a
[road track](#road-tracks), which is the open line between two towns.

    # name  west  east  clear length in feet
    West    -     A     1200
    Main    A     B      300
    Siding  A     B      300
    East    B     -     1200
    Mill    -     B      110
    Dock    A     -       80

Those lines describe the station in the example. Main and Siding make a runaround, where the engine
can get to the other end of its cars.

                   /-- Dock --|
    |-- West -- A ---- Main ------ B -- East --|
                   \-- Siding --/
                     |-- Mill --/

**Cars** lists each cut of coupled cars from west to east, with their lengths. `at` is the distance
from the track's west end to the cut's. The cut with `engine` in it is the train.

    on West at 900
      BOX7    50
      FLAT5   70
      engine  60
    on Mill at 20
      HOP4    45
      HOP9    45

**Waybills** send a car to a track, or to `train` to be taken along. A car with no waybill may be
moved, and is put back. The engine finishes on the track where it began, unless it has a waybill.

    BOX7    to Dock
    FLAT5   to Dock
    HOP4    to train
    engine  to East

## Road tracks
Mark the open line between towns with `road`, and the train runs over it with the engine leading. A
road track has a switch at each end. No cut may begin on one, and no waybill may name one.

The train *crosses* a road track when it was last over the switch at one end, and now runs off the
other end, or couples to a car beyond it.
1. It crosses only with the engine leading, and no car ahead of it. A light engine may cross either
   way.
2. Cars may stand on a road track while the train works a town, but it crosses no other road track
   until they've been picked up.

The train may still run out on a road track, either end first, to clear a switch or to leave or fetch
cars, and come back. To turn back for another town, it first runs around its cars.

This example has two road tracks, and exits with 0:

    tmp/main examples/dockside/tracks examples/dockside/cars examples/dockside/waybills

Its tracks are these:

    # name  west  east  feet
    Yard    -     A      500
    Line1   A     B     9000  road
    Main1   B     C      300
    Dock    B     -      100
    Line2   C     D     7000  road
    Main2   D     E      300
    Pass2   D     E      300
    East    E     -      500

The train begins in the yard:

    on Yard at 0
      FLAT5   55
      BOX7    50
      engine  60

It has one car to deliver on its way east:

    BOX7    to Dock
    engine  to East

BOX7 rides past Dock to the runaround, and is brought back while FLAT5 waits.

    Start on Yard at 0 ft. Train, west to east: FLAT5 BOX7 engine

     1. Pull east through Line1 and Main1 onto Line2, to spot FLAT5 on Main1 at 245 ft.
     2. Uncouple BOX7 from FLAT5, leaving FLAT5 on Main1 at 245 ft.
     3. Pull east through Pass2 onto East, to spot BOX7 on Pass2 at 250 ft.
     4. Uncouple engine from BOX7, leaving BOX7 on Pass2 at 250 ft.
     5. Run light east along East, until clear of switch E.
     6. Run light west through Main2 onto Line2, until clear of switch D.
     7. Run light east onto Pass2, up to BOX7.
     8. Couple engine to BOX7.
     9. Pull west through Line2 onto Main1, up to FLAT5.
    10. Couple engine to FLAT5.
    11. Shove west onto Line1, until clear of switch B.
    12. Shove east onto Dock, to spot BOX7 on Dock at 0 ft.
    13. Uncouple engine from BOX7, leaving BOX7 on Dock at 0 ft.
    14. Shove west along Line1, until clear of switch B.
    15. Pull east through Main1, Line2 and Main2 onto East, until clear of switch E.

    Finish on East at 0 ft. Train, west to east: FLAT5 engine

A train that's longer than a runaround is turned in pieces. One that's going past its last runaround
waits there first, while the engine fetches any cars that have to come back.

## Closing a track
`--closed TRACK` takes a track out of service for the day, with no change to the files. Give it once
for each track. Any track may be closed, even a road track, except the one where the train begins.
Naming that one, or one that isn't in the diagram, is a mistake.

    tmp/main examples/millbrook/tracks examples/millbrook/cars examples/millbrook/waybills --closed Dock

The day is planned as if a closed track, and whatever stands on it, weren't there. The files are
still read against the whole diagram. A switch that's left with no open track on one side isn't a
mistake, and the train just can't pass it.

A car that's billed to a closed track stays where it began, and the other work is done. So that
command exits with 1, and its list ends like this:

    Not delivered:
      BOX7 to Dock stays in the train: Dock is out of service.
      FLAT5 to Dock stays in the train: Dock is out of service.

A car that stands on a closed track and is billed elsewhere is reported in the same way. So is an
engine that's billed to one, and the train then finishes on the track where it began.

## When a car isn't delivered
The car ends on the track where it began, or in the train if it began there, and the list ends with a
line that gives the obstacle. If no way is found to get the train to its finishing track, it does the
work that it can, ends on the track where it began, and the engine is reported in the same way.

| Obstacle | Meaning |
|-|-|
| T is out of service | The car or the engine would have to go to T, or the car stands on it, and T is [closed](#closing-a-track). |
| no track joins A to B | The diagram is in separate pieces. |
| there's no runaround | The engine is on the wrong end of the car, and can't get around it anywhere. |
| T is too short | Even with no other cars about, T would have to be longer. |
| road rules on R prevent it | Even with no other cars about, the road rules stop it. It could be delivered with the marks taken off all the tracks named, and not with one of them left on. |
| T has no room | The car doesn't fit with the others that end up on T. |
| no order of moves gets it past … | It can't be done with the other cars ending where this list leaves them. If any cars trap it (see below), just those are named, and a lack of room is added. Otherwise the cars named are those on one route that it could take. |
| the search gave up | There may be a way. A larger `--effort` may find it (see [Limits](#limits)). |

A car that begins or ends standing on a track *traps* a reported car if it's enough by itself to stop
it: with no other cars about, the two and the engine would fit where they end, yet no order of moves
makes the delivery and leaves that car and the engine where the list does. The engine's own waybill
can be trapped too.

When more than one obstacle is true, they're chosen in this order:
1. "Out of service" comes before any other, and is given alone. The others are judged on the open
   tracks.
2. "No track joins", "no runaround" and "too short" come next. Each is given alone, and is judged as
   if no track were marked `road`.
3. "Road rules" comes next, and is also given alone.
4. "No room", "no order of moves" and "the search gave up" come last. In these, and in what it means to
   trap a car, an order of moves is one that keeps the road rules.

## How long it takes
An ordinary day of up to 20 towns takes a second or two, and a line with 50 stations and 200 waybills
takes about three. With road tracks, a run straight through 40 towns takes a second or two. So does a
day out and back through up to six, if its last runaround and tail each hold the whole train.
Switchbacks, or a town whose runaround and tail are shorter than the train, can make it a few seconds.
Sorting dozens of cars over a short lead can take 15, and a line of 100 towns with pickups for the
yard can take a few minutes.

On a hard day the search runs out of steps, and prints the work that it has found, since giving up on
a car is better than a long wait. With up to six towns and 50 cars that takes 10 to 30 seconds and
about 600 MB, so allow a minute on a slow machine. The steps are counted and not timed, so the list is
the same on any machine. A day gets as many again for each further 50 cars, so a hard one with
hundreds can take many minutes. `--effort N` gives it N times as many, and can take N times the
memory, so `--effort 10` may need several GB.

## Limits
**The files can hide a mistake, and can't describe everything.**
- Only `#` and a digit is refused, so `#B7 50` is a comment. The day is then planned as if that car
  weren't on the track.
- A file that's cut off inside its last number is accepted. If `HOP4 50` is cut to `HOP4 5`, it's read
  as a 5 ft car, and the list may count on room that isn't there.
- Nothing can be turned, so a diagram can't have a wye or a reversing loop. One in which going east
  leads back to the same track is refused.
- A length or a position is at most 1,000,000,000 ft.

**The list may not be the one that a crew would choose.**
- A waybill names a track and not a spot on it, and a car that's put back may stand at another spot,
  or in another order. So a car that's being loaded at a door may be moved off it.
- Without road marks there's no limit on a shove, which may go on for miles.
- The search favors few moves and little running, but doesn't promise the fewest. A line of up to 20
  towns with no road marks is worked in about one trip out and back, which usually runs 2.5 to 3 times
  its length, switching included. A facing spur that's miles from any runaround costs a trip of its
  own, which can double that. After the search has given up on some cars, it may fetch others a trip
  at a time.
- The planner adds deliveries for as long as it finds any and has steps left, but needn't trade one
  for another. Another choice might deliver more cars, or get the engine to its finish.
- If the finishing track is too short for the pickups, the train may leave them and finish there, or
  collect them and go back to where it began. Either is reported, but you can't say which you want.

**The search may give up on a car that a crew could deliver.**
- With road tracks, it may when the train is too long to be turned in a cramped town, and the train
  then turns back before that town.
- With road tracks, it may when the runarounds are few or hold only a few cars, or when the train is
  longer than a road track. So closing a passing track or a tail can turn an easy day into a hard and
  slow one.
- With road tracks, it may when cars stand on the only track through a town, or when a long train has
  to leave its cars and go on alone to a town with no runaround.
- It may when switchbacks and leads hold only a car or two, and there's little room to set others
  aside.
- It may when the train grows to several times the length of the tracks at the far end of the line.
- It always does, whatever the effort, if the only way has the train reach over a whole road track and
  depends on just where other cars stand.

**More effort doesn't always help.**
- A larger `--effort` can take a different course through the day, and now and then delivers less.
- A car is said to trap another only once every move of the two has been tried. That stops at five
  million steps, whatever the effort, so on a line of hundreds of tracks a trap could go unnamed.

## What's proved, and what isn't
The planner, which finds the moves, isn't proved. Its plan is **checked on every run,** before
anything is printed, and one that fails is a bug and stops the program. The checks are what's proved.
They start from the job as it was read, and don't cover the printed words.

First a referee (src/railroad.stet) makes each move, keeping every car's position to the foot. It's
**proved** of any moves that the referee accepts:
- A standing car stays where it is until the train touches it and couples to it. No car moves at all
  while cars are coupled or uncoupled.
- Cars keep their order. A coupling adds one standing cut to the end of the train that touches it,
  and an uncoupling leaves just the cars at that end. So a trapped car comes out only after those in
  front of it.
- The whole train follows its leading end along unbroken track, and never passes through a standing
  car.
- Standing cars are clear of the switches and don't overlap each other or the train, and those on a
  track never add up to more than its length.
- No car is lost or appears twice.
- The train never crosses a road track with a car ahead of the engine, or while cars stand on another
  road track.
- No part of the train ever enters a closed track, and the cars on one stay where they are.

Then the ending is checked. It's **proved** that no switchlist is made unless:
- Every car is where its waybill says, or else is reported with an obstacle. Nothing that was
  delivered is reported.
- A car that's reported, or has no waybill, ends on the track where it began, or in the train if it
  began there. It may be at another spot, or in another order.
- The train ends in the clear on its finishing track. Or else it ends in the clear on the track where
  it began, and the engine is reported.

It's also **proved** that, once its command line is accepted, the command exits with 0 or 1 only after
printing that list, and with 0 just when every car and the engine are delivered.

Nothing proves that a reported car couldn't have been delivered, or that the list is short. The
compiler does check that the planner reads no clock, nor anything else but the job.

These things are **only tested:**
- Reading the command line and the files, which includes marking the tracks that `--closed` names.
- That the referee accepts the moves that a crew could make, and the loop that hands it each move.
- That the printed moves are the ones that were checked, and the wording of moves and obstacles. A
  separate model carries out printed lists a foot at a time. It also checks that a train
  which stops wholly on a road track is just clear of the switch, or has gone out for cars.
- That a plan is found. Small jobs are compared with every way that they could end, and no set of
  their reported cars may be one that could have been delivered as well. Sample days on longer lines
  have to be delivered in full. They have spurs up to four cars deep, trains that run through or come
  back, a last town with a 400 ft runaround and a 200 ft tail, or road tracks. On those with road
  tracks, no shove may be over a mile. Others have switchbacks, or run on past their last runaround.
- How far the train runs, and how long a day takes. On sample plain lines of 8 to 20 towns it may run
  at most four times their length. On sample runs through, a long train may not turn back. Sample
  cramped days are held to a number of steps.
- That a day with closed tracks gets the same moves and other obstacles as it would if they were cut
  out of the files by hand.
- That an obstacle is true, and is the right one. On small jobs, the model confirms that a track
  which is too short would do at the length given and not at a foot less, that longer tracks wouldn't
  make up for a missing runaround, that a trapped car's line names just the cars that trap it, and
  that the cars named on any other line are on a route with no detours. It confirms too that the road
  tracks named would do if unmarked, with none to spare.

## Working on it
`stet prove` proves the claims, and `stet test --scripts` runs the tests. NOTES.md has the rules that a
change has to keep.

Start reading at src/planner.stet, which chooses the cars to deliver. It has src/stages.stet work the
line a station at a time, by many short searches (src/search.stet) that share one budget
(src/budget.stet). src/crew.stet turns their steps into exact moves, and src/switchlist.stet checks and
prints them. The tests of whole days are in src/days.tests, and the scripts in test/ run the built
program on the largest ones.
