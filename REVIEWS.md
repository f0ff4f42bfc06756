# Reviews
The four bugs below have since been fixed. The gaps stand, though a slow day now ends sooner (see
README.md).

## 2027-01-07, at 9866210
Two bugs were found, both in finding a plan. No printed move was impossible, no car was lost or went
unreported, and nothing panicked.

**What was tried.** Some 70,000 drawn jobs went through the built program, and a checker written for
this review carried out each printed list, with the road rules and the closures. They were 30,000
tiny layouts and their mirror images, days of one to six towns with and without roads and closures,
cramped towns, and lines of 8 to 100 towns. By hand: yards of 300 cars, trains of 100, closing each
track of Millbrook, odd names and options, a byte order mark, a link, and files that were empty,
doubled or cut short. The obstacles weren't checked against a second solver, only read in samples.

In the inputs below, `;` stands for a new line.

### Bug 1: on a plain line, it gives up on an easy pickup and runs the line 13 times over
There are nine towns, no road marks and no closures. Some pickups are for the yard where the train
began, and the others stay in the train.

    tracks:
    Yard - A1 3000
    Line1 A1 W1 3000; Main1 W1 E1 800; Spur1a - W1 400
    Line2 E1 W2 3000; Main2 W2 E2 800; Spur2a - W2 180; Spur2b - E2 250
    Line3 E2 W3 6000; Main3 W3 E3 800; Spur3a - W3 120
    Line4 E3 W4 6000; Main4 W4 E4 800; Pass4 W4 E4 800
    Line5 E4 W5 3000; Main5 W5 E5 800; Pass5 W5 E5 800; Spur5a W5 - 180; Spur5b E5 - 120
    Line6 E5 W6 12000; Main6 W6 E6 800; Pass6 W6 E6 800; Spur6a W6 - 250; Spur6b E6 - 180
    Line7 E6 W7 6000; Main7 W7 E7 1200; Pass7 W7 E7 1200; Spur7a E7 - 120; Spur7b - E7 400
    Line8 E7 W8 6000; Main8 W8 E8 800; Pass8 W8 E8 800; Spur8a E8 - 120; Spur8b - E8 120
    Line9 E8 W9 12000; Main9 W9 E9 800; Pass9 W9 E9 800; Spur9a E9 - 120; Spur9b W9 - 120
    East E9 - 1500

    cars:
    on Yard at 1186; C9 55; C8 60; C7 50; C2 40; C1 50; engine 60
    on Spur1a at 120; C12 40; on Spur2a at 95; C13 40; on Spur2b at 12; C14 40; C15 50
    on Spur3a at 13; C16 60; on Spur5a at 104; C18 40; on Spur5b at 0; C19 50; C20 55
    on Spur6a at 42; C21 50; on Spur7a at 8; C22 60; C23 40; on Spur7b at 21; C24 50
    on Spur8a at 41; C25 40; on Spur8b at 10; C26 40; C27 55; on Spur9a at 0; C29 60
    on Spur9b at 13; C30 55; C31 40

    waybills:
    C1 to Spur2b; C2 to Spur9b; C7 to Spur7b; C8 to Spur7a; C9 to Spur5b; C12 to Yard
    C13 to train; C14 to Yard; C18 to train; C19 to train; C20 to train; C22 to train
    C24 to train; C25 to train; C27 to Yard; C31 to train; C15 to train; C16 to Yard
    C21 to Yard; C23 to Yard; C26 to Yard; C29 to Yard

**The right answer** delivers all 22 cars in about one trip out and back. With `road` on the nine
Line tracks, which only forbids moves, the program does just that in 0.4 s, with 29 miles of running
on this 12-mile line. README.md says that an ordinary day takes a second or so, and that the search
favors little running.

**What it did.** It took 17 s, exited with 1, and reported `C26 to Yard stays on Spur8b: the search
gave up …`, though it fetched C27, which was coupled to C26. The list has over 200 moves and 165
miles of running, and keeps going back to the yard with a car or a few. Nothing warns of that.
`--effort 10` delivers every car, in 6 s.

Of 1,272 drawn days like this, with 8 to 20 towns, 24 gave up on a car. Another 28 gave up on none,
but ran the length of the line 10 to 30 times. A 100-town line took 127 s and gave up on 12 cars.

### Bug 2: it gives up on a three-town day with roads
    tracks:
    Yard - A1 900
    Line1 A1 W1 3000 road; Main1 W1 E1 1200; Pass1 W1 E1 1200
    Spur1a W1 - 400; Spur1b E1 - 250; Spur1c W1 - 120
    Line2 E1 W2 3000 road; Main2 W2 E2 800; Pass2 W2 E2 800; Spur2a E2 - 120
    Line3 E2 W3 3000 road; Main3 W3 E3 1200; Spur3a - W3 120; Spur3b W3 - 180
    East E3 - 900

    cars:
    on Yard at 133; C6 60; C5 55; C4 55; C3 55; C2 50; engine 60
    on Spur1b at 47; C8 55; on Spur3a at 5; C10 55; C11 55; on Spur3b at 47; C12 40; C13 60

    waybills:
    C2 to Spur2a; C4 to Spur3a; C5 to Spur2a; C6 to Spur3a; C8 to train; C10 to train
    C11 to train; C12 to Spur1c; C13 to train; engine to East

**The right answer** delivers every car, as `--effort 10` does in 46 s. README.md warns of giving up
where a long train has to be handled in pieces, or is longer than a road track. Here both runarounds
and every road hold all the cars together.

**What it did.** It took 22 s, exited with 1, and reported `C13 to the train stays on Spur3b: the
search gave up …`. This is much rarer than bug 1: 2 of 2,000 days of up to four towns gave up.

### Gaps for the owner to decide
- **A car that's put back can end at another spot.** With Millbrook's tracks, `on West at 900; BOX7
  50; engine 60; on Mill at 60; HOP4 50` and `BOX7 to Mill`, HOP4 has no waybill and is shoved from
  60 ft to 10 ft. NOTES.md allows it, but a car that's being loaded at a door would be moved off it.
- **With road tracks and few runarounds, a small day can be slow.** Of 3,000 days of up to four
  towns, with the train starting anywhere, 22 gave up on a car, and the slowest took 80 s.
  Closing a passing track or a tail can turn an easy day into one of these.
- **Without road marks there's no limit on a shove.** Bug 1's list has one of 12 miles.
- **A cars file that's cut off inside its last number is accepted.** `HOP4 50` is read as a 5 ft car,
  so a list could count on room that isn't there. A missing last newline is the only sign.
- **A car written as `#B7 50` is a comment,** so the list is planned as if it weren't on the track.
  Only `#` and a digit is refused.

## 2027-01-07, second review, at c150408
Two more bugs were found, again both in finding a plan. No obstacle was false, and nothing panicked.

**What was tried,** looking where the review above didn't:
- A second solver, written for this review, tried every foot of every move on 8,000 small jobs, with
  and without roads and closures (162 were too big for it). Of their 6,149 reported cars and engines,
  none could have been added, alone or together. It agreed on each track that's too short, each missing
  runaround, and the road tracks and trapping cars that were named.
- 5,000 drawn days of up to four towns, with industrial leads, switchbacks, spurs off the middle of a
  main, cars stored on passing tracks, overfull spurs and closures. Then 1,500 days of five to nine
  towns with plain spurs, of which none gave up or took over 7 s.
- About 2,000 of the first set were run again with the waybills shuffled, and with the tracks shuffled.
  Those with no closure printed just what the program did before `--closed` was added.
- One undeliverable car on lines of up to 1,000 tracks, which always got the right obstacle.
- UTF-16, Latin-1, no-break spaces, odd numbers, swapped files, a switchlist given as the waybills,
  and odd forms of `--closed`. Each was read rightly or refused.

The printed moves weren't carried out by a separate checker this time.

### Bug 3: a 30-town line with road marks gets no answer in 20 minutes
This is the line that test/run.sh builds, cut to 30 towns and with `road` between them. The train
runs through from west to east, and swaps a car on each spur.

    n=30
    echo "Line0 - W0 20000" > tracks; echo "on Line0 at 0" > cars; : > standing; : > waybills
    for i in $(seq 0 $((n - 1))); do
      next="W$((i + 1)) 9000 road"; [ $i = $((n - 1)) ] && next="- 9000"
      printf '%s\n' "Main$i W$i E$i 400" "Siding$i W$i E$i 400" "Trailing$i - E$i 100" \
        "Facing$i W$i - 100" "Line$((i + 1)) E$i $next" >> tracks
      for s in Trailing$i Facing$i; do
        echo "IN-$s 55" >> cars
        printf 'on %s at 20\nOUT-%s 50\n' $s $s >> standing
        printf 'IN-%s to %s\nOUT-%s to train\n' $s $s $s >> waybills
      done
    done
    echo "engine 60" | cat - standing >> cars; echo "engine to Line$n" >> waybills

**The right answer** delivers all 120 cars in seconds. With `n=29` the program does so in 2 s. With 30
towns it takes 0.5 s if the roads are 20,000 ft, and 41 s on these very files with `--effort 10`.
README.md gives about five seconds for 50 stations. It warns of minutes where a long train has to be
turned or taken home, or is longer than a road track. This one never turns back, and all the cars
together are 6,360 ft, on roads of 9,000 ft.

**What it did.** It printed nothing, and was stopped after 20 minutes, having used up to 1.6 GB. Lines
of 32, 40 and 50 towns hadn't answered either when they were stopped, after 25 s to 2 minutes.

### Bug 4: it gives up on a car for a switchback, in a single town
There are no road marks and no closures. Dock is reached by running into Tail and backing up, and
Tail has a customer too. `;` stands for a new line.

    tracks:
    Yard - A 1500; Line A W 12000; Main W M 300; Main2 M E 300; Pass W E 600
    Lead2 E Y 250; Mill Y - 180; Lead M X 120; Tail X - 120; Dock - X 180
    Spur - W 250; East E - 900

    cars:
    on Yard at 100; BOX 60; FLAT 89; C1 55; engine 60; on Mill at 64; C2 50; C3 40
    on Tail at 3; OUT1 50; OUT2 60; on Spur at 4; C4 55; C5 89

    waybills:
    BOX to Dock; FLAT to Tail; C2 to train; OUT1 to train; OUT2 to train; C4 to train

**The right answer** delivers all six cars. A crew pulls OUT1 and OUT2, takes BOX through the empty
Tail to Dock, and spots FLAT on Tail last. Pass alone has room for all the cars.
`--effort 10` delivers them all in 9 s, though it takes 91 moves.

**What it did.** It spotted FLAT on Tail first, which shuts off Dock. After 4 s it exited with 1, and
reported `BOX to Dock stays in the train: the search gave up before it found a way past FLAT OUT1 OUT2
on Tail …`. Without FLAT's waybill, it delivers the rest in 0.2 s and 33 moves.

Of the 2,591 drawn days with a switchback, 26 gave up on a car, and six of those took from 30 s to
2 minutes. Of the other 20, `--effort 10` delivered every car on seven. None of the 2,409 days
without a switchback gave up.

### Gaps for the owner to decide
- **A finishing track that's too short for the pickups can go either way.** The program may leave the
  pickups and finish there, or collect them and run the whole train back to where it began. One drawn
  day did the second by default, and the first with `--effort 2`. Both are reported, and NOTES.md
  allows both, but the conductor can't say which she wants.
- **A larger `--effort` can deliver less.** On one drawn day, `--effort 10` gave up on a car that the
  default delivered, and took 89 s in place of 5 s.
