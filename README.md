# Unfolding Radar Winds

A TCP server that restores the wrapped wind speeds in a weather radar's beams. You stream in one beam at a time, and each comes straight back with corrected speeds, a confidence mark for every cell, and notes on sharp opposing winds. It can also keep a sweep of beams, and list the rotations in it.

    stet build
    tmp/main --listen 127.0.0.1:9000

It saves nothing and has no sign-in. Each connection is one radar's stream. Try it from bash:

```bash
exec 3<>/dev/tcp/127.0.0.1/9000
cat >&3 <<END
wind 0:270:10 3000:250:30
beam az=90 el=0.5 start=20000 step=250 limit=25 10 8 -2 -12 -2 8 10 . 11 12 11
beam az=91 el=0.5 start=20000 step=250 limit=25 10 12 24 -14 24 12 10 . 11 -14 11
quit
END
cat <&3
```

The second beam's first -14 is a wrapped 36, on one side of a rotation. Its other -14 fits no better as 36, so it's left alone and flagged.

```
ok
beam az=90 el=0.5
speeds 10 8 -2 -12 -2 8 10 . 11 12 11
marks LLLLLLL.LLL
end
beam az=91 el=0.5
speeds 10 12 24 36 24 12 10 . 11 -14 11
marks HHHLHHH.H?H
note counterclockwise first=2 last=4 from=-12 to=36 sure
note clockwise first=9 last=9 from=12 to=-14 unsure
note converging first=8 last=9 from=11 to=-14 unsure
note diverging first=9 last=10 from=-14 to=11 unsure
end
bye
```

## The protocol
Send one command on each line, and read the replies as you go. Speeds are in m/s, and positive away from the radar. Distances are in meters and angles in degrees. Numbers are exact, with at most 6 decimals.

| Command | What it does | Reply |
|-|-|-|
| `wind HEIGHT:FROM:SPEED …` | Sets the wind profile for the beams that follow, as levels that rise above the radar. FROM is where the wind comes from. Calm is `wind 0:0:0`. | `ok` |
| `beam az=A el=E start=S step=D limit=L CELL …` | Unfolds a beam of 1 to 4096 cells. The first is centered at S, and they're D apart. L is the radar's limit, from 1 to 150. A cell is a speed, or `.` or one of the codes below if it's empty. | lines up to `end` |
| `sweep` | Begins an empty sweep, in place of any other. | `ok` |
| `rotations delta=D width=W` | Lists the sweep's [rotations](#rotations) so far, and changes nothing. D is from 1 to 400, and W from 1 to 20,000. | lines up to `end` |
| `reset` | Forgets the earlier beams and ends the sweep, but keeps the profile. | `ok` |
| `quit` | Closes the connection. | `bye` |

A wrong `wind`, `beam`, `sweep` or `rotations` gets `error REASON` and changes nothing. So does `rotations` with no sweep. An unknown command, or a line over 64 KiB, gets an error and closes the connection.

Every line needs its newline. If you close your sending side partway through a line that isn't blank, it isn't carried out. You get `error the last line has no newline` after the earlier replies, and the connection closes.

A cell is also empty if it has one of the codes that radar files use:
- the numbers -64, -64.5, -999, -9999 and -32768. They go by value, so `-999.0` counts too.
- the word `nan`, in any mix of capitals and small letters.

A beam may mix the codes with each other and with `.`. Each gives the same results as `.`, and comes back as `.`. They're only for cells, and not for fields such as `el`.

There's one exception. A number that's at most 1 m/s past the limit is always a speed, since the radar could have measured it. So **-64 is a speed if the limit is 63 or more, and -64.5 if it's 63.5 or more.** At those limits, write an empty cell another way.

| Mark | The cell is |
|-|-|
| `H` | trusted. An earlier beam backs it, and none backs another reading. |
| `L` | trusted, but it rests on its own beam or the profile, or an earlier beam dissents. |
| `?` | flagged, and left as it was sent. The evidence conflicts or backs no reading, or its echo is adrift from the profile. |
| `.` | empty. |

A wind backs a reading if it's within 0.666 of the limit of it. An earlier beam's wind at a distance is the median of its trusted speeds within 8 cells. If the nearest of those speeds is more than 0.666 of the limit from the median, it takes the median's place, but it can only back a value as it was sent.

Three rules limit what backs a reading, for the marks as well as the speeds:
- An earlier beam at another elevation counts as empty for a cell if the profile's winds for the two beams, at that distance, differ by more than a third of the new beam's limit. So there's no need for a `reset` between tilts, if the profile has the shear between them.
- Where the latest neighbor has a trusted speed at a cell's distance, an older beam backs no reading that's more than the limit from that speed, unless the profile backs that reading too. An older beam that's overruled like this isn't conflicting evidence.
- The measured cell before is a witness too, allowing for the profile's change between the two cells. But it backs nothing if it would back one reading with that change, and another without.

A note marks touching cells whose winds differ by 20 m/s or more, and lie on both sides of calm or of the profile's wind. It's `clockwise` or `counterclockwise` (seen from above) between this beam and the last, and `converging` or `diverging` along the beam. It covers the cells `first` to `last`, counted from 0. `from` and `to` are its sharpest pair, with the earlier beam or the nearer cell first. It's `unsure` if it involves flagged values.

## Rotations
Send `sweep`, then the beams in any order, and ask for the rotations of at least D m/s that are at most W meters across:

```
wind 0:0:0
sweep
beam az=88 el=0.5 start=20000 step=250 limit=25 0 0 0 0 0 0 0
beam az=89 el=0.5 start=20000 step=250 limit=25 0 -3 -6 -8 -6 -3 0
beam az=90 el=0.5 start=20000 step=250 limit=25 0 -8 -16 -22 -16 -8 0
beam az=91 el=0.5 start=20000 step=250 limit=25 0 10 20 -20 20 10 0
beam az=92 el=0.5 start=20000 step=250 limit=25 0 3 6 8 6 3 0
beam az=93 el=0.5 start=20000 step=250 limit=25 0 0 0 0 0 0 0
rotations delta=30 width=2000
```

The last reply counts the kept beams, the skipped ones and all the rotations, and lists the best 100, best first. Its 30 is the wrapped -20.

```
rotations beams=6 skipped=0 found=1
rotation counterclockwise az=90.5 range=20750 width=362 left=-22 right=30 delta=52 sure
end
```

A sweep keeps each beam that's answered, with the trusted speeds of its reply. A flagged value counts as an empty cell. A refused beam is neither kept nor skipped, and `wind` doesn't end the sweep. A beam is answered but skipped if:
- its `start` or `step` differs from the first kept beam's, or its elevation does by more than 0.3°,
- its azimuth is already kept (360 is 0), or
- it would take the sweep past 1,500 beams or 1,500,000 cells, counting empty ones.

A *pair* is two trusted cells at the same distance, in different kept beams, with anything between them. Its arc runs clockwise from its left cell to its right, and may cross north. All of this must be true:
- The arc is at most 30°.
- Its width, the distance times the arc in radians, rounded to the nearest meter, is at most W.
- Its delta, the size of the difference between its speeds, is at least D.
- One cell nearer or one further, the same two beams are both trusted, and differ the same way by at least D.

The better of two pairs has the greater delta, then the smaller arc, then the smaller distance, then the smaller left azimuth. Two pairs are *rivals* if their arcs share any azimuth, even an end, and their distances differ by at most W. A *rotation* is a pair with no better rival.

It's `counterclockwise` if the right speed is greater, and otherwise `clockwise`. `az` is the arc's middle, rounded down to 6 decimals. It's `sure` if both its cells pass these tests, and otherwise `unsure`:
- The cells before and after it in its beam are trusted, and within half that beam's limit of it.
- The next kept beam on each side is within 5°, and trusted at that distance.

The list has limits:
- A stronger rival hides a rotation, even if it turns the other way or is hidden itself. A smaller W can part them.
- A rotation that's seen at only one distance is missed.
- A front can pass for a rotation, since the wind differs across it too.
- A wrong fold gives a wrong delta, even in a rotation that's `sure`.

## How it decides
Specks and random stretches are flagged first. So are scattered random cells, such as clear air leaves, unless the profile backs them. Then three kinds of evidence are weighed over the whole beam at once: each cell's neighbors along the beam, the trusted winds of the last three beams, and, far more weakly, the profile. Earlier beams can only fold a value through a running median, so one side of a small rotation isn't bent to match the other. A reading stands if it would win even with the evidence against it counted twice. If anything is flagged, the rest is weighed again without it.

A short run outranks all of that evidence. Take 1 to 16 touching cells, none empty, with a trusted cell touching each end. If they can be read so that every step from one end's speed to the other's is smaller than the limit, each comes back with that reading or flagged. That is what keeps a tornado's steep core. A cell that was weighed to another reading is restored, unless a flagged value lies in the way or two runs contradict each other. Then it's flagged.

Last, each echo is held to the profile. An echo is a group of trusted cells, and more than 8 empty or flagged cells in a row part it from the next. It's *adrift* if every one of its speeds is more than 4/3 of the limit from the profile's wind at that cell. A small echo, which spans at most 16 cells from its first trusted cell to its last, is adrift if every one is more than the limit itself from it. One cell at the bound or nearer keeps the whole echo. The cells of an echo that's adrift come back flagged and as they were sent, and the rest of the beam is weighed again without them. So in a calm profile, a rotation that fills a small echo isn't taken for a wrap. One side of it is flagged, with an `unsure` note.

A beam of 4096 cells takes 3 to 30 ms, and about 2 ms more if its neighbors are at other elevations. A contrived one can take seconds. So a beam that needs more than 100 ms of processor time starts again in a slow lane, where such beams take turns and only hold each other up. Ordinary beams share the cores, with no quota for a client.

On a sweep of 720 beams of 1,840 cells, `rotations` takes 20 to 500 ms, or up to 1.1 s on a slow machine. With 1,500 beams crowded into 15°, it can take 8 s or more. A search that needs more than 100 ms starts again in a lane where searches take turns of up to 2 s, and one that needs more than that goes to the slow lane. It gets an error after 10 seconds of processor time there. While the lane for searches is busy, a search first gets a turn of 1 s in an express lane. So one that needs under a second waits at most a second for each long search, and one that needs under 2 s never waits behind slow beams. Those times assume a core for each of the three lanes. A full sweep takes 12 MB, and searching it 10 to 50 MB more. The server admits as many radars as could each fill a sweep in half its memory, which is about 40 for each GB.

Some winds can't be told from their wraps. An echo with no trusted neighbors is placed by the profile, so if that is off by more than 4/3 of the limit, the echo can be a whole fold wrong, and later beams will agree with it.

A real wind that's far enough from the profile to be adrift, all through its echo, is flagged even if the earlier beams had it right. Later beams may then place it a whole fold wrong. The remedy for both is to send a better profile.

A wrong guess that isn't adrift can still stand, even with a good profile. If a whole echo's wind changes by more than 4/3 of the limit from one beam to the next, that's taken for a wrap. Such a change across a gap can be too, and so can a handful of lone random cells that happen to line up. The rest of that echo then comes back a whole fold wrong, marked `H`, until it goes adrift or ends, or you send `reset`. So `H` says that the beams agree, and not that they're right.

The three rules on what backs a reading leave some wrong guesses too:
- A tilt is judged by the profile alone. Where the profile lacks a real shear, the beams at the old elevation still count, and can put the new ones a fold wrong. Send a better profile, or `reset`. Where they don't count, a cell rests on its own beam and the profile.
- The latest beam is believed even if it's wrong, or the wind has really jumped since. In a calm profile at limit 25, wide, even beams of 15, 0, -15 and 19 end as -31, marked `H`. An older beam still backs a wrong reading that the profile backs.
- Where the latest beam's cell is empty or flagged, it overrules nothing. Of wide, even beams of -16, 1, 18 and 18, the third is flagged, and the fourth comes back as -32, marked `H`.
- If the cell before backs no reading by its own speed, a shear that's only in the profile can still lead it to a wrong one. And a real shear of over 4/3 of the limit between two cells gets no help from it, so the far side rests on the profile and the earlier beams.

The rule for short runs has limits too. A steep stretch of more than 16 cells, one that has a gap in it or reaches the end of the beam, or one with a real step of the limit or more, may be a guess. It can come back a whole fold wrong, even marked `H`, and with `sure` notes on winds that don't exist. A step is steep from about two thirds of the limit, and flagged cells in or beside the stretch count toward the 16. A short run is also only as right as the cells at its ends.

## What's proved and what's tested
The proofs are about lines that get a reply. That the server doesn't panic or run out of time on one is only tested.

Proved, from the line that you send to the text of its reply:
- A `beam` line is read as it was written, cell by cell. If it's written properly and fits in 64 KiB, it's only refused for want of a profile or of time.
- A cell is read as empty exactly when it's `.`, `nan`, or a numeric code that's more than 1 m/s past the limit. A number that's at most 1 m/s past the limit is always read as that speed.
- The `speeds` and `marks` lines have each cell in its place, and a speed loses nothing but trailing zeros.
- Each value changes only by a whole multiple of twice the limit, and a flagged one doesn't change.
- Empty cells stay empty, and no measured cell is emptied or moved.
- A line that's answered with `error` leaves the profile, the remembered beams and the sweep as they were.

Proved of what's trusted and what's flagged:
- No reply has an echo that's adrift. If the weighing and the short runs leave one, its cells come back flagged. If they leave none, the reply has just the speeds and marks that they gave.
- A smooth beam whose evidence all agrees comes back trusted with that reading, unless that reading has an echo adrift.
  - Smooth means that touching cells differ by at most 0.3 of the limit, and none is beyond 200 m/s.
  - The evidence agrees if each cell's reading is backed by a witness, and no witness backs another. The three witnesses are the profile, the earlier beams and the measured cell before it, as the three rules under the table of marks limit them.
  - Wherever one or two cells stand alone, with no other measured cell touching them, the profile has to back them. Or else the step across every gap in the beam has to be smooth too.
- A trusted cell is marked `H` exactly when an earlier beam backs its speed, and none backs another reading.
- An earlier beam never backs a reading if its own trusted speed at that distance backs another.
- A beam at another elevation counts as empty for a cell exactly where the profile's winds differ by over a third of the limit. There it neither backs a reading nor overrules another beam.
- An older beam never backs a reading that's over the limit from the latest neighbor's trusted speed, unless the profile backs it.
- The cell before never backs a reading if its own speed backs another.
- Each of those three witnesses has a say in the weighing for just the reading that it backs. The cell before has none from more than 800 cells away, and values that were taken for noise take no part.
- The weighing settles a reading exactly when it wins among all choices of folds for the whole beam, and wins again with all that lost counted twice. So it's never settled against a rival with half its support, unless the cells beside it make up the difference.
- A value that's taken for noise, or isn't settled when the whole beam is first weighed, comes back flagged.
- A run of 1 to 16 cells that joins the trusted wind at both its ends, in steps smaller than the limit, is never trusted with any other reading. The run may have flagged cells in it, but no empty ones.
- Each trusted value and its mark are what weighing the beam gives with the flagged cells empty. A beam is remembered for later corrections as if they had been empty too.
- The rounds of weighing come to an end.

Those proofs take these as given, and they're only tested:
- How much each witness weighs, and which values of a beam that isn't smooth are noise.
- When an earlier beam speaks by its median and when by its nearest speed, and which is nearest to an empty cell.
- Reading a `wind` line, the wind that the profile predicts for a cell, how far out a cell is, and which earlier beams point near enough to count.

Proved of sweeps and rotations:
- Each beam that's answered during a sweep is kept or skipped by the rules above. One that's kept has exactly its reply's trusted speeds, and nothing for a flagged value.
- Unless time runs out, every pair with no better rival is found once, and nothing else is. All are counted, and the best 100 are listed in order.
- Each listed rotation has its two cells' trusted speeds, and their middle azimuth, distance and width. Widths take pi to 24 digits.
- Neither `sweep` nor `rotations` changes the profile or the remembered beams, so neither changes a beam's reply. `rotations` doesn't change the sweep either.

Also only tested:
- That `wind` sets the profile and keeps the earlier beams and the sweep, and that `reset` forgets those two.
- Reading a `sweep` or `rotations` line, and whether a rotation is `sure`.
- Writing the list of rotations as text, with each one's delta and the way that it turns.
- That a trusted cell has the reading that the weighing settled, unless a short run overrules it. That's only proved of a smooth beam whose evidence all agrees.
- That the right fold is chosen and small rotations survive, on made-up storms whose true winds are known. It hasn't been tried on a real radar's data. Of 200 drawn tornadoes, at limits from 12 to 35 with up to 2 m/s of noise, 165 have no true step as large as the limit. None of those is trusted with a wrong speed, and 130 keep both their peaks unflagged. In the other 35, any wrong speed is within 1 km of the center's range.
- That a short run is restored where it can be, and not just flagged. Of 3,000 wild cores of up to 16 cells, 1,132 are restored in full. In 123, flags stretch the run beyond 16 cells, and 2 of those are trusted with a wrong speed.
- That speckle seldom leads an echo astray. Of 300 scans with 5% to 70% of the clear air filled at random, none trusts a wrong speed in the echo.
- That in a calm profile, a small, even echo that never wrapped is never changed, however its wind swings from beam to beam.
- That a smooth wind which the profile has exactly is all trusted, however the radar tilts.
- That a wide, even echo is all right and marked `H` if it begins at the profile's wind, stays within 4/3 of the limit of it, and changes by at most 0.666 of the limit from beam to beam.
- That a steady wind is never trusted a fold wrong while the profile is within 1.3 of the limit of it, whatever shears the profile has.
- Which of a beam's other echoes are kept when one is adrift.
- That a whole stream has the same trusted speeds and marks if its flagged cells are sent empty, and the same replies if its empty cells are sent as codes.
- The notes, and the angles at the top of a reply.
- That each line reaches its own connection's stream, and its reply is sent. Drawn streams get the same answers with refused lines among them and another radar beside them.
- The error for a last line with no newline, and how long a search waits.

That no speed comes back beyond 200 m/s is checked on every value. Such a reading is flagged instead.
