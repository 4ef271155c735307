# Unfolding Radar Winds

This is a TCP server for storm researchers, which restores the wrapped wind speeds in a weather radar's beams.

A *beam* is a row of *cells* along one direction, and each cell has the speed at which the wind there blows away from the radar. A radar can only measure speeds up to a *limit*, and a faster wind *wraps* around to the other end of the scale. With a limit of 25 m/s, a wind of 36 m/s away from the radar shows as -14, as if it blew toward it. The error is always a whole number of *folds*, and a fold is twice the limit. So that -14 has several possible *readings*, such as -64, -14 and 36.

You send a rough profile of the wind, and then one beam at a time. The server chooses each cell's reading from the cells beside it, the last few beams and the profile, and takes care to keep small, real rotations. Where the evidence conflicts, it leaves the value alone and flags it. It can also keep a *sweep*, which is the beams of one turn of the radar, and list the rotations in it.

It's proved that a speed only ever changes by whole folds, that empty cells stay empty, and that a flagged value is neither changed nor used to correct another. That the right fold is chosen in a storm is only tested, on made-up storms. Read the [limits](#limits-and-what-to-do-about-them) before you rely on it. The [full account of what's proved](#whats-proved-and-whats-only-tested) comes last.

## Try it
Build the server and start it. It runs until you press Ctrl-C, so it needs a terminal of its own.

```bash
stet build
tmp/main --listen 127.0.0.1:9000
```

Once it says that it's listening, send it a profile and two beams from bash, in a second terminal:

```bash
exec 3<>/dev/tcp/127.0.0.1/9000
cat >&3 <<END
wind 0:270:10 3000:250:30
beam az=90 el=0.5 start=20000 step=250 limit=25 10 8 -2 -12 -2 8 10 . 11 12 11
beam az=91 el=0.5 start=20000 step=250 limit=25 10 12 24 -14 24 12 10 . 11 -14 11
quit
END
cat <&3
```

It answers:

```
ok
beam az=90 el=0.5
speeds 10 8 -2 -12 -2 8 10 . 11 12 11
marks LLLLLLL.LLL
end
beam az=91 el=0.5
speeds 10 12 24 36 24 12 10 . 11 -14 11
marks HHHLHHH.H?H
note counterclockwise first=2 last=4 from=-12 to=36 sure
note clockwise first=9 last=9 from=12 to=-14 unsure
note converging first=8 last=9 from=11 to=-14 unsure
note diverging first=9 last=10 from=-14 to=11 unsure
end
bye
```

The second beam's first -14 is a wrapped 36, on one side of a rotation. Its other -14 fits no better as 36, so it's left alone and flagged with `?`.

This example is small enough to send all at once, but a real client must read as it sends. One that wrote 6.7 MB first was reset after a minute.

## Unfolding beams
Each connection is one radar's stream. The server saves nothing and has no sign-in. Send one command on each line. Speeds are in m/s, distances in meters and angles in degrees.

| Command | What it does | Reply |
|-|-|-|
| `wind HEIGHT:FROM:SPEED …` | Sets the profile for the beams that follow, as levels that rise above the radar. FROM is where the wind comes from. Calm is `wind 0:0:0`. A beam is refused until there's a profile. | `ok` |
| `beam az=A el=E start=S step=D limit=L CELL …` | Unfolds a beam of 1 to 4096 cells, at azimuth A and elevation E. The first cell is centered at S, and they're D apart. L is the radar's limit, from 1 to 150. A cell is a speed, or `.` or a [code](#numbers-and-empty-cells) if it's empty. | lines up to `end` |
| `sweep` | Begins an empty sweep, in place of any other. | `ok` |
| `rotations delta=D width=W` | Lists the sweep's rotations so far, and changes nothing. D is from 1 to 400, and W from 1 to 20,000. | lines up to `end` |
| `reset` | Forgets the earlier beams and ends the sweep, but keeps the profile. | `ok` |
| `quit` | Closes the connection. | `bye` |

A beam's reply has a speed and a mark for each cell.

| Mark | Meaning |
|-|-|
| `H` | The cell is trusted. An earlier beam backs it, and none backs another reading. |
| `L` | The cell is trusted, but it rests on its own beam or the profile, or an earlier beam dissents. |
| `?` | The cell is flagged, and left as it was sent. The evidence conflicts or backs no reading, or its echo is [adrift](#echoes-that-are-adrift). |
| `.` | The cell is empty. |

A *note* marks touching cells whose winds differ by 20 m/s or more, and lie on both sides of calm or of the profile's wind. It's `clockwise` or `counterclockwise` (seen from above) between this beam and the one sent just before it, if that's a [neighbor](#what-backs-a-reading). It's `converging` or `diverging` along the beam. It covers the cells `first` to `last`, counted from 0. `from` and `to` are its sharpest pair, with the earlier beam or the nearer cell first. It's `unsure` if it involves flagged values.

## Listing rotations
Send `sweep`, then the beams in any order, and then ask for the rotations of at least D m/s that are at most W meters across:

```bash
exec 3<>/dev/tcp/127.0.0.1/9000
cat >&3 <<END
wind 0:0:0
sweep
beam az=88 el=0.5 start=20000 step=250 limit=25 0 0 0 0 0 0 0
beam az=89 el=0.5 start=20000 step=250 limit=25 0 -3 -6 -8 -6 -3 0
beam az=90 el=0.5 start=20000 step=250 limit=25 0 -8 -16 -22 -16 -8 0
beam az=91 el=0.5 start=20000 step=250 limit=25 0 10 20 -20 20 10 0
beam az=92 el=0.5 start=20000 step=250 limit=25 0 3 6 8 6 3 0
beam az=93 el=0.5 start=20000 step=250 limit=25 0 0 0 0 0 0 0
rotations delta=30 width=2000
quit
END
tail -n 4 <&3
```

The reply to `rotations` counts the kept beams, the skipped ones and all the rotations, and lists the best 100, best first. Its 30 is the wrapped -20.

```
rotations beams=6 skipped=0 found=1
rotation counterclockwise az=90.5 range=20750 width=362 left=-22 right=30 delta=52 sure
end
bye
```

## Limits, and what to do about them
Some winds can't be told from their wraps. So `H` says that the beams agree, and not that they're right. A beam that's sent twice even confirms itself, so send each one once.

An *echo* is a group of trusted cells along a beam, and it's *adrift* if all of it is far from the profile. The [next section](#the-rules-in-full) defines these terms exactly.

**When the profile is wrong,** these can happen. The remedy is to send a better one.
- An echo with no trusted neighbors is placed by the profile. If that is off by more than 4/3 of the limit, the echo can be a whole fold wrong, and later beams will agree with it.
- A real wind that's far enough from the profile to be adrift, all through its echo, is flagged even if the earlier beams had it right. Later beams may then place it a whole fold wrong.
- A tilt is judged by the profile alone. Where the profile lacks a real shear, the beams at the old elevation still count, and can put the new ones a fold wrong. Sending `reset` between tilts also prevents that.
- If the cell before backs no reading by its own speed, a shear that's only in the profile can still lead it to a wrong one.

**When the wind jumps,** a wrong guess can stand even with a good profile. The rest of that echo then comes back a whole fold wrong, marked `H`, until it goes adrift or ends, or you send `reset`.
- If a whole echo's wind changes by more than 4/3 of the limit from one beam to the next, that's taken for a wrap. Such a change across a gap can be too, and so can a handful of lone random cells that happen to line up.
- A real shear of over 4/3 of the limit between two cells gets no help from the cell before, so the far side rests on the profile and the earlier beams.
- The latest beam is believed even if it's wrong, or the wind has really jumped since. In a calm profile at limit 25, wide, even beams of 15, 0, -15 and 19 end as -31, marked `H`. An older beam still backs a wrong reading that the profile backs.
- Where the latest beam's cell is empty or flagged, it overrules nothing. Of wide, even beams of -16, 1, 18 and 18, the third is flagged, and the fourth comes back as -32, marked `H`.

**A steep stretch may be a guess** if it has more than 16 cells, has a gap in it, reaches the end of the beam, or has a real step of the limit or more. It can come back a whole fold wrong, even marked `H`, and with `sure` notes on winds that don't exist. A step is steep from about two thirds of the limit, and flagged cells in or beside the stretch count toward the 16. A shorter run is only as right as the cells at its ends. The server has no remedy for these, so check such a core by eye.

**A scattered cell that the profile backs** can be trusted, even if it's really noise. If you know that a cell is noise, send it empty.

**A note takes no account of how far apart its cells are.** Beams that are 5° apart at 200 km get the same note as beams that point straight up. Use `rotations` when the width matters.

**The list of rotations can mislead.**
- A stronger rival hides a rotation, even if it turns the other way or is hidden itself. A smaller W can part them.
- A rotation that's seen at only one distance is missed.
- A front can pass for a rotation, since the wind differs across it too.
- A wrong fold gives a wrong delta, even in a rotation that's `sure`.

**At a limit of 63 or more,** the code -64 is taken for a speed, and so is -64.5 from 63.5. At those limits, write an empty cell another way.

**A connection can be lost, and its sweep with it.** Then connect again, and send the profile and the beams again.
- An unknown command, such as `reset now`, ends the sweep along with the connection.
- A client that doesn't read its replies as it sends can be reset.

**Slow work waits for other slow work,** whichever radar sent it, and that wait has no limit. See [time and memory](#time-and-memory).

## The rules in full

### Lines and errors
A wrong `wind`, `beam`, `sweep` or `rotations` gets `error REASON` and changes nothing. So does `rotations` with no sweep. An unknown command, or a line over 64 KiB, gets an error and closes the connection. A browser's request is closed with no reply.

Every line needs its newline, which may follow a carriage return. If you close your sending side partway through a line that isn't blank, it isn't carried out. You get `error the last line has no newline` after the earlier replies, and the connection closes.

### Numbers and empty cells
Any number may have up to 6 decimals, and is kept exactly. Radars round, so a number in a cell that's at most 1 m/s past the limit is always a speed. One that's further out gets the beam refused, unless it's a code.

These are the codes that radar files use for an empty cell:
- The numbers -64, -64.5, -999, -9999 and -32768 go by value, so `-999.0` counts too.
- The word `nan` may have any mix of capitals and small letters.

A beam may mix the codes with each other and with `.`. Each gives the same results as `.`, and comes back as `.`. They're only for cells, and not for fields such as `el`.

### What backs a reading
A wind *backs* a reading if it's within 0.666 of the limit of it. Each cell has three kinds of *witness*: the measured cell before it, the earlier beams that are its beam's neighbors, and the profile.

A beam's *neighbors* are whichever of the last three beams point within 5° of it in azimuth and 2° in elevation. They're matched by distance, so the spacing and the limit may change from beam to beam. A neighbor's wind at a distance is the median of its trusted speeds within 8 cells. If the nearest of those speeds is more than 0.666 of the limit from the median, it takes the median's place, but it can only back a value as it was sent. So earlier beams can only fold a value through a median, and one side of a small rotation isn't bent to match the other.

Three rules limit the witnesses, for the marks as well as the speeds:
- A neighbor at another elevation counts as empty for a cell if the winds that the profile in force gives the two beams, at that distance, differ by more than a third of the new beam's limit. The cell then rests on its other witnesses. So there's no need for a `reset` between tilts, if the profile has the shear between them.
- Where the latest neighbor has a trusted speed in its one cell at that distance, an older beam backs no reading that's more than the limit from that speed, unless the profile backs that reading too. An older beam that's overruled like this isn't conflicting evidence. If that one cell is empty or flagged, or counts as empty, no other beam takes its place.
- The cell before allows for the profile's change between the two cells. But it backs nothing if it would back one reading with that change, and another without.

### How the evidence is weighed
Specks and random stretches are flagged first, as noise. So are scattered random cells, such as clear air leaves, unless the profile backs them. Then the witnesses are weighed over the whole beam at once, with the profile far weaker than the others. A reading stands if it would win even with the evidence against it counted twice. If anything is flagged, it stays flagged, and the rest is weighed again without it.

A *short run* outranks all of that evidence, and is what keeps a tornado's steep core. It's 1 to 16 touching cells, none empty, with a trusted cell touching each end. If they can be read so that every step from one end's speed to the other's is smaller than the limit, each comes back with that reading or flagged. A cell that was weighed to another reading is restored, unless a flagged value lies in the way or two runs contradict each other. Then it's flagged.

### Echoes that are adrift
Last, each echo is held to the profile. More than 8 empty or flagged cells in a row part one echo from the next. An echo is *adrift* if every one of its speeds is more than 4/3 of the limit from the profile's wind at that cell. A small echo, which spans at most 16 cells from its first trusted cell to its last, is adrift if every one is more than the limit itself from it. One cell at the bound or nearer keeps the whole echo.

The cells of an echo that's adrift come back flagged and as they were sent, and the rest of the beam is weighed again without them. So in a calm profile, a rotation that fills a small echo isn't taken for a wrap. One side of it is flagged, with an `unsure` note.

### Sweeps and rotations
A sweep keeps each beam that's answered, with the trusted speeds of its reply. A flagged value counts as an empty cell. A refused beam is neither kept nor skipped, and `wind` doesn't end the sweep. A beam is answered but skipped if:
- its `start` or `step` differs from the first kept beam's, or its elevation does by more than 0.3°,
- its azimuth is already kept (360 is 0), or
- it would take the sweep past 1,500 beams or 1,500,000 cells, counting empty ones.

A *pair* is two trusted cells at the same distance, in different kept beams, with anything between them. Its arc runs clockwise from its left cell to its right, and may cross north. All of this must be true:
- The arc is at most 30°.
- Its width, the distance times the arc in radians, rounded to the nearest meter, is at most W.
- Its delta, the size of the difference between its speeds, is at least D.
- One cell nearer or one further, the same two beams are both trusted, and differ the same way by at least D.

The better of two pairs has the greater delta, then the smaller arc, then the smaller distance, then the smaller left azimuth. Two pairs are *rivals* if their arcs share any azimuth, even an end, and their distances differ by at most W. A *rotation* is a pair with no better rival.

It's `counterclockwise` if the right speed is greater, and otherwise `clockwise`. `az` is the arc's middle, rounded down to 6 decimals. It's `sure` if both its cells pass these tests, and otherwise `unsure`:
- The cells before and after it in its beam are trusted, and within half that beam's limit of it.
- The next kept beam on each side is within 5°, and trusted at that distance.

### Time and memory
A beam of 4096 cells takes 3 to 30 ms, and about 2 ms more if its neighbors are at other elevations. A contrived one can take seconds. On a sweep of 720 beams of 1,840 cells, `rotations` takes 20 to 500 ms, or up to 1.1 s on a slow machine. With 1,500 beams crowded into 15°, it can take 8 s or more.

Ordinary beams share the cores, with no quota for a client. Work that needs more than 100 ms of processor time starts again in a *lane*, where it takes turns with other such work:
- A beam goes to the slow lane.
- A search goes to the search lane, whose turns last up to 2 s, and then to the slow lane if it needs more.
- While the search lane is busy, a search first gets a turn of 1 s in an express lane.

So a search that needs under a second waits at most a second for each long search, and one that needs under 2 s never waits behind slow beams. Those times assume a core for each of the three lanes. After 10 seconds of processor time in the slow lane, a beam or a search gets an error, and changes nothing.

A full sweep takes 12 MB, and searching it 10 to 50 MB more. The server admits as many radars as could each fill a sweep in half its memory, which is about 40 for each GB.

## What's proved and what's only tested
A proof covers every input, and a test only those that it tries. `stet prove` checks the proofs, and `stet test --thorough --scripts` runs the tests. The proofs are about lines that get a reply. That the server doesn't panic or run out of time on one is only tested.

### Proved
These are proved from the line that you send to the text of its reply:
- A `beam` line is read as it was written, cell by cell. If it's written properly and fits in 64 KiB, it's only refused for want of a profile or of time.
- A cell is read as empty exactly when it's `.`, `nan`, or a numeric code that's more than 1 m/s past the limit. A number that's at most 1 m/s past the limit is always read as that speed.
- The `speeds` and `marks` lines have each cell in its place, and a speed loses nothing but trailing zeros.
- Each value changes only by a whole multiple of twice the limit, and a flagged one doesn't change.
- Empty cells stay empty, and no measured cell is emptied or moved.
- A line that's answered with `error` leaves the profile, the remembered beams and the sweep as they were.

These are proved of what's trusted and what's flagged:
- No reply has an echo that's adrift. If the weighing and the short runs leave one, its cells come back flagged. If they leave none, the reply has just the speeds and marks that they gave.
- A smooth beam whose evidence all agrees comes back trusted with that reading, unless that reading has an echo adrift.
  - Smooth means that touching cells differ by at most 0.3 of the limit, and none is beyond 200 m/s.
  - The evidence agrees if each cell's reading is backed by a witness, and no witness backs another. The witnesses are as the [three rules](#what-backs-a-reading) limit them.
  - Wherever one or two cells stand alone, with no other measured cell touching them, the profile has to back them. Or else the step across every gap in the beam has to be smooth too.
- A trusted cell is marked `H` exactly when an earlier beam backs its speed, and none backs another reading.
- An earlier beam never backs a reading if its own trusted speed at that distance backs another.
- A beam at another elevation counts as empty for a cell exactly where the profile's winds differ by over a third of the limit. There it neither backs a reading nor overrules another beam.
- An older beam never backs a reading that's over the limit from the latest neighbor's trusted speed, unless the profile backs it.
- The cell before never backs a reading if its own speed backs another.
- Each of the three witnesses has a say in the weighing for just the reading that it backs. The cell before has none from more than 800 cells away, and values that were taken for noise take no part.
- The weighing settles a reading exactly when it wins among all choices of folds for the whole beam, and wins again with all that lost counted twice. So it's never settled against a rival with half its support, unless the cells beside it make up the difference.
- A value that's taken for noise, or isn't settled when the whole beam is first weighed, comes back flagged.
- A run of 1 to 16 cells that joins the trusted wind at both its ends, in steps smaller than the limit, is never trusted with any other reading. The run may have flagged cells in it, but no empty ones.
- Each trusted value and its mark are what weighing the beam gives with the flagged cells empty. A beam is remembered for later corrections as if they had been empty too.
- The rounds of weighing come to an end.

These are proved of sweeps and rotations:
- Each beam that's answered during a sweep is kept or skipped by the rules above. One that's kept has exactly its reply's trusted speeds, and nothing for a flagged value.
- Unless time runs out, every pair with no better rival is found once, and nothing else is. All are counted, and the best 100 are listed in order.
- Each listed rotation has its two cells' trusted speeds, and their middle azimuth, distance and width. Widths take pi to 24 digits.
- Neither `sweep` nor `rotations` changes the profile or the remembered beams, so neither changes a beam's reply. `rotations` doesn't change the sweep either.

No speed comes back beyond 200 m/s, and such a reading is flagged instead. That is checked on every value as the server runs.

### Only tested
The proofs take these as given, and they're only tested:
- How much each witness weighs, and which values of a beam that isn't smooth are noise.
- When an earlier beam speaks by its median and when by its nearest speed, and which is nearest to an empty cell.
- Reading a `wind` line, the wind that the profile predicts for a cell, how far out a cell is, and which earlier beams point near enough to count.

These are only tested too:
- That `wind` sets the profile and keeps the earlier beams and the sweep, and that `reset` forgets those two.
- Reading a `sweep` or `rotations` line, and whether a rotation is `sure`.
- Writing the list of rotations as text, with each one's delta and the way that it turns.
- That a trusted cell has the reading that the weighing settled, unless a short run overrules it. That's only proved of a smooth beam whose evidence all agrees.
- That the right fold is chosen and small rotations survive, on made-up storms whose true winds are known. It hasn't been tried on a real radar's data. Of 200 drawn tornadoes, at limits from 12 to 35 with up to 2 m/s of noise, 165 have no true step as large as the limit. None of those is trusted with a wrong speed, and 130 keep both their peaks unflagged. In the other 35, any wrong speed is within 1 km of the center's range.
- That a short run is restored where it can be, and not just flagged. Of 3,000 wild cores of up to 16 cells, 1,132 are restored in full. In 123, flags stretch the run beyond 16 cells, and 2 of those are trusted with a wrong speed.
- That speckle seldom leads an echo astray. Of 300 scans with 5% to 70% of the clear air filled at random, none trusts a wrong speed in the echo.
- That in a calm profile, a small, even echo that never wrapped is never changed, however its wind swings from beam to beam.
- That a smooth wind which the profile has exactly is all trusted, however the radar tilts.
- That a wide, even echo is all right and marked `H` if it begins at the profile's wind, stays within 4/3 of the limit of it, and changes by at most 0.666 of the limit from beam to beam.
- That a steady wind is never trusted a fold wrong while the profile is within 1.3 of the limit of it, whatever shears the profile has.
- Which of a beam's other echoes are kept when one is adrift.
- That a whole stream has the same trusted speeds and marks if its flagged cells are sent empty, and the same replies if its empty cells are sent as codes.
- The notes, and the angles at the top of a reply.
- That each line reaches its own connection's stream, and its reply is sent. Drawn streams get the same answers with refused lines among them and another radar beside them.
- The error for a last line with no newline, and how long a search waits.
