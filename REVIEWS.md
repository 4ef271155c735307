# Reviews

## 2027-01-08, at 1d94553
Unless it says otherwise, each case has a new connection, and begins with `wind 0:0:0` and `sweep`. Its beams go from az=88, one degree apart, with `el=0.5 start=20000 step=250 limit=25`. The query is `rotations delta=30 width=2000`.

### Bug: a gentle rotation that never wrapped is turned around, with no flag
**Input.** Five beams of 17 equal cells each: -10, -21, -7, 7 and 21.

**Right answer.** The last beam comes back as 21, trusted or flagged. Nothing wrapped, and no beam is more than 14 m/s from the one before. The beam beside it backs 21, and the profile is nearer to 21 than to any other reading. SPEC.md and rule 5 in NOTES.md keep a real rotation. With `limit=50`, the same beams list `rotation counterclockwise … left=-21 right=21 delta=42`.

**What it did.** The last beam came back as -29, marked `L`, with `note clockwise first=0 last=16 from=7 to=-29 sure`. The list lost the real rotation, and had one that turns the other way: `rotation clockwise az=91.5 range=20000 width=349 left=7 right=-29 delta=36 unsure`. Three more beams of 21 also came back as -29, the third marked `H`.

It also shows in these:
- Three beams of 17 equal cells: -16, 1 and 18. The last came back as -32, marked `H`.
- A small echo, with a profile that's only 5 m/s off: `wind 0:90:5`, and four beams of 5 equal cells, -21, -7, 7 and 21. The last came back as -29, marked `L`.
- Made-up Rankine vortices in calm air, with no noise and every step, along or across beams, under 0.666 of the limit. Where the echo ended within two core radii of the center's range, 54 of 520 had a trusted speed a whole fold wrong. Of 980 in deeper echoes, none did.

The owner has accepted that the rule for echoes adrift lets a wrong guess stand. I count this as a bug even so, since README.md warns of a change of over 4/3 of the limit from one beam to the next, and this one is 0.56.

### Known gaps that could hurt a user, for the owner to decide
- **-64 as a code, at a high limit.** This is the open question in NOTES.md, and TICKET.md makes no such exception. With `wind 0:90:25` and `limit=64`, send two beams of five -25s and two of `-25 -64 -64 -64 -25`. The codes come back as winds marked `H`, and a rotation of 39 m/s is listed. With dots, none is.
- **Empty cells in a core.** After a beam of 13 zeros, send `0 0 10 . . -10 -5 -10 . . 10 0 0`, whose middle is a wrapped 40 45 40. It comes back as sent, all `H`, with no note. A made-up tornado of 55 m/s with 30% of its cells empty had 5 trusted a fold wrong.
- **A clean core in a short echo.** The same core with no holes, `0 0 10 20 -20 -10 -5 -10 -20 20 10 0 0`, has no true step over 10 m/s. It comes back as `H???????????H`, so a sweep doesn't see it.
- **A wind that leaves the profile.** Five equal cells rise through 10, 20, 30, 35, 40 and 40, and are sent wrapped. The 30 and 35 are flagged, and the 40s come back as -10, marked `L` and then `H`. That's accepted already, but it now also lists a clockwise rotation that doesn't exist.
- **A beam that's sent twice confirms itself.** `-10 -10 -10` is `LLL`, and then `HHH` at the same azimuth.
- **A stranger can hold up a long search, even after leaving.** Fifteen clients each sent the slow beam of 4094 cells from test/run.stet, and hung up. Another radar's search of 4 s then took 58 s. An ordinary beam took 0.3 s.

### Also tried, with no bug found
- About 45 odd spellings of numbers and codes, the limits around 63 and 63.5, tabs, CRLF, lines on each side of 64 KiB, a line cut short, and fields at the ends of their ranges.
- 1,000 drawn sweeps on 60 connections at once, with repeated azimuths, refused lines and arcs across north. The lists matched a separate model written from README.md, `sure` included. Codes gave the same replies as dots, and sending the flagged cells empty changed no trusted cell.
- 500 made-up tornadoes, at limits from 8 to 32 and with up to 30% of their cells empty. Of the 66 with a trusted speed that was wrong, I followed up 9, which fit the limits in README.md: a profile that is far off, or a steep or patchy core.
- Noisy beams of 4096 cells, a profile of 7,000 levels, and 30 full sweeps searched at once, with 750,000 rotations each. Those took 700 MB at most.
- A restart during a search. The server stopped, and came back on the same port with nothing kept.

## 2027-01-08, a second review, at cf21139
This one looked at profiles that change with height, scans of several tilts, and long connections. Each case has a new connection, and its beams have `limit=25` unless it says otherwise.

### Bug: after the radar tilts up, a whole sweep is a fold wrong, though the profile is exact
**Input.** Send `wind 2000:270:0 4000:270:45`. Then send two sweeps of that very wind, at `el=0.5` and `el=2.5`, with `sweep` before each. Each has 360 beams from az=90, one degree apart, of 500 cells with `start=1000 step=250`. The speeds are rounded to 0.5 m/s, and wrapped.

**Right answer.** Each cell has its true speed or is flagged, and there's no rotation. Every beam is smooth and has no gap, and the profile backs every true speed. With `reset` between the sweeps, all of them come back right and trusted.

**What it did.** All 360 beams of the second sweep were a fold wrong at their far ends. That's 62,817 of its 180,000 cells, all marked `H`, and only 361 were flagged. At az=180, a true 0 came back as -50, with no note. At az=270, -45 came back as -95, against rule 6 in NOTES.md. `rotations delta=20 width=4000` listed `rotation clockwise az=89.5 range=73500 width=1283 left=34 right=-16 delta=50 unsure`. Sending the profile again before each beam changed nothing, and with 1 m/s of noise, 65,600 cells were wrong.

**A short form.** Send the same profile, and use `start=70000 step=500`. At `el=0.5`, send 68 zeros at az=87, 88 and 89. At `az=90 el=2.5`, send 20 zeros, `5 10 15 20 25 -20 -15 -10` and forty -5s. Those forty are 45, and come back so after a `reset`. Without one, they came back as -5, marked `H`.

A tilt of 1° is enough at a lower limit. With `wind 0:270:5 3000:270:10 9000:270:60`, `limit=13` and 800 cells, going from 0.5 to 1.5 left 60,799 cells wrong. It doesn't always happen: that scan recovered when it had noise, and both were right when they began at az=0, across the wind.

README.md warns of a whole echo whose wind changes by over 4/3 of the limit from one beam to the next, and the owner accepts that a wrong guess may stand. I count this even so. Only part of the echo changes, just as the profile says it will, and nothing tells a user to send `reset` between tilts.

### Bug: calm air comes back as 50 m/s, where the profile has a shear that the wind doesn't
**Input.** Send `wind 1000:90:15 2000:270:20`. At `az=90 el=10 start=250 step=250`, send 20 zeros, 30 empty cells and 20 zeros.

**Right answer.** Every speed is 0, trusted or flagged. Nothing wrapped, the wind doesn't change across the gap, and the profile is nearer to 0 than to any other reading. It's off by 0.8 of the limit at most, and README.md only warns of over 4/3.

**What it did.** The last 20 came back as 50, marked `L`, with no note, and then as `H` in the same beam at az=91. Sent alone, they're flagged, and with zeros in the gap, they're 0.

It also shows in these:
- With `limit=8`, a profile that's only 5 and 7 m/s off, `wind 1000:90:5 2000:270:7`, made them 16.
- With no gap: `wind 1000:90:15 1050:270:20`, and 40 zeros at `az=90 el=15 start=100 step=250`. The last 24 came back as 50, with `note diverging first=15 last=16 from=0 to=50 sure`.

### Known gaps that could hurt a user, for the owner to decide
- **Sending a whole file before reading.** README.md says to read as you go, but its example writes everything first. That worked for 360 beams of 1,840 cells. With 720 (6.7 MB), it hung for a minute, and the connection was reset after 39 replies, with no error line.
- **A last line with no newline** is dropped with no reply or error when the client stops sending, even if it's a whole beam or `rotations`.
- **A small slip closes the connection, and so ends its sweep.** `reset now` is an unknown command, though `sweep now` is only refused. So are a `wind` after a byte order mark, and a line with only a no-break space.
- **Three bad cells in a first beam.** In a calm profile, send 200 zeros, `12 -25 -12` and 40 zeros. The last 40 come back as 50, marked `L`, with no note. The clean beams after it recovered.
- **A note takes no account of width.** `0 -12 0` and then `0 12 0` get a `sure` rotation note when they're 5° apart at 200 km, which is 17 km. They also get one 1° apart at `el=90`, which is the same air. With an empty beam between them, they get none.

### Also tried, with no bug found
- 2,000 drawn profiles of up to 8 levels, at any azimuth and elevation. Each placed a lone cell, at `limit=1`, where a separate model did.
- 144 made-up scans of 180 beams in a veering wind, at limits of 8, 13 and 25. They were clean, or had ground clutter, second-trip echoes, dual-PRF errors, bursts of noise, noisy edges or 60% empty cells, or climbed half a degree each beam. Of 4.9 million good cells, 10 were trusted with a wrong speed, all in one scan with noisy edges at limit 8.
- 150 searches of a full sweep and then 200 slow beams, on one connection. The lists stayed the same, and memory stayed under 80 MB.
- Floods of blank lines, `sweep`, long profiles and refused beams. Another radar waited 6 ms at most.
- Whole sweeps sent without waiting for each reply, a client that closes its sending side or reads late, and 20 that reset their connections during a search.
