# Reviews

## 2027-01-08, at 1d94553
Unless it says otherwise, each case has a new connection, and begins with `wind 0:0:0` and `sweep`. Its beams go from az=88, one degree apart, with `el=0.5 start=20000 step=250 limit=25`. The query is `rotations delta=30 width=2000`.

### Bug: a gentle rotation that never wrapped is turned around, with no flag
**Input.** Five beams of 17 equal cells each: -10, -21, -7, 7 and 21.

**Right answer.** The last beam comes back as 21, trusted or flagged. Nothing wrapped, and no beam is more than 14 m/s from the one before. The beam beside it backs 21, and the profile is nearer to 21 than to any other reading. SPEC.md and rule 5 in NOTES.md keep a real rotation. With `limit=50`, the same beams list `rotation counterclockwise … left=-21 right=21 delta=42`.

**What it did.** The last beam came back as -29, marked `L`, with `note clockwise first=0 last=16 from=7 to=-29 sure`. The list lost the real rotation, and had one that turns the other way: `rotation clockwise az=91.5 range=20000 width=349 left=7 right=-29 delta=36 unsure`. Three more beams of 21 also came back as -29, the third marked `H`.

It also shows in these:
- Three beams of 17 equal cells: -16, 1 and 18. The last came back as -32, marked `H`.
- A small echo, with a profile that's only 5 m/s off: `wind 0:90:5`, and four beams of 5 equal cells, -21, -7, 7 and 21. The last came back as -29, marked `L`.
- Made-up Rankine vortices in calm air, with no noise and every step, along or across beams, under 0.666 of the limit. Where the echo ended within two core radii of the center's range, 54 of 520 had a trusted speed a whole fold wrong. Of 980 in deeper echoes, none did.

The owner has accepted that the rule for echoes adrift lets a wrong guess stand. I count this as a bug even so, since README.md warns of a change of over 4/3 of the limit from one beam to the next, and this one is 0.56.

### Known gaps that could hurt a user, for the owner to decide
- **-64 as a code, at a high limit.** This is the open question in NOTES.md, and TICKET.md makes no such exception. With `wind 0:90:25` and `limit=64`, send two beams of five -25s and two of `-25 -64 -64 -64 -25`. The codes come back as winds marked `H`, and a rotation of 39 m/s is listed. With dots, none is.
- **Empty cells in a core.** After a beam of 13 zeros, send `0 0 10 . . -10 -5 -10 . . 10 0 0`, whose middle is a wrapped 40 45 40. It comes back as sent, all `H`, with no note. A made-up tornado of 55 m/s with 30% of its cells empty had 5 trusted a fold wrong.
- **A clean core in a short echo.** The same core with no holes, `0 0 10 20 -20 -10 -5 -10 -20 20 10 0 0`, has no true step over 10 m/s. It comes back as `H???????????H`, so a sweep doesn't see it.
- **A wind that leaves the profile.** Five equal cells rise through 10, 20, 30, 35, 40 and 40, and are sent wrapped. The 30 and 35 are flagged, and the 40s come back as -10, marked `L` and then `H`. That's accepted already, but it now also lists a clockwise rotation that doesn't exist.
- **A beam that's sent twice confirms itself.** `-10 -10 -10` is `LLL`, and then `HHH` at the same azimuth.
- **A stranger can hold up a long search, even after leaving.** Fifteen clients each sent the slow beam of 4094 cells from test/run.stet, and hung up. Another radar's search of 4 s then took 58 s. An ordinary beam took 0.3 s.

### Also tried, with no bug found
- About 45 odd spellings of numbers and codes, the limits around 63 and 63.5, tabs, CRLF, lines on each side of 64 KiB, a line cut short, and fields at the ends of their ranges.
- 1,000 drawn sweeps on 60 connections at once, with repeated azimuths, refused lines and arcs across north. The lists matched a separate model written from README.md, `sure` included. Codes gave the same replies as dots, and sending the flagged cells empty changed no trusted cell.
- 500 made-up tornadoes, at limits from 8 to 32 and with up to 30% of their cells empty. Of the 66 with a trusted speed that was wrong, I followed up 9, which fit the limits in README.md: a profile that is far off, or a steep or patchy core.
- Noisy beams of 4096 cells, a profile of 7,000 levels, and 30 full sweeps searched at once, with 750,000 rotations each. Those took 700 MB at most.
- A restart during a search. The server stopped, and came back on the same port with nothing kept.
