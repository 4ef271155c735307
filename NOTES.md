# Notes

## Open questions about the spec
None.

## Rules that must always hold
1. A speed only ever changes by a whole multiple of twice the radar's limit.
2. An empty cell stays empty, and a measured one is never dropped or moved.
3. A value with conflicting evidence comes back exactly as I sent it, and flagged. A witness that rules 16 to 18 leave out isn't conflicting evidence.
4. A flagged value is never used to correct a neighbor, in its own beam or a later one.
5. A small, real rotation isn't smoothed away.
6. The server never makes up an impossible wind.
7. Nobody else's beams, and no line of mine that was refused, change my results.
8. A run of 1 to 16 touching cells that joins the trusted wind at both its ends, in steps smaller than the limit, is never trusted with any other reading.
9. No echo is trusted while it's adrift from the profile, as README.md defines that. Its cells come back flagged.
10. A reply with no echo adrift loses nothing to rule 9.
11. Each listed rotation has two trusted speeds, exactly as their replies gave them. A flagged value counts as an empty cell.
12. Every pair with no better rival, as README.md defines those, is found, and nothing else.
13. Neither `sweep` nor `rotations` changes any beam's reply.
14. An empty cell gives the same results, however it's written.
15. A full sweep fits on every connection at once. The owner accepts about 40 radars for each GB.
16. A beam at another elevation has no say where the profile's winds differ by over a third of the limit.
17. An older beam never backs a reading over the limit from the latest one's speed, unless the profile does.
18. The cell before never backs a reading if its own speed backs another.

## Other rules
- A reading stands only if it would still win with all the evidence against it counted twice. Otherwise the value is flagged, and it stays flagged even inside a short run (rule 8).
- A steep stretch that rule 8 doesn't cover may be a guess.
- Two specks may count as steps of a short run. If the way through them joins the wind at both ends a fold away, the smooth cells between them are flagged.
- Sharp opposing winds differ by 20 m/s or more between touching cells.
- Rule 9 also flags a real wind that's so far from the profile, and lets a wrong guess inside its bounds stand. The owner accepts both, and doesn't want the rule sharpened.
- All the echoes that are adrift in a reading are flagged together, even if one led another there.
- The profile is sent once and stays in force, and a beam before the first profile is refused.
- A measured speed may be up to 1 m/s past the limit, since radars round. One that's further out gets the beam refused, unless it's -64, -64.5, -999, -9999 or -32768. Those are empty cells, and so is `nan` in any case.
- Zeros after the sixth decimal don't count against a number, so `5.0000000` is 5 and `-999.0000000` is a code.
- Only those of the last three beams that point within 5° in azimuth and 2° in elevation are neighbors. They're matched by distance, so the spacing and the limit may change from beam to beam.
- In rule 17, the latest beam is the last of those neighbors, and its speed is that of its one cell at that distance. If that cell is empty or flagged, or counts as empty by rule 16, no other beam takes its place.
- A rotation is only noted if the radar turned more than it tilted. Each cell is compared with just the one at its center in the last beam, so a coarse beam after a fine one can miss a small rotation.
- Scattered cells that the profile doesn't back are flagged. One that it backs can be trusted, even if it's really noise.
- The profile is blended between its levels, and is that of the nearest level beyond them.
- Blank lines are ignored.
- A connection is closed after 15 minutes of silence, or a minute of it partway through a line. That line gets the error for silence, and not the one for a missing newline.
- A beam or a search that's moved to another lane is logged as a stopped task, but is still answered. Its wait there has no limit.
- A beam that takes 10 seconds of processor time gets an error, and changes nothing.
- `sweep` needs no profile.
- `rotations` takes `delta` and then `width`, and both may have decimals.
- A beam at 360° is kept as one at 0°, so it has the smallest left azimuth in a tie.
- After a beam is skipped for having too many cells, a shorter one that fits is still kept.
- A search that needs from 1 to 2 seconds can wait about 2 seconds for each long search, and lose a second in the express lane. Only slow beams and searches of over 2 seconds wait for all of a long search.
- Beams don't slow down as a sweep fills.
