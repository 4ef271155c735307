# Notes

## Open questions about the spec
None.

## Rules that must always hold
1. A speed only ever changes by a whole multiple of twice the radar's limit.
2. An empty cell stays empty, and gives the same results however it's written. A measured one is never dropped or moved.
3. A value with conflicting evidence comes back exactly as I sent it, and flagged. A witness that rules 9 to 11 leave out isn't conflicting evidence.
4. A flagged value is never used to correct a neighbor, in its own beam or a later one. In a sweep, it counts as an empty cell.
5. A small, real rotation isn't smoothed away.
6. The server never makes up an impossible wind.
7. A run of 1 to 16 touching cells that joins the trusted wind at both its ends, in steps smaller than the limit, is never trusted with any other reading.
8. An echo that's adrift from the profile, as README.md defines that, comes back flagged, and a reply with no echo adrift loses nothing to this rule. The owner accepts its limits, and doesn't want it sharpened.
9. A beam at another elevation has no say where the profile's winds differ by over a third of the limit.
10. An older beam never backs a reading over the limit from the latest one's speed, unless the profile does.
11. The cell before never backs a reading if its own speed backs another.
12. Every pair with no better rival, as README.md defines those, is found, and nothing else. Each one that's listed has two trusted speeds, exactly as their replies gave them.
13. Nobody else's beams, and no line of mine that was refused, change my results. Neither `sweep` nor `rotations` changes any beam's reply.
14. A full sweep fits on every connection at once. The owner accepts about 40 radars for each GB.

## Other rules
- A rotation is only noted if the radar turned more than it tilted. Each cell is compared with just the one at its center in the last beam, so a coarse beam after a fine one can miss a small rotation.
- Two specks may count as steps of a short run. If the way through them joins the wind at both ends a fold away, the smooth cells between them are flagged.
- All the echoes that are adrift in a reading are flagged together, even if one led another there.
- The profile is blended between its levels, and is that of the nearest level beyond them.
- Zeros after the sixth decimal don't count against a number, so `5.0000000` is 5 and `-999.0000000` is a code.
- Blank lines are ignored.
- A connection is closed after 15 minutes of silence, or a minute of it partway through a line. Either way, it gets `error silent for too long`.
- `sweep` needs no profile.
- A beam at 360° is kept as one at 0°, so it has the smallest left azimuth in a tie.
- After a beam is skipped for having too many cells, a shorter one that fits is still kept.
- Beams don't slow down as a sweep fills.
- A beam or a search that's moved to another lane is logged as a stopped task, but is still answered.
- A search that needs from 1 to 2 seconds can wait about 2 seconds for each long search, and lose a second in the express lane.
