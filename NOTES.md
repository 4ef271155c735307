# Notes

## Open questions about the spec
- **Should an echo be flagged when earlier beams and the profile disagree by a whole fold?** Today the beams win, since the profile is rough, so one wrong guess lasts to the end of its echo. That can break rule 5. After `wind 0:0:0`, at a limit of 25, send `-12 -18 -20 -18 -12`, `12 18 20 18 12`, `6 9 10 9 6`, `2 3 3 3 2` and `0 0 0 0 0`, a degree apart. Nothing wrapped, but the second is read as `-38 -32 -30 -32 -38`, and the calm as -50, marked `H`. Flagging would end such a run, but it would also flag real winds that are more than 4/3 of the limit from the profile.
- **Should a steep stretch that rule 8 doesn't cover be flagged?** The owner has allowed it to be a guess, and about 1 in 1,500 wild cores is trusted with a wrong speed because flags stretch its run past 16 cells. Flagging every such stretch would also lose those that are guessed right.
- **When does evidence conflict?** If one dissenting neighbor were enough, every real rotation would be flagged, since its two sides disagree. So a reading stands if it would still win with all the evidence against it counted twice. Otherwise the value is flagged. A short run (rule 8) overrules a reading that stands, but a value that was flagged stays flagged, even inside such a run.
- **Should two specks count as steps of a short run?** Rule 8 only leaves out empty cells, so they do. If the way through them joins the wind at both ends a fold away, the smooth cells between them are flagged. Rule 4 forbids correcting those.
- **How sharp are "sharp opposing winds"?** The spec gives no number. I chose 20 m/s between touching cells.

## Rules that must always hold
1. A speed only ever changes by a whole multiple of twice the radar's limit.
2. An empty cell stays empty, and a measured one is never dropped or moved.
3. A value with conflicting evidence comes back exactly as I sent it, and flagged.
4. A flagged value is never used to correct a neighbor, in its own beam or a later one.
5. A small, real rotation isn't smoothed away.
6. The server never makes up an impossible wind.
7. Nobody else's beams, and no line of mine that was refused, change my results.
8. A run of 1 to 16 touching cells that joins the trusted wind at both its ends, in steps smaller than the limit, is never trusted with any other reading.

## Other rules
- The profile is sent once and stays in force, and a beam before the first profile is refused.
- A measured speed may be up to 1 m/s past the limit, since radars round. One that's further out, such as -999 for "missing", gets the beam refused.
- Only those of the last three beams that point within 5° in azimuth and 2° in elevation are neighbors. They're matched by distance, so the spacing and the limit may change from beam to beam.
- A rotation is only noted if the radar turned more than it tilted. Each cell is compared with just the one at its center in the last beam, so a coarse beam after a fine one can miss a small rotation.
- A scattered cell that the profile backs can be trusted, even if it's really noise.
- The profile is blended between its levels, and is that of the nearest level beyond them.
- Blank lines are ignored.
- A connection is closed after 15 minutes of silence, or a minute of it partway through a line.
- A beam that's moved to the slow lane is logged as a stopped task, but is still answered. Its wait there has no limit.
- A beam that takes 10 seconds of processor time gets an error, and changes nothing.
