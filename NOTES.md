# Notes

## Open questions about the spec
- **When does evidence conflict?** If one dissenting neighbor were enough, every real rotation would be flagged, since its two sides disagree. So a reading stands if it would still win with all the evidence against it counted twice. Otherwise the value is flagged. A short run (rule 8) overrules a reading that stands, but a value that was flagged stays flagged, even inside such a run.
- **Should two specks count as steps of a short run?** Rule 8 only leaves out empty cells, so they do. If the way through them joins the wind at both ends a fold away, the smooth cells between them are flagged. Rule 4 forbids correcting those.
- **How sharp are "sharp opposing winds"?** The spec gives no number. I chose 20 m/s between touching cells.

## Rules that must always hold
1. A speed only ever changes by a whole multiple of twice the radar's limit.
2. An empty cell stays empty, and a measured one is never dropped or moved.
3. A value with conflicting evidence comes back exactly as I sent it, and flagged.
4. A flagged value is never used to correct a neighbor, in its own beam or a later one.
5. A small, real rotation isn't smoothed away.
6. The server never makes up an impossible wind.
7. Nobody else's beams, and no line of mine that was refused, change my results.
8. A run of 1 to 16 touching cells that joins the trusted wind at both its ends, in steps smaller than the limit, is never trusted with any other reading.

## Other rules
- The profile is sent once and stays in force, and a beam before the first profile is refused.
- A measured speed may be up to 1 m/s past the limit, since radars round. One that's further out, such as -999 for "missing", gets the beam refused.
- Only those of the last three beams that point within 5° in azimuth and 2° in elevation are neighbors. They're matched by distance, so the spacing and the limit may change from beam to beam.
- A rotation is only noted if the radar turned more than it tilted.
- The profile is blended between its levels, and is that of the nearest level beyond them.
- Blank lines are ignored.
- A connection is closed after 15 minutes of silence, or a minute of it partway through a line.
- A beam that's moved to the slow lane is logged as a stopped task, but is still answered. Its wait there has no limit.
- A beam that takes 10 seconds of processor time gets an error, and changes nothing.
