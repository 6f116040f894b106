# Notes

## Open questions
- **Which time scale?** The spec names none. Times are written as in UTC, but every day has 86,400 seconds, and a leap second is refused. A path across a leap second should be tabulated in a uniform scale, such as TDB.
- **Which axes and unit?** The spec names none, and a file records neither. Every table is taken to be in kilometers, on the same axes.
- **How close must a path be between its points?** The spec only binds the supplied points, so `fit` saves any path that meets them, and its warning is a guess. With a row a minute in low orbit and a tolerance of 1 m, a burn of 10 m/s can leave the path 100 to 200 m off with no warning. A bound would need more input, such as velocities or the times of burns.
- **Should a fit that gets a warning be refused?** Today it's saved, and overrides older segments. A tolerance that's finer than rounding can do that much harm: the Earth's hourly orbit is 10 km off between its points at 1e-8 km, and within the tolerance at 1e-7 km.
- **Should names that look alike be one body?** Only the case of ASCII letters is ignored. So "Šteins" and "šteins" don't override each other, and nor do names that differ by how an accent is encoded or by a zero-width character. Comparing them as Unicode would change what existing files mean.

## Rules that must always hold
1. Every point that I supplied comes back within my tolerance, or the fit is refused.
2. Where segments overlap, the one added last wins.
3. I never get an extrapolated position. Outside the coverage, I'm told which link is missing.
4. A position is the sum of the links between the two bodies, and needs no other link.
5. Extracting a date range changes no position inside it, by even a bit.
6. No command loses a segment that I stored, even in a crash or beside another run.
7. A damaged file is refused, and never read as another path.

## Other rules
- The tolerance is a straight-line distance, and not a limit on each axis.
- A table needs at least two rows, with rising times. Its columns may come in any order, and others are ignored, but no two may have the same name.
- A segment covers all the time from its table's first row to its last. To leave a hole uncovered, fit the two sides separately.
- `fit` warns when it estimates that the path may be off by over ten tolerances between two points. It still saves the segment, and exits with 0.
- Where two pieces meet, the path may jump by up to twice the tolerance.
- `fit` refuses a name with any kind of space at an end. A file that already has one with a space outside ASCII is still read.
- A time that's finer than a microsecond is refused, and never rounded.
- A newer segment wins even if it has another center, and even if that center's own link is missing.
- Links that form a loop overlap too, as when one segment has the Moon from the Earth and another the Earth from the Moon. The oldest of them isn't used, and nor is a segment that it overrode.
- A body's position from itself is always zero, and needs no segment.
- A position that's too large for 64-bit numbers is refused.
- `position` prints nothing unless every time has a position, and reports the first that doesn't.
- A file can't be merged into itself. Merging a file twice adds its segments twice.
- An extract may be only partly covered, but one that would be empty is refused.
- `fit` saves and warns before it prints its summary. If that can't be written, it exits with 2, but the segment stays.
