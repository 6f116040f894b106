# Notes

## Open questions
None.

## Rules that must always hold
1. Every point that I supplied comes back within my tolerance, and so does every velocity if I gave a velocity tolerance. Otherwise the fit is refused.
2. No fit is saved with a tolerance below its table's limit, or with a name that hides a character, and a refused fit leaves my file just as it was.
3. No row or option that I supply is dropped without a word.
4. Where segments overlap, the one added last wins.
5. I never get an extrapolated position. Outside the coverage, I'm told which link is missing.
6. A position is the sum of the links between the two bodies, and needs no other link. A state has just that position, and its velocity comes from the same pieces of the same segments.
7. A range prints just what its times would print if I listed them.
8. Inside its range, an extract changes no position or velocity, by even a bit. Every segment in it matches each name that I gave, and only a name can leave me with a missing link where the whole file has an answer.
9. No command loses a segment that I stored, even in a crash or beside another run.
10. A merge of a file into itself is refused, by any path and beside any other run, so it never undoes a correction.
11. A sound file gives the same bits, whichever version of `sail` wrote it or reads it. A damaged file is refused, and never read as another path.

## Other rules

### Tables, times and names
- A table needs at least two rows, with rising times. Its columns may come in any order, and others are ignored, but no two may have the same name.
- In a cell, a lone CR counts as a line break, but Unicode's other line separators don't. A line break is reported before a table's bad values, even those on earlier lines.
- A time that's finer than a microsecond is refused, and never rounded.
- `fit` refuses a name with an ordinary space at an end. Those inside a name are kept, and two differ from one.
- `fit` refuses a name that hides a character even if the file already has that name.

### Fitting
- The tolerance is a straight-line distance, and not a limit on each axis.
- A table's smallest tolerances are worked out in decimal, so a coordinate of 1124.9 allows 1.1249e-12. Tables and tolerances are first read as 64-bit numbers, so digits past the 15th may be rounded. If both tolerances are too fine, `fit` reports `--tolerance`.
- A segment covers any hole in its table. To leave one uncovered, fit the two sides separately.
- `fit` warns when it estimates that the path may be off by over ten tolerances between two points.
- Between two rows, the path follows the positions alone if they give a surer estimate, and agree with both rows' velocities. So rounded velocities don't spoil a path that's already pinned down.
- Pieces only meet at rows, so a low `--degree` may be far off between sparse rows, even with their velocities.
- Where two pieces meet, the path may jump by up to twice the tolerance. The later piece gives the position and the velocity at that instant.
- `fit` saves and warns before it prints its summary. If that can't be written, it exits with 2, but the segment stays.

### Positions and states
- A newer segment overrides an older one even if it has another center, and even if that center's own link is missing.
- When the oldest link of a loop gives way, a segment that it overrode isn't used either.
- A body's position from itself is always zero, and needs no segment.
- A position is refused if it's too large for 64-bit numbers. So is a velocity, if any link's or any sum on the way is, though `position` still answers then.
- If several times have no answer, `position` and `state` report the first. Where there's no position, they give the same message.
- A step is written as digits with at most one point, and no sign, exponent or unit. It may be longer than the range, and may have zeros past the sixth place.

### Merging and extracting
- Merging a file twice adds its segments twice.
- Two hard links are one file to `merge`, until a save parts them. A merge that would make its file is refused if an input is removed meanwhile, as that may have been the same file.
- An extract's range may be only partly covered. Without a name, the extract has the range's part of every segment, even one that's overridden.
- With a name, an extract leaves out just the times when the object's winning segment has another center than `--center`, or gives way in a loop. That may split a segment, or drop it. The cut is a microsecond clear of those times, and isn't reported.
