# Notes

## Open questions
None.

## Rules that must always hold
1. Every point that I supplied comes back within my tolerance, or the fit is refused.
2. Where segments overlap, the one added last wins.
3. I never get an extrapolated position. Outside the coverage, I'm told which link is missing.
4. A position is the sum of the links between the two bodies, and needs no other link.
5. Extracting a date range changes no position inside it, by even a bit.
6. No command loses a segment that I stored, even in a crash or beside another run.
7. A damaged file is refused, and never read as another path.
8. No fit is saved with a tolerance below its table's limit, or with a name that hides a character, and a refused fit leaves my file just as it was.
9. Every file that an earlier version opened still opens, and gives the same positions and velocities, bit for bit.
10. With a velocity tolerance, every velocity that I supplied comes back within it, or the fit is refused.
11. A state's position is just what `position` gives, and its velocity comes from the same pieces of the same segments. An extract changes neither inside its range, by even a bit.
12. A range prints just what its times would print if I listed them.
13. Every segment in an extract matches each name that I gave. A name may leave me with a missing link, but never with a position or a velocity that the whole file doesn't give.
14. Without a name, an extract has the range's part of every segment, even one that's overridden.
15. A merge of a file into itself is refused, by any path and beside any other run, so it never undoes a correction.
16. No row or option that I supply is dropped without a word.

## Other rules
- The tolerance is a straight-line distance, and not a limit on each axis.
- A table's smallest tolerances are worked out in decimal, so a coordinate of 1124.9 allows 1.1249e-12. Tables and tolerances are first read as 64-bit numbers, so digits past the 15th may be rounded.
- If both tolerances are too fine, `fit` reports `--tolerance`.
- A table needs at least two rows, with rising times. Its columns may come in any order, and others are ignored, but no two may have the same name.
- In a cell, a lone CR counts as a line break, but Unicode's other line separators don't. A line break is reported before a table's bad values, even those on earlier lines.
- A segment covers all the time from its table's first row to its last. To leave a hole uncovered, fit the two sides separately.
- `fit` warns when it estimates that the path may be off by over ten tolerances between two points.
- Between two rows, the path follows the positions alone if they give a surer estimate, and agree with both rows' velocities. So rounded velocities don't spoil a path that's already pinned down.
- Pieces only meet at rows, so a low `--degree` may be far off between sparse rows, even with their velocities.
- Where two pieces meet, the path may jump by up to twice the tolerance. The later piece gives the position and the velocity at that instant.
- `fit` refuses a name with an ordinary space at an end. Those inside a name are kept, and two differ from one.
- `fit` refuses a name that hides a character even if the file already has that name.
- A time that's finer than a microsecond is refused, and never rounded.
- A newer segment wins even if it has another center, and even if that center's own link is missing.
- When the oldest link of a loop gives way, a segment that it overrode isn't used either.
- A body's position from itself is always zero, and needs no segment.
- A position that's too large for 64-bit numbers is refused.
- A velocity is refused if any link's, or any sum on the way, is too large for 64-bit numbers. `position` still answers then.
- `position` and `state` print nothing unless every time has an answer, and report the first that doesn't. Where there's no position, they give the same message.
- A step is written as digits with at most one point, and no sign, exponent or unit. It may be longer than the range, and may have zeros past the sixth place.
- Merging a file twice adds its segments twice.
- Two hard links are one file to `merge`, until a save parts them. A merge that would make its file is refused if an input is removed meanwhile, as that may have been the same file.
- An extract may be only partly covered, but one that would be empty is refused.
- With a name, an extract leaves out just the times when the object's winning segment has another center than `--center`, or gives way in a loop. That may split a segment, or drop it. The cut is a microsecond clear of those times, and isn't reported.
- `fit` saves and warns before it prints its summary. If that can't be written, it exits with 2, but the segment stays.
