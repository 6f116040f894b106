# sail

`sail` stores trajectories as segments of Chebyshev polynomials, in a binary file that's far smaller than a table of positions. Each segment names an object, the center that it's measured from, and a span of time. [FORMAT.md](FORMAT.md) describes the file.

Build it with `stet build -o tmp/sail`, and put that on your PATH.

## An example

A table is CSV with the columns `time`, `x`, `y` and `z`, in kilometers. This makes two, with a row for each hour of March:

```sh
circle() {
  awk -v radius=$1 -v hours=$2 'BEGIN {
    print "time,x,y,z"
    for (h = 0; h <= 720; h++) printf "2027-03-%02dT%02d:00:00Z,%.6f,%.6f,0\n",
      h / 24 + 1, h % 24, radius * cos(6.283 * h / hours), radius * sin(6.283 * h / hours)
  }'
}
circle 200000 247 > sail.csv
circle 149600000 8766 > earth.csv
```

Fit them to within a meter, merge them, cut out a week and ask where the sail is:

```sh
sail fit sail.csv --object sail --center earth --tolerance 0.001 --into sail.seg
sail fit earth.csv --object earth --center sun --tolerance 0.001 --into earth.seg
sail merge earth.seg sail.seg --into mission.seg
sail extract mission.seg --from 2027-03-08 --to 2027-03-15 --out week.seg
sail list week.seg
sail position week.seg sail sun 2027-03-10 2027-03-10T06:30:00Z
sail position week.seg sail earth 2027-03-16
```

The last one is refused:

```text
sail: no position of sail from earth at 2027-03-16T00:00:00Z: missing link: sail -> earth (ends 2027-03-15T00:00:00Z)
```

- `fit` and `merge` add to the end of the `--into` file, and make it if it's missing. Where an object's segments overlap, the one added last wins. `extract` only makes a new file.
- `--degree` sets the highest degree, which is 12 by default. A table named `-` is standard input.
- An option that's given twice is refused, even with the same value.
- Times are RFC 3339, to the microsecond. A date means the midnight that begins it, even after `--to`. A span includes both ends.
- The exit code is 1 if there's no answer, as for a missing link, and 2 for a bad argument or file.

## Extracting one object or one center

`extract` takes only from the segments of `--object`, or those that are measured from `--center`. With both, a segment has to match both, and they have to be different bodies. Names match as they do in `position`.

```sh
sail extract mission.seg --from 2027-03-08 --to 2027-03-15 --object sail --center earth --out station.seg
```

Nothing is converted, and a center's own links aren't brought along, so that file has a missing link for the sail from the Sun. If there's nothing to take, `extract` makes no file and exits with 1.

A name never brings back a path that was overridden. If a newer segment had the sail from the Sun on March 10, the new file would have a hole for that day, and not the old plan. Likewise, it has a hole where a link gives way in a loop.

## Velocities

`state` is like `position`, but adds the columns `vx`, `vy` and `vz`, in km/s. It works on any file, since a link's velocity is the rate of change of the polynomial that gives its position.

```sh
sail state week.seg sail sun 2027-03-10 2027-03-10T06:30:00Z
```

## Ranges

Both commands take a range in place of their times. This writes a state for every six hours:

```sh
sail state week.seg sail earth --from 2027-03-08 --to 2027-03-15 --step 21600 > states.csv
```

There's a row at `--from`, one at each step after it that falls before `--to`, and one at `--to`. Only those times need coverage. The step is a decimal number of seconds, such as 60 or 0.25, in whole microseconds. A range may have up to 2,000,000 rows.

## Fitting velocities

With `--velocity-tolerance`, in km/s, `fit` needs the columns `vx`, `vy` and `vz`, and a degree of at least 3. Without it, those columns are ignored.

```sh
sail fit states.csv --object sail --center earth --tolerance 0.001 --velocity-tolerance 1e-6 --into again.seg
```

Every velocity comes back within that tolerance, measured as the length of the difference, or the fit is refused. The velocities also shape the path between rows: a low orbit with a row every 15 minutes is 22 km off without them, and 2 meters with them.

## Limits

- Every day has 86,400 seconds, and a leap second is refused. Tabulate a path across one in a uniform scale, such as TDB.
- All tables are in kilometers and km/s, on one set of axes. A file records neither, so `sail` can't check that.
- No cell of a table may have a line break, even in the header or an ignored column, since two stray quotes, such as ditto marks, would swallow the rows between them. `fit` refuses such a table with exit code 2, and gives the line where that row begins.
- The tolerance binds only at the supplied points. Between them, `fit` follows an estimate from the nearby points and any velocities that it fits, and warns if they seem too sparse, noisy or at odds. That's only a guess, which can miss a maneuver or greatly understate it, so fit the two sides of a maneuver separately. A fit that gets a warning is still saved, and exits with 0.
- The smallest tolerance that a table allows is the largest absolute value of any x, y or z in it, divided by 10^15. `fit` refuses a finer one with exit code 1, and gives that number. So it does for a velocity tolerance below the largest absolute vx, vy or vz, divided by 10^12.
- Velocities may jump at a join between two pieces, and at an override's edge. They're only bound at rows that were fitted with a velocity tolerance.
- Names ignore only the case of ASCII letters. "Šteins" and "šteins" are two bodies, and so are two encodings of an accent.
- `fit` refuses, with exit code 2, an object or a center that has an invisible character (Unicode's Default_Ignorable_Code_Point) or any space other than U+0020. Files that already have such names can still be listed, merged, extracted and queried by those names.
- Where links form a loop, as when one segment has the Moon from the Earth and another the Earth from the Moon, the oldest of them gives way. If nothing then joins two bodies, the refusal ends with that link, as in `nothing joins earth to sun; earth -> moon gives way in a loop`.

## What's proved

The proofs cover the runs that don't panic or run out of memory. They take your options and your table as `sail` has read them. That reading is only tested, as are the disk and the digits and words that are printed.

A body's *link* is its position from its center, as one segment gives it at one time. The link from the segment that was added last *wins*.

**Fitting**
- The segment that `fit` saves has the bodies that you named, covers the time from the first point to the last, and gives back every point within your tolerance. This holds because each piece is checked against its points on every run, and divided if it misses. That a fit is found at all is only tested.
- With a velocity tolerance, that segment also gives back every velocity within it, which is checked on every run too.
- If either tolerance is below the smallest that the table allows, `fit` makes or changes no file. It refuses no other tolerance for that reason. In working out those limits, finding the table's largest values is proved, and dividing them is only tested.
- `fit` never saves a new segment whose object or center hides a character. Which characters count is only tested, for every code point.

**Files**
- A file that `sail` writes reads back as the same segments, in order and bit for bit.
- `fit` and `merge` save the file's old segments and then the new ones, and `merge` keeps the order of its files. Neither succeeds without saving, or saves over a file that it can't read. Adding segments is the only way that the program can change an existing file.
- A file is never read unless its checksum matches, so one with any single byte changed is refused. Wider damage has about one chance in four billion of matching.

**Positions**
- Throughout its span, a file's last segment gives its object's position from its center, whatever came before it, unless that position overflows.
- Adding segments overrides their objects' links throughout their spans. The only other link that's set aside is the oldest one of a loop.
- Otherwise a body has a link at just the times that its segments cover. No segment or stored polynomial is ever evaluated outside its span.
- A position is the sum of the winning links from the object up to the first body that it shares with the center, less those from the center up to that body. The sum is rounded as 64-bit numbers are.
- Whenever those links exist, that position is given, unless it overflows. No other link is needed.
- `position` and `state` find their links through an index, which gives the same answers as looking at every segment, to the last bit. Its speed is only tested.
- A link is reported missing just when the two bodies lead to no common body. Following links never hangs.
- Once it has read its file, `position` prints just when every time has a position, and all that it prints is a table made from those, in order.
- When a missing-link message says that a body's link ends or starts, the body has no link at the time that you asked for, and those are its nearest links before and after. Which bodies the message names is only tested.

**States**
- A state's position is just what `position` gives, to the last bit, and there's no state where there's no position.
- Its velocity is added along the same links, and each link's comes from the same piece of the same segment as its position. The state is given unless a sum overflows.
- Throughout its span, a file's last segment gives its object's state from its center, unless that overflows.
- Once it has read its file, `state` prints just when every time has a state, and all that it prints is a table made from those, in order.

**Ranges**
- A range's times are its start, each whole number of steps after it that falls before its end, and its end, with none repeated. They're passed on to be printed just as listed times are. Refusing a bad range is only tested.

**Extracts**
- An extract's coefficients are copies, and it covers no time outside its range.
- Without a name, the file that `extract` saves gives the same positions and velocities inside its range as the one that it read, to the last bit. It's only refused as empty if no segment reaches into the range.
- With a name, every segment that's saved matches each name that you gave.
- Inside its range, an extract by name gives the same positions and velocities as the whole file, to the last bit, or else a missing link.
- It keeps every winning link in the range that matches your names, except where that link gives way in a loop, and it never gives an answer from any other link. It's only refused as empty if there's no link to keep. The order of its segments, and that none is split, repeated or dropped without need, are only tested.

## What's only tested

- The arithmetic: evaluating a polynomial and its rate of change, measuring a distance, and accuracy between the supplied points. The tolerances' proofs take the first two as they are.
- Reading the command line, tables, names and times, passing them to the right command, all that's printed, and the exit codes.
- That an extract with nothing to take makes no file.
- That a missing-link message names just the links that it would take to get a position, or else where the two chains stop and any link that gives way there.
- That a crash, a failing disk or a second run loses nothing, and that a file is never merged into itself.
- That the proofs' layout, in src/layout.stet, is the one in FORMAT.md, and that a file which another program lays out differently is read correctly. A file's structure is checked on every read.

## Speed

A million points of a low orbit, in 58 MB of CSV, are fitted to a meter in about 8 seconds, and take 5 MB. Looking up 20,000 positions in that file takes a tenth of a second, and a range of 2,000,000 states takes about 2 seconds and 320 MB of memory. A range takes about as long from tens of thousands of segments as from one, however they overlap. Fitting a million points with their velocities takes about 15 seconds. Extracting by name from 100,000 segments that lie end to end takes up to 3 seconds. Where thousands overlap with different ends, its time grows with their square: 2 seconds for 5,000, and 40 for 20,000. Tables and files are held in memory.
