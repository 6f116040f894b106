# sail

`sail` is for a group that shares predicted paths, such as a solar sail's team and its ground stations. A table with a position for every minute of a mission is bulky to pass around, and awkward to correct. `sail` fits such a table with short polynomials, to within a tolerance that you choose, and saves them in a far smaller file. Whoever has that file can ask where one body is from another, at any time that it covers.

A file holds *segments*. Each is the path of an *object*, measured from a *center*, over a span of time, and is made of *pieces*, which are Chebyshev polynomials. A newer segment *overrides* an older one for the same object, so you correct a plan by adding to it. A body's position from its center at one time is a *link*, and `sail` adds links up: the sail from the Earth and the Earth from the Sun give the sail from the Sun. If a link is missing, it says which, and never extrapolates.

## An example

Build the program, put it on your PATH, and go to an empty folder:

```sh
stet build -o tmp/sail
export PATH="$PWD/tmp:$PATH"
cd "$(mktemp -d)"
```

A table is CSV with the columns `time`, `x`, `y` and `z`, in kilometers. This makes two, with a row for each hour of March:

```sh
circle() {
  awk -v radius=$1 -v hours=$2 'BEGIN {
    print "time,x,y,z"
    for (h = 0; h <= 720; h++) printf "2027-03-%02dT%02d:00:00Z,%.6f,%.6f,0\n",
      h / 24 + 1, h % 24, radius * cos(6.283 * h / hours), radius * sin(6.283 * h / hours)
  }'
}
circle 200000 247 > sail.csv
circle 149600000 8766 > earth.csv
```

Fit them to within a meter, merge them, cut out a week and ask where the sail is from the Sun:

```sh
sail fit sail.csv --object sail --center earth --tolerance 0.001 --into sail.seg
sail fit earth.csv --object earth --center sun --tolerance 0.001 --into earth.seg
sail merge earth.seg sail.seg --into mission.seg
sail extract mission.seg --from 2027-03-08 --to 2027-03-15 --out week.seg
sail list week.seg
sail position week.seg sail sun 2027-03-10 2027-03-10T06:30:00Z
```

The 77 KB of tables take under 2 KB in mission.seg, and the commands print this:

```text
fitted 721 points with 4 pieces; the largest error is 0.000627 km
fitted 721 points with 1 piece; the largest error is 2e-05 km
#  object  center  start                 end                   pieces
1  earth   sun     2027-03-08T00:00:00Z  2027-03-15T00:00:00Z       1
2  sail    earth   2027-03-08T00:00:00Z  2027-03-15T00:00:00Z       2
time,x,y,z
2027-03-10T00:00:00Z,147951691.19594136,22926357.431016818,0
2027-03-10T06:30:00Z,147864047.8360227,23639866.7454797,0
```

A time after that week is refused:

```sh
sail position week.seg sail earth 2027-03-16
```

```text
sail: no position of sail from earth at 2027-03-16T00:00:00Z: missing link: sail -> earth (ends 2027-03-15T00:00:00Z)
```

## Using the commands

- `fit` and `merge` add to the end of the `--into` file, and make it if it's missing. Where an object's segments overlap, the one added last wins. `extract` only makes a new file.
- `--degree` sets the highest degree, which is 12 by default. A table named `-` is standard input.
- `position` and `state` print nothing unless every time has an answer.
- An option that's given twice is refused, even with the same value.
- Times are RFC 3339, to the microsecond. A date means the midnight that begins it, even after `--to`. A span includes both ends.
- The exit code is 1 if there's no answer, as for a missing link, and 2 for a bad argument or file.

## Extracting one object or one center

`extract` takes only from the segments of `--object`, or those that are measured from `--center`. With both, a segment has to match both, and they have to be different bodies. Names match as they do in `position`.

```sh
sail extract mission.seg --from 2027-03-08 --to 2027-03-15 --object sail --center earth --out station.seg
```

Nothing is converted, and a center's own links aren't brought along, so that file has a missing link for the sail from the Sun. If there's nothing to take, `extract` makes no file and exits with 1.

A name never brings back a path that was overridden. If a newer segment had the sail from the Sun on March 10, the new file would have a hole for that day, and not the old plan. Likewise, it has a hole where a link gives way in a loop.

## Velocities

`state` is like `position`, but adds the columns `vx`, `vy` and `vz`, in km/s. It works on any file, since a link's velocity is the rate of change of the polynomial that gives its position.

```sh
sail state week.seg sail sun 2027-03-10 2027-03-10T06:30:00Z
```

## Ranges

`position` and `state` take a range in place of their times. This writes a state for every six hours:

```sh
sail state week.seg sail earth --from 2027-03-08 --to 2027-03-15 --step 21600 > states.csv
```

There's a row at `--from`, one at each step after it that falls before `--to`, and one at `--to`. Only those times need coverage. The step is a decimal number of seconds, such as 60 or 0.25, in whole microseconds. A range may have up to 2,000,000 rows.

## Fitting velocities

With `--velocity-tolerance`, in km/s, `fit` needs the columns `vx`, `vy` and `vz`, and a degree of at least 3. Without it, those columns are ignored.

```sh
sail fit states.csv --object sail --center earth --tolerance 0.001 --velocity-tolerance 1e-6 --into again.seg
```

Every velocity comes back within that tolerance, measured as the length of the difference, or the fit is refused. The velocities also shape the path between rows: a low orbit with a row every 15 minutes is 22 km off without them, and 2 meters with them.

## Limits

- Every day has 86,400 seconds, and a leap second is refused. Tabulate a path across one in a uniform scale, such as TDB.
- All tables are in kilometers and km/s, on one set of axes. A file records neither, so `sail` can't check that.
- No cell of a table may have a line break, even in the header or an ignored column, since two stray quotes, such as ditto marks, would swallow the rows between them. `fit` refuses such a table with exit code 2, and gives the line where that row begins.
- The tolerance binds only at the supplied points. Between them, `fit` follows an estimate from the nearby points and any velocities that it fits, and warns if they seem too sparse, noisy or at odds. That's only a guess, which can miss a maneuver or greatly understate it, so fit the two sides of a maneuver separately. A fit that gets a warning is still saved, and exits with 0.
- The smallest tolerance that a table allows is the largest absolute value of any x, y or z in it, divided by 10^15. `fit` refuses a finer one with exit code 1, and gives that number. So it does for a velocity tolerance below the largest absolute vx, vy or vz, divided by 10^12.
- An extract keeps whole pieces, so it holds coefficients beyond its range. One instant of a year's orbit can carry 91 days. `sail` won't use them, but whoever gets the file can, which matters if the rest of a plan is private.
- A save puts a new file in the old one's place, so it parts two hard links, and the other name keeps the old segments. Symbolic links go on working.
- Velocities may jump at a join between two pieces, and at an override's edge. They're only bound at rows that were fitted with a velocity tolerance.
- Names ignore only the case of ASCII letters. "Šteins" and "šteins" are two bodies, and so are two encodings of an accent.
- `fit` refuses, with exit code 2, an object or a center that has an invisible character (Unicode's Default_Ignorable_Code_Point) or any space other than U+0020. Files that already have such names can still be listed, merged, extracted and queried by those names.
- Where links form a loop, as when one segment has the Moon from the Earth and another the Earth from the Moon, the oldest of them gives way. If nothing then joins two bodies, the refusal ends with that link, as in `nothing joins earth to sun; earth -> moon gives way in a loop`.

## What's proved

In short:
- A fit that's saved gives back your points within your tolerance. That's checked on every run, and it's proved that nothing is saved without the check.
- The segment that was added last wins, and nothing is extrapolated.
- A position or a velocity is the sum of the links between the two bodies.
- An extract changes no answer inside its range, though one by name may have fewer answers.
- A file reads back just as it was written, and only changes by having segments added.

The proofs start from your options and your table as `sail` has read them, and cover the runs that don't panic or run out of memory. That reading, the arithmetic of the polynomials, the disk and the printed words are [only tested](#whats-only-tested). The rest of this section gives the details.

### Fitting
The segment that `fit` saves has the bodies that you named, and runs from your first point to your last. It gives back every point within your tolerance, and every velocity too if you gave a velocity tolerance. This holds because each piece is checked on every run, and divided if it misses. That a fit is found at all is only tested.

If a tolerance is below the smallest that your table allows, no file is made or changed, and no other tolerance is refused for that reason. Finding the table's largest values for those limits is proved, but dividing them is only tested.

`fit` never saves a name that hides a character. Which characters count is only tested, for every code point.

### Files
A file reads back as the segments that were saved, in order and bit for bit. It's never read unless its checksum matches, so one with any single byte changed is refused. Wider damage has about one chance in four billion of matching.

Adding segments is the only way that `sail` can change an existing file. `fit` and `merge` put the new segments after the old ones, and `merge` keeps the order of its files. Neither succeeds without saving, or saves over a file that it can't read.

### Positions and states
A body has a link at just the times that its segments cover, and the segment that was added last gives it. The one exception is the oldest link of a loop, which gives way. So whatever came before it, a file's last segment gives its object's position and velocity from its center, unless they overflow. No segment or piece is ever evaluated outside its span.

To find a position, `sail` adds the links from the object up to the first body that it shares with the center, and subtracts those from the center up to that body, rounding as 64-bit numbers do. If those links exist, you get the position unless it overflows, whatever other links are missing. You're told of a missing link just when the two bodies lead to no common body. Following links never hangs.

A state has just the position that `position` gives, and is refused wherever that is. Its velocity is added along the same links, from the same pieces. You get the state unless a sum overflows.

Once they've read their file, both commands print just when every time has an answer, and then print only the table of those answers, in order. They use an index, which gives the same bits as looking at every segment. Its speed is only tested.

When a message says that a missing link ends or starts, the body has no link at the time that you asked for, and those are its nearest links before and after. Which bodies the message names is only tested.

### Ranges
A range's times are its start, each step after it that falls before its end, and its end, with none repeated. They're then treated just as if you had listed them. Refusing a bad range is only tested.

### Extracts
An extract's coefficients are copies, and its segments cover no time outside its range. Without a name, it gives the same positions and velocities inside that range as the whole file, to the last bit. It's only refused as empty if no segment reaches into the range.

With a name, every segment matches each name that you gave, and inside the range you get either the whole file's answer or a missing link. The extract keeps each matching link that isn't overridden and doesn't give way in a loop, and never answers from any other. It's only refused as empty if there's no such link. The order of its segments, and that none is split, repeated or dropped without need, are only tested.

## What's only tested

- The arithmetic is only tested: evaluating a polynomial and its rate of change, measuring a distance, and the accuracy between your points. The tolerances' proofs take the first two as they are.
- So are reading the command line, tables, names and times, passing them to the right command, the digits and words that are printed, and the exit codes.
- Tests show that a crash, a failing disk or a second run loses nothing, that a file is never merged into itself, and that an extract with nothing to take makes no file.
- They check that a missing-link message names just the links that it would take to get a position, or else where the two chains stop and any link that gives way there.
- They check that the proofs' layout, in src/layout.stet, is the one in [FORMAT.md](FORMAT.md), and that a file which another program lays out differently is read correctly. A file's structure is checked on every read.

## Speed

Tables and files are held in memory. A million points of a low orbit take 58 MB as CSV, and 5 MB once they're fitted to a meter.

| Job | Rough time |
|-|-|
| Fitting those million points | 8 s |
| Fitting a million points with their velocities | 15 to 20 s |
| Looking up 20,000 positions in that file | 0.1 s |
| Printing a range of 2,000,000 states, in under 400 MB of memory | 2 s |
| Extracting by name from 100,000 segments that lie end to end | 3 s |
| Extracting by name from 5,000 segments that overlap with different ends | 2 s |
| The same from 20,000 such segments, as the time grows with their square | 40 s |

A range takes about as long from tens of thousands of segments as from one, however they overlap.

## Working on the code

src/main.stet reads the command line and runs a module of src/commands/, where each command's tests are too. Those that span several commands are in src/main.tests. The tests share the helpers in src/tool.tests, src/samples.tests and src/models.tests, and the scripts in test/ run the built program.

[FORMAT.md](FORMAT.md) describes the file, and [NOTES.md](NOTES.md) has the rules that a change has to keep. To check a change, run `stet prove --thorough`, and then `stet test --thorough --scripts`.
