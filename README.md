# sail

`sail` stores trajectories as segments of Chebyshev polynomials, in a binary file that's far smaller than a table of positions. Each segment names an object, the center that it's measured from, and a span of time. [FORMAT.md](FORMAT.md) describes the file.

Build it with `stet build -o tmp/sail`, and put that on your PATH.

## An example

A table is CSV with the columns `time`, `x`, `y` and `z`, in kilometers. This makes two, with a row for each hour of March:

```sh
circle() {
  awk -v radius=$1 -v hours=$2 'BEGIN {
    print "time,x,y,z"
    for (h = 0; h <= 720; h++) printf "2027-03-%02dT%02d:00:00Z,%.6f,%.6f,0\n",
      h / 24 + 1, h % 24, radius * cos(6.283 * h / hours), radius * sin(6.283 * h / hours)
  }'
}
circle 200000 247 > sail.csv
circle 149600000 8766 > earth.csv
```

Fit them to within a meter, merge them, cut out a week and ask where the sail is:

```sh
sail fit sail.csv --object sail --center earth --tolerance 0.001 --into sail.seg
sail fit earth.csv --object earth --center sun --tolerance 0.001 --into earth.seg
sail merge earth.seg sail.seg --into mission.seg
sail extract mission.seg --from 2027-03-08 --to 2027-03-15 --out week.seg
sail list week.seg
sail position week.seg sail sun 2027-03-10 2027-03-10T06:30:00Z
sail position week.seg sail earth 2027-03-16
```

The last one is refused:

```text
sail: no position of sail from earth at 2027-03-16T00:00:00Z: missing link: sail -> earth (ends 2027-03-15T00:00:00Z)
```

- `fit` and `merge` add to the end of the `--into` file, and make it if it's missing. Where an object's segments overlap, the one added last wins. `extract` only makes a new file.
- The tolerance holds at the supplied points. Between them, `fit` follows an estimate from the nearby points, and warns if they seem too sparse or noisy. `--degree` sets the highest degree, which is 12 by default. A table named `-` is standard input.
- Times are RFC 3339, to the microsecond. A date means the midnight that begins it, even after `--to`. A span includes both ends.
- The exit code is 1 if there's no answer, as for a missing link, and 2 for a bad argument or file.

## What's proved

These are about segments in memory, after they're read and before they're written.

- A fit covers the time from the first point to the last, and gives back every point within the tolerance. This holds because each piece is checked against its points on every run, and divided if it misses. That a fit is found at all is only tested.
- Adding a segment overrides its object's link throughout its span, and changes no other link.
- A body has a link at just the times that its segments cover. No segment or stored polynomial is ever evaluated outside its span.
- The route that a position takes follows each body's newest link, from both ends to one common body.
- Inside its range, an extract gives the same positions as the whole file, to the last bit. Its coefficients are copies, and it covers no time outside the range.

## What's only tested

- The arithmetic: evaluating a polynomial, measuring a distance, adding up a route, and accuracy between the supplied points.
- That a route is found whenever there is one, needs no link above the common body, and otherwise names the right missing link.
- Reading tables and times, and that a file reads back in order, bit for bit. Its checksum and structure are checked on every read.
- That a merge keeps every segment in order, and that a crash, a failing disk or a second run loses nothing.

## Speed

A million points of a low orbit, in 58 MB of CSV, are fitted to a meter in about 8 seconds, and take 5 MB. Looking up 20,000 positions in that file takes a tenth of a second. Tables and files are held in memory.
