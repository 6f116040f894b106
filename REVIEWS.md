# Reviews

## 2027-01-08, at c08947c

I found two bugs: a slow lookup, and a name that's dropped without a word. I saw no panic, no lost segment, and no wrong sum of links.

### What I tried
- 110,000 states from 13,700 random files with overlaps and loops, against a model of my own, and again after an extract with or without names. All agreed.
- 32,000 fits of Kepler orbits against the true path, with sparse, uneven and rounded rows, holes, several degrees, and with or without velocities. None was refused. Also maneuvers, and tables of 200,000 rows.
- Odd CSV, numbers, names, steps and times, the years 0 and 9999, the longest range, and `state` piped into `fit` on the same file.
- A file cut short or changed at every byte, with and without a mended checksum. Links, pipes, 40 writers at once, merges that were killed, and files of up to 100,000 segments.

### Bug 1: a range takes minutes if the file has many overlapping segments
The Earth has one segment. The sail and a chaser are each predicted again every day of a three-year mission, up to its end. That's 2,191 segments, in 1.9 MB.

```sh
python3 -c 'from datetime import *; from math import *
for d in range(1097): print(date(2027,1,1) + timedelta(d), 1.5e8*cos(d/58), 1.5e8*sin(d/58), 0, sep=",")' > rows
fit() { (echo time,x,y,z; tail -n +$2 rows) | sail fit - --object $1 --center sun --tolerance 1 --into m.seg; }
fit earth 1; for day in $(seq 1095); do fit sail $day; fit chaser $day; done
time sail position m.seg earth sun --from 2027-01-01 --to 2030-01-01 --step 60 > earth.csv
```

- **Right:** a few seconds. Each of the 1,578,241 rows needs one segment, and README.md gives about 2 seconds for 2,000,000 states. Newer predictions that override older ones are what the file is for.
- **Seen:** 131 seconds. `extract --object earth` and then the same command print the same bytes in 0.8 seconds together. `state` of the sail from the Sun, for each minute of 2029, takes 70 seconds.

### Bug 2: given two objects or two centers, `extract` quietly drops the first
With the sail and a chaser in mission.seg, both for January 1 to 9:

```sh
sail extract mission.seg --from 2027-01-01 --to 2027-01-09 --object sail --object chaser --out both.seg
```

- **Right:** exit with 2 and make no file. Rule 13 says that every segment matches each name that I gave, and none can match both.
- **Seen:** it prints nothing, exits with 0, and saves only the chaser. So I'd send a file with no sail in it. `--center earth --center sun` likewise takes only the Sun's. Less seriously, `fit --into a.seg --into b.seg` writes only b.seg.

### For the owner to decide
These are known gaps or fair choices, but each could hurt a user.

1. **Should an extract by name say when it leaves a hole?** The sail is from the Earth for January 1 to 9, and a correction is from the Sun for January 3 to 4. `extract --object sail --center earth` leaves that day out, prints nothing and exits with 0. A station that merges it into a file with the old plan still gets the old plan for that day. Whether to leave the hole at all is the open question in NOTES.md.
2. **Should an extract by name keep segments that are wholly overridden?** Each is split at every hole. With 365 plans for one year from the Earth, and then 365 one-hour corrections from the Sun, `--center earth` turns 730 segments in 67 KB into 133,590 in 12 MB. It also takes 15 seconds for 100,000 segments with gaps between them, which README.md's timings leave out.
3. **The path between rows can be far off with no warning.** You've settled that the warning is a guess, so these are only for scale.
   - A circle of 7,000 km and 6,000 s, with a row a minute and a burn of 0.1 km/s at 66 s, is 1.4 km off at `--tolerance 0.001`.
   - A geostationary orbit with a row a day is 84,328 km off.
   - Of the 32,000 smooth orbits, 31 were over 30 tolerances off with no warning, and the worst was about 500. Most had an extra row just after the last.
4. **Should `state` say when a velocity was never fitted?** That circle, with no burn, has velocities 4.7 m/s off at `--tolerance 1`, and 150 m/s at 10. Three rows a second apart, at 10, give a velocity of 0 in place of 7.3 km/s.
5. **Should `fit` be stricter than CSV is?** A table that's cut short inside its last number, as 70 for 7000, is saved, with just the warning about the path between rows. And if a column of notes has the ditto mark `"` in two rows running, they're read as one cell, so the second row is never fitted. Only the count of points shows it.
6. **Should `fit` say when a name is new to the file?** A correction for "šteins" leaves "Šteins" on its old path, as you've settled. One with the center "eart" takes away the object's position from the Earth for its span. Neither fit warns.
7. **A save breaks a hard link.** After a fit into one of a file's two names, the other keeps the old segments. Symbolic links work.

## 2027-01-08, at befd548

This review looked where the one above didn't. The code is the same, so that one's two bugs are still open. I found one new bug, which is rare but gives a wrong position, and a second kind of file that makes a range slow. I saw no panic and no lost segment.

### What I tried
- 170,000 missing-link messages, from files of up to 400 segments and 8 bodies, with ties and loops, against a model of my own. Each named just the links that were needed, or where the chains stop.
- 7,800 fits of flybys, spirals, moons seen from the Sun and starts from rest, against the true path, and 240 at tolerances from a table's limit up. None was refused. Also degrees 1 to 6, and 200,000 noisy rows at degree 32.
- Files written by the first version, at 6ab0f3a, with hidden characters in their names. All 2,901 positions that it gave are the same today.
- 16 writers at once that make one file through four paths, some by dangling links. A merge beside a fit, a merge of 3,000 files, a write that fails partway, and closed or full output.
- Names such as -99 and "help", options that are empty or have no value, and odd paths for `--into` and `--out`.

### Bug 1: beside another run, a file can be merged into itself, which undoes a correction
The sail's plan has x = 1. While a chaser is being fitted, I correct the sail to x = 2, and someone merges the file into itself, as `merge *.seg --into m.seg` would.

```sh
fit() { sail fit $2.csv --object $1 --center earth --tolerance 0.001 --into m.seg > /dev/null; }
for x in 1 2; do printf 'time,x,y,z\n2027-01-01,%s,0,0\n2027-01-09,%s,0,0\n' $x $x > $x.csv; done
for try in $(seq 20000); do
  rm -f m.seg; fit sail 1
  for i in 1 2 3 4; do fit chaser 1 & sail merge m.seg --into m.seg 2> /dev/null && echo merged & done
  fit sail 2; wait
  sail position m.seg sail earth 2027-01-02 | grep -q ',2,0,0' || break
done
echo $try; sail list m.seg; sail position m.seg sail earth 2027-01-02
```

- **Right:** every merge exits with 2, and x is always 2. NOTES.md says that a file can't be merged into itself, and these commands give x = 2 in whatever order they run.
- **Seen:** now and then a merge exits with 0 and prints nothing. Sometimes its copy of the old plan lands after the correction, so that x is 1 again, with no warning. That happened in three of six runs of up to two minutes each, at tries 399, 412 and 943. Beside a steady stream of saves, 287 of 297,829 such merges got through.

### Bug 2: a range is slow even if no segments overlap
This widens the first bug of the review above, so try a cure on both files. The sail has a segment for each hour of three years, end to end. That's 26,304 segments, in 2.5 MB.

```sh
python3 -c 'from datetime import *
for h in range(26305): print(f"{datetime(2027,1,1) + timedelta(hours=h):%FT%TZ},{h},0,0")' > rows
fit() { (echo time,x,y,z; cat) | sail fit - --object sail --center earth --tolerance 1 --into $1; }
for h in $(seq 26304); do sed -n "$h,+1p" rows | fit $h.part > /dev/null 2>&1; done
sail merge $(seq -f %g.part 26304) --into m.seg
time sail position m.seg sail earth --from 2027-01-01 --to 2030-01-01 --step 60 | wc -l
```

- **Right:** a few seconds. No time has more than two segments, and README.md gives about 2 seconds for 2,000,000 states. With the same rows fitted as one segment, it takes 0.7 seconds.
- **Seen:** 50 seconds. With polynomials of degree 7 in as many segments, three runs took 62, 100 and 131 seconds.

### For the owner to decide
These are known gaps or fair choices, and aren't in the list above.

1. **Should `--degree 2` get a warning when it's far off?** Take a circle of 149,600,000 km and 365.25 days, with a row a day, at `--tolerance 0.001`. At degree 2 it's 6 km off at 2027-01-01T19:12:00Z, which is 6,000 tolerances, and there's no warning. Degree 1 does warn, and degree 3 is within 6 meters. The Moon and a low orbit went the same way. You've settled that the warning is a guess, but here the rows do pin the path down.
2. **Should `fit` say when its segment closes a loop?** A sail group may well tabulate the Sun from the sail. Fit the Earth from the Sun, the sail from the Earth, and the Sun from the sail, and then correct the sail from the Earth by 2,000 km. The *Earth* moves 2,000 km from the Sun, and the sail stays where it was from the Sun. That's the rule that you settled, as the Earth's own link is the oldest, but nothing tells me that it gave way.
3. **Should an extract of one object be slowed by all the others?** Put one segment of the sail among 20,000 satellites, each with one week that starts at another second of the same day. `extract --object sail` took 78 and 130 seconds in two runs, and the same range with no name takes 0.05. README.md names this growth, but gives 40 seconds for 20,000.
4. **Should README.md say that an extract holds more than its range?** An extract of one instant of that circle, at the default degree, has the coefficients for 91 days. `sail` won't use them, but whoever is sent the file can. It matters if a range is meant to keep the rest of a plan private. Only FORMAT.md mentions it.
