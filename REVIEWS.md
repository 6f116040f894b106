# Reviews

## 2027-01-08, at c08947c

I found two bugs: a slow lookup, and a name that's dropped without a word. I saw no panic, no lost segment, and no wrong sum of links.

### What I tried
- 110,000 states from 13,700 random files with overlaps and loops, against a model of my own, and again after an extract with or without names. All agreed.
- 32,000 fits of Kepler orbits against the true path, with sparse, uneven and rounded rows, holes, several degrees, and with or without velocities. None was refused. Also maneuvers, and tables of 200,000 rows.
- Odd CSV, numbers, names, steps and times, the years 0 and 9999, the longest range, and `state` piped into `fit` on the same file.
- A file cut short or changed at every byte, with and without a mended checksum. Links, pipes, 40 writers at once, merges that were killed, and files of up to 100,000 segments.

### Bug 1: a range takes minutes if the file has many overlapping segments
The Earth has one segment. The sail and a chaser are each predicted again every day of a three-year mission, up to its end. That's 2,191 segments, in 1.9 MB.

```sh
python3 -c 'from datetime import *; from math import *
for d in range(1097): print(date(2027,1,1) + timedelta(d), 1.5e8*cos(d/58), 1.5e8*sin(d/58), 0, sep=",")' > rows
fit() { (echo time,x,y,z; tail -n +$2 rows) | sail fit - --object $1 --center sun --tolerance 1 --into m.seg; }
fit earth 1; for day in $(seq 1095); do fit sail $day; fit chaser $day; done
time sail position m.seg earth sun --from 2027-01-01 --to 2030-01-01 --step 60 > earth.csv
```

- **Right:** a few seconds. Each of the 1,578,241 rows needs one segment, and README.md gives about 2 seconds for 2,000,000 states. Newer predictions that override older ones are what the file is for.
- **Seen:** 131 seconds. `extract --object earth` and then the same command print the same bytes in 0.8 seconds together. `state` of the sail from the Sun, for each minute of 2029, takes 70 seconds.

### Bug 2: given two objects or two centers, `extract` quietly drops the first
With the sail and a chaser in mission.seg, both for January 1 to 9:

```sh
sail extract mission.seg --from 2027-01-01 --to 2027-01-09 --object sail --object chaser --out both.seg
```

- **Right:** exit with 2 and make no file. Rule 13 says that every segment matches each name that I gave, and none can match both.
- **Seen:** it prints nothing, exits with 0, and saves only the chaser. So I'd send a file with no sail in it. `--center earth --center sun` likewise takes only the Sun's. Less seriously, `fit --into a.seg --into b.seg` writes only b.seg.

### For the owner to decide
These are known gaps or fair choices, but each could hurt a user.

1. **Should an extract by name say when it leaves a hole?** The sail is from the Earth for January 1 to 9, and a correction is from the Sun for January 3 to 4. `extract --object sail --center earth` leaves that day out, prints nothing and exits with 0. A station that merges it into a file with the old plan still gets the old plan for that day. Whether to leave the hole at all is the open question in NOTES.md.
2. **Should an extract by name keep segments that are wholly overridden?** Each is split at every hole. With 365 plans for one year from the Earth, and then 365 one-hour corrections from the Sun, `--center earth` turns 730 segments in 67 KB into 133,590 in 12 MB. It also takes 15 seconds for 100,000 segments with gaps between them, which README.md's timings leave out.
3. **The path between rows can be far off with no warning.** You've settled that the warning is a guess, so these are only for scale.
   - A circle of 7,000 km and 6,000 s, with a row a minute and a burn of 0.1 km/s at 66 s, is 1.4 km off at `--tolerance 0.001`.
   - A geostationary orbit with a row a day is 84,328 km off.
   - Of the 32,000 smooth orbits, 31 were over 30 tolerances off with no warning, and the worst was about 500. Most had an extra row just after the last.
4. **Should `state` say when a velocity was never fitted?** That circle, with no burn, has velocities 4.7 m/s off at `--tolerance 1`, and 150 m/s at 10. Three rows a second apart, at 10, give a velocity of 0 in place of 7.3 km/s.
5. **Should `fit` be stricter than CSV is?** A table that's cut short inside its last number, as 70 for 7000, is saved, with just the warning about the path between rows. And if a column of notes has the ditto mark `"` in two rows running, they're read as one cell, so the second row is never fitted. Only the count of points shows it.
6. **Should `fit` say when a name is new to the file?** A correction for "šteins" leaves "Šteins" on its old path, as you've settled. One with the center "eart" takes away the object's position from the Earth for its span. Neither fit warns.
7. **A save breaks a hard link.** After a fit into one of a file's two names, the other keeps the old segments. Symbolic links work.
