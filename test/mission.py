#!/usr/bin/env python3
"""Takes the built program through a year's mission, and checks it against Kepler orbits and against
a second reader of the file, which follows FORMAT.md."""
import datetime
import math
import os
import pathlib
import shutil
import struct
import subprocess
import zlib

DAY = 86_400
YEAR = 365 * DAY
START = 1_798_761_600  # 2027-01-01, in seconds since 1970
TOLERANCE = 0.001
UPDATE_START, UPDATE_END = 100 * DAY, 110 * DAY

# The range that's extracted and printed. The update starts inside it.
FIRST, LAST, STEP = 95 * DAY + 1234, 105 * DAY + 4321, 433
RANGE_TIMES = [*range(FIRST, LAST, STEP), LAST]


def stamp(seconds):
    return (datetime.datetime(2027, 1, 1) + datetime.timedelta(seconds=seconds)).isoformat() + "Z"


def kepler(axis, eccentricity, gravity):
    def position(seconds):
        mean = anomaly = math.sqrt(gravity / axis**3) * seconds
        for _ in range(6):
            error = anomaly - eccentricity * math.sin(anomaly) - mean
            anomaly -= error / (1 - eccentricity * math.cos(anomaly))
        across = axis * math.sqrt(1 - eccentricity**2) * math.sin(anomaly)
        return axis * (math.cos(anomaly) - eccentricity), 0.8 * across, 0.6 * across

    return position


def sail(*arguments, table="", exit_code=0):
    run = subprocess.run([os.environ["PROGRAM"], *arguments], input=table, capture_output=True, text=True)
    assert run.returncode == exit_code, (arguments[:4], run.returncode, run.stderr)
    assert (run.stdout if exit_code else run.stderr) == "", run.stderr
    return run.stdout + run.stderr


def fit(file, name, center, path, times):
    table = "time,x,y,z\n" + "".join("%s,%.6f,%.6f,%.6f\n" % (stamp(t), *path(t)) for t in times)
    sail("fit", "-", "--object", name, "--center", center, "--tolerance", str(TOLERANCE),
         "--into", file, table=table)
    assert os.path.getsize(file) * 10 < len(table)


def positions(file, name, center, times):
    rows = sail("position", file, name, center, *map(stamp, times)).splitlines()[1:]
    assert [row.split(",")[0] for row in rows] == [stamp(t) for t in times]
    return [tuple(map(float, row.split(",")[1:])) for row in rows]


def table_of(command, file, name, center, first, last, step):
    return sail(command, file, name, center, "--from", stamp(first), "--to", stamp(last), "--step", str(step))


def numbers(table):
    return [tuple(map(float, row.split(",")[1:])) for row in table.splitlines()[1:]]


def read_segments(file):
    """Returns each segment's bodies and pieces. A piece has its times and its coefficients' bytes."""
    data, at = pathlib.Path(file).read_bytes(), 0

    def take(layout):
        nonlocal at
        (value,) = struct.unpack_from("<" + layout, data, at)
        at += struct.calcsize("<" + layout)
        return value

    assert take("8s") == b"SAILSEGS" and take("I") == 1
    assert data[-4:] == struct.pack("<I", zlib.crc32(data[:-4]))
    segments, directory = [], take("Q")
    while directory:
        at = directory
        directory = take("Q")
        entries = [(take(f"{take('I')}s"), take(f"{take('I')}s"), take("q"), take("q"), take("Q"))
                   for _ in range(take("I"))]
        for name, center, _, _, link in entries:
            at = link
            pieces, start = [], take("q")
            for _ in range(take("Q")):
                end = take("q")
                pieces.append((start, end, take(f"{24 * take('I')}s")))
                start = end
            segments.append((name.decode(), center.decode(), pieces))
    return segments


def evaluate(pieces, seconds):
    micros = (START + seconds) * 10**6
    start, end, raw = [piece for piece in pieces if piece[0] <= micros <= piece[1]][-1]
    angle = math.acos((2 * micros - start - end) / (end - start))
    axes = zip(*struct.iter_unpack("<3d", raw))
    return [sum(term * math.cos(k * angle) for k, term in enumerate(axis)) for axis in axes]


EARTH = kepler(1.496e8, 0.0167, 1.327e11)
PLAN = kepler(42e3, 0.3, 398600)
UPDATE = kepler(43e3, 0.3, 398600)


def sail_from_sun(path, seconds):
    return [a + b for a, b in zip(path(seconds), EARTH(seconds))]


def newest_path(seconds):
    return UPDATE if UPDATE_START <= seconds <= UPDATE_END else PLAN


def extract(file, out, *names):
    sail("extract", file, "--from", stamp(FIRST), "--to", stamp(LAST), *names, "--out", out)


def make_mission():
    """Makes the files "plan" and "mission", which the checks read and never change."""
    fit("earth", "earth", "sun", EARTH, range(0, YEAR + 1, 3600))
    fit("plan", "sail", "earth", PLAN, range(0, YEAR + 1, 120))
    fit("update", "sail", "earth", UPDATE, range(UPDATE_START, UPDATE_END + 1, 120))

    # Forty copies of the Earth push the sail's segments into a second directory.
    sail("merge", *["earth"] * 40, "plan", "update", "--into", "mission")


def check_file_holds_the_supplied_points():
    segments = read_segments("mission")
    assert [segment[:2] for segment in segments] == [("earth", "sun")] * 40 + [("sail", "earth")] * 2
    plan_pieces = segments[40][2]
    for t in range(0, YEAR, 120 * 257):
        assert math.dist(evaluate(plan_pieces, t), [round(x, 6) for x in PLAN(t)]) <= TOLERANCE, t


def check_positions_between_the_points():
    times = range(1, YEAR, 10_007)
    for t, found in zip(times, positions("mission", "sail", "sun", times)):
        # Each of the two links adds an error.
        assert math.dist(found, sail_from_sun(newest_path(t), t)) <= 2 * TOLERANCE, t


def check_states_have_those_positions_and_the_true_velocities():
    states = numbers(table_of("state", "mission", "sail", "sun", FIRST, LAST, STEP))
    assert [row[:3] for row in states] == positions("mission", "sail", "sun", RANGE_TIMES)
    for t, row in zip(RANGE_TIMES, states):
        before, after = (sail_from_sun(newest_path(t), t + half) for half in (-0.5, 0.5))
        assert math.dist(row[3:], [b - a for a, b in zip(before, after)]) <= 2e-5, t


def check_extract_copies_just_its_range():
    extract("mission", "part")
    part, whole = read_segments("part"), read_segments("mission")
    assert len(part) == len(whole) and os.path.getsize("part") * 5 < os.path.getsize("mission")
    for kept, original in zip(part, whole):
        assert set(kept[2]) <= set(original[2])

    assert positions("part", "sail", "sun", RANGE_TIMES) == positions("mission", "sail", "sun", RANGE_TIMES)
    question = "sail", "sun", FIRST, LAST, STEP
    assert table_of("state", "part", *question) == table_of("state", "mission", *question)
    assert f"missing link: sail -> earth (ends {stamp(LAST)})" in sail(
        "position", "part", "sail", "earth", stamp(LAST + 1), exit_code=1)


def check_printed_states_can_be_fitted_again():
    states = table_of("state", "plan", "sail", "earth", 0, YEAR, 600)
    sail("fit", "-", "--object", "sail", "--center", "earth", "--tolerance", str(TOLERANCE),
         "--velocity-tolerance", "1e-6", "--into", "refitted", table=states)
    again = table_of("state", "refitted", "sail", "earth", 0, YEAR, 600)
    for given, found in zip(numbers(states), numbers(again), strict=True):
        assert math.dist(given[:3], found[:3]) <= TOLERANCE and math.dist(given[3:], found[3:]) <= 1e-6


def check_extract_by_name_leaves_a_hole():
    """For two days, a correction has the sail from the Sun. An extract from the Earth leaves them out."""
    left, back = 102 * DAY, 104 * DAY
    fit("escape", "sail", "sun", kepler(1.5e8, 0.02, 1.327e11), range(left, back + 1, 120))
    shutil.copy("mission", "corrected")
    sail("merge", "escape", "--into", "corrected")
    extract("corrected", "station", "--object", "sail", "--center", "earth")

    plan, update = read_segments("mission")[40:]
    for kept, original in zip(read_segments("station"), [plan, plan, update, update], strict=True):
        assert kept[:2] == ("sail", "earth") and set(kept[2]) <= set(original[2])
    for start, end in (FIRST, left - 1e-6), (back + 1e-6, LAST):
        question = "sail", "earth", start, end, STEP
        assert table_of("state", "station", *question) == table_of("state", "corrected", *question)
    for t in left, back:
        assert "missing link: sail -> earth" in sail("position", "station", "sail", "earth", stamp(t), exit_code=1)


make_mission()
check_file_holds_the_supplied_points()
check_positions_between_the_points()
check_states_have_those_positions_and_the_true_velocities()
check_extract_copies_just_its_range()
check_printed_states_can_be_fitted_again()
check_extract_by_name_leaves_a_hole()
