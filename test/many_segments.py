#!/usr/bin/env python3
"""A range takes about as long from many segments as from one, and has the right rows."""
import os
import pathlib
import random
import resource
import struct
import subprocess
import zlib

START = 1_798_761_600  # 2027-01-01, in seconds since 1970
DAY = 24
END = 1096 * DAY  # 2030-01-01, in hours since the start


def save(segments):
    """Lays out a file as FORMAT.md says. Each segment stays at its x from one hour to another."""
    def micros(hour):
        return (START + hour * 3600) * 10**6

    def name(text):
        return struct.pack("<I", len(text)) + text.encode()

    entries = [name(body) + name(center) + struct.pack("<qq", micros(first), micros(last))
               for body, center, first, last, _ in segments]
    data = [struct.pack("<qQqI3d", micros(first), 1, micros(last), 1, x, 0, 0) for _, _, first, last, x in segments]
    head = b"SAILSEGS" + struct.pack("<IQQI", 1, 20, 0, len(segments))
    data_at = len(head) + sum(len(entry) + 8 for entry in entries)
    links = (struct.pack("<Q", data_at + i * len(data[0])) for i in range(len(data)))
    contents = head + b"".join(entry + link for entry, link in zip(entries, links)) + b"".join(data)
    pathlib.Path("m.seg").write_bytes(contents + struct.pack("<I", zlib.crc32(contents)))


def plain_xs(segments, body, center):
    """A plain model, which has the x at each hour and then the x until the next."""
    links = {}
    for name, above, first, last, x in segments:
        if name in (body, center, "moon"):
            links.setdefault(name, [None] * (2 * END + 1))[2 * first:2 * last + 1] = \
                [(above, x)] * (2 * (last - first) + 1)

    def from_top(name, slot):
        return links[name][slot][1] + from_top(links[name][slot][0], slot) if name in links else 0

    return [from_top(body, slot) - from_top(center, slot) for slot in range(2 * END + 1)]


def seconds_for(command, segments, body, center, minutes, limit):
    """Checks a row every so many minutes, and returns the processor time that they took."""
    save(segments)
    before = sum(os.times()[2:4])
    with open("rows", "w") as rows:
        subprocess.run(
            [os.environ["PROGRAM"], command, "m.seg", body, center,
             "--from", "2027-01-01", "--to", "2030-01-01", "--step", str(minutes * 60)],
            stdout=rows, check=True, preexec_fn=lambda: resource.setrlimit(resource.RLIMIT_CPU, (limit, limit)))
    seconds = sum(os.times()[2:4]) - before

    zeros = ",0" * (2 if command == "position" else 5)
    expected = [f"{x}{zeros}\n" for x in plain_xs(segments, body, center)]
    with open("rows") as rows:
        next(rows)
        for minute, row in zip(range(0, END * 60 + 1, minutes), rows, strict=True):
            assert row[21:] == expected[minute // 60 * 2 + (minute % 60 > 0)], row
    return seconds


def check(command, minutes, cases):
    limit = 2 + round(6 * seconds_for(command, [plan], "sail", "earth", minutes, 60))
    for title, *question in cases:
        print(f"{command} of {title}, within {limit} s", flush=True)
        seconds_for(command, *question, minutes, limit)


plan = "sail", "earth", 0, END, 1
daily = [("earth", "sun", 0, END, 10_000)]
for day in range(1095):
    daily += [("sail", "sun", day * DAY, END, day), ("chaser", "sun", day * DAY, END, -day)]
hourly = [("sail", "earth", hour, hour + 1, hour) for hour in range(END)]
for command in "position", "state":
    check(command, 1, [
        ("one segment among daily predictions", daily, "earth", "sun"),
        ("daily predictions", daily, "sail", "earth"),
        ("hourly segments", hourly, "sail", "earth"),
    ])

# However the segments lie, and whoever they're for, a row only pays for those that it needs.
draw = random.Random(1)
nested = [("sail", "earth", hour, END - hour, hour) for hour in range(0, END // 2, 4)]
scattered = [plan, ("moon", "earth", 0, END, 100_000)]
for x in range(20_000):
    first = draw.randrange(END)
    last = min(END, first + draw.randint(1, 2 ** draw.randrange(13)))
    scattered.append((*draw.choice([("sail", "earth"), ("sail", "moon"), ("moon", "earth")]), first, last, x))
others = [(f"satellite {i}", "earth", draw.randrange(DAY), END - draw.randrange(DAY), i) for i in range(20_000)]
for command in "position", "state":
    check(command, 5, [(title, segments, "sail", "earth") for title, segments in [
        ("hourly segments in any order", draw.sample(hourly, END)),
        ("hourly corrections to many plans", [plan] * 500 + hourly[::2]),
        ("ever shorter segments", nested),
        ("ever longer segments", nested[::-1]),
        ("segments of any length and center", scattered),
        ("one segment among many bodies", others[:10_000] + [plan] + others[10_000:]),
    ]])
