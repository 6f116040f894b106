#!/usr/bin/env python3
"""A range takes about as long from many segments as from one, and has the right rows."""
import os
import pathlib
import resource
import struct
import subprocess
import zlib

START = 1_798_761_600  # 2027-01-01, in seconds since 1970
DAY = 24
END = 1096 * DAY  # 2030-01-01, in hours since the start


def save(segments):
    """Lays out a file as FORMAT.md says. Each segment stays at its x from one hour to another."""
    def micros(hour):
        return (START + hour * 3600) * 10**6

    def name(text):
        return struct.pack("<I", len(text)) + text.encode()

    entries = [name(body) + name(center) + struct.pack("<qq", micros(first), micros(last))
               for body, center, first, last, _ in segments]
    data = [struct.pack("<qQqI3d", micros(first), 1, micros(last), 1, x, 0, 0) for _, _, first, last, x in segments]
    head = b"SAILSEGS" + struct.pack("<IQQI", 1, 20, 0, len(segments))
    data_at = len(head) + sum(len(entry) + 8 for entry in entries)
    links = (struct.pack("<Q", data_at + i * len(data[0])) for i in range(len(data)))
    contents = head + b"".join(entry + link for entry, link in zip(entries, links)) + b"".join(data)
    pathlib.Path("m.seg").write_bytes(contents + struct.pack("<I", zlib.crc32(contents)))


def seconds_for(command, body, center, x_at, minutes, limit):
    """Checks a row every so many minutes, and returns the processor time that they took."""
    before = sum(os.times()[2:4])
    with open("rows", "w") as rows:
        subprocess.run(
            [os.environ["PROGRAM"], command, "m.seg", body, center,
             "--from", "2027-01-01", "--to", "2030-01-01", "--step", str(minutes * 60)],
            stdout=rows, check=True, preexec_fn=lambda: resource.setrlimit(resource.RLIMIT_CPU, (limit, limit)))
    seconds = sum(os.times()[2:4]) - before

    zeros = ",0" * (2 if command == "position" else 5)
    hours = [f"{x_at(hour)}{zeros}\n" for hour in range(END + 1)]
    with open("rows") as rows:
        next(rows)
        for minute, row in zip(range(0, END * 60 + 1, minutes), rows, strict=True):
            assert row[21:] == hours[minute // 60], row
    return seconds


def check(minutes, cases):
    for command in "position", "state":
        save([("sail", "earth", 0, END, 1)])
        limit = 2 + round(6 * seconds_for(command, "sail", "earth", lambda hour: 1, minutes, 60))
        for title, segments, *question in cases:
            print(f"{command} of {title}, within {limit} s", flush=True)
            save(segments)
            seconds_for(command, *question, minutes, limit)


daily = [("earth", "sun", 0, END, 10_000)]
for day in range(1095):
    daily += [("sail", "sun", day * DAY, END, day), ("chaser", "sun", day * DAY, END, -day)]
hourly = [("sail", "earth", hour, hour + 1, hour) for hour in range(END)]

check(1, [
    ("one segment among daily predictions", daily, "earth", "sun", lambda hour: 10_000),
    ("daily predictions", daily, "sail", "earth", lambda hour: min(hour // DAY, 1094) - 10_000),
    ("hourly segments", hourly, "sail", "earth", lambda hour: min(hour, END - 1)),
])
