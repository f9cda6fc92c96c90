#!/usr/bin/env python3
"""Runs each command of the built program on a box set far larger than a real one, and checks that
the three reports agree with each other and with totals that are worked out here."""
import json
import os
import re
import signal
import subprocess

TRACKS, EDITIONS, PUBLISHERS, SALES = 2000, 50, 200, 500_000

# Even tracks are half the artist's, and odd ones are covers.
def shares(track):
    outside = f"Writer {track % PUBLISHERS}"
    if track % 2:
        return [{"writer": outside, "percent": 100}]
    return [{"writer": "Artist", "percent": 50}, {"writer": outside, "percent": 50}]

titles = [f"Track {n}" for n in range(TRACKS)]
with open("album.json", "w") as file:
    json.dump({
        "title": "Everything",
        "artist": "Artist",
        "contract": {"controlled_percent": 80, "cap_songs": 10},
        "rate_tables": [{"from": "2020-01-01", "per_song": 0.1, "per_minute": 0.02}],
        "writers": [{"name": "Artist", "publisher": "Own", "controlled": True}] + [
            {"name": f"Writer {n}", "publisher": f"Publisher {n}", "controlled": False}
            for n in range(PUBLISHERS)
        ],
        "tracks": [{"title": t, "length": "3:00", "shares": shares(n)} for n, t in enumerate(titles)],
        "editions": [
            {"name": f"Edition {n}", "tracks": titles, "cap_songs": 50 * n} for n in range(EDITIONS)
        ],
    }, file)

with open("sales.csv", "w") as file:
    file.write("edition,date,copies\n")
    file.writelines(f"Edition {n % EDITIONS},2021-03-04,1000\n" for n in range(SALES))

def run(command):
    arguments = [os.environ["PROGRAM"], command, "album.json", "sales.csv"]
    return subprocess.run(arguments, check=True, capture_output=True, text=True, timeout=120).stdout

def amounts(text):
    return [int(re.sub("[,.]", "", amount)) for amount in re.findall(r"[\d,]+\.\d\d\b", text)]

# These are cents for each copy. The caps run from nothing to more than everyone is due.
outside, own = TRACKS // 2 * (10 + 5), TRACKS // 2 * 4
caps = [50 * n * 8 for n in range(EDITIONS)]
copies = SALES // EDITIONS * 1000
label = copies * sum(min(cap, outside + own) for cap in caps)
charge = copies * sum(max(outside - cap, 0) for cap in caps)
cut = copies * EDITIONS * (outside + own) - label - charge

assert amounts(run("summary").splitlines()[-1]) == [label + charge, label, charge, cut]

totals = re.findall("Total payable: .*", run("statements"))
assert len(totals) == EDITIONS * (PUBLISHERS + 1)
assert sum(amounts("\n".join(totals))) == label + charge

by_covers = copies * sum(min(max(outside + own - cap, 0), TRACKS // 2 * 10) for cap in caps)
assert amounts(re.search("All editions: .*", run("covers"))[0]) == [cut + charge, by_covers]

# A report that's cut short must not look finished. This one is far larger than a pipe holds.
arguments = [os.environ["PROGRAM"], "statements", "album.json", "sales.csv"]
with subprocess.Popen(arguments, stdout=subprocess.PIPE) as unread:
    unread.stdout.close()
    assert unread.wait(timeout=120) == -signal.SIGPIPE  # A shell shows this as 141.

with open("/dev/full", "w") as full_disk:
    lost = subprocess.run(arguments, stdout=full_disk, stderr=subprocess.PIPE, timeout=120)
    assert lost.returncode == 3 and lost.stderr.startswith(b"songcap: output was lost: ")
