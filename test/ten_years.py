#!/usr/bin/env python3
"""Runs each report of the built program on 500,000 shuffled rows over 40 quarters of an ordinary
album, and checks that the copies balance and that the reports agree with each other."""
import collections
import json
import os
import random
import re
import subprocess

SALES, YEARS, EDITIONS = 500_000, range(2020, 2030), ["CD", "LP", "Tape", "Download"]

# Every third track is a cover, and each rate table but the first starts inside a quarter.
titles = [f"Track {n}" for n in range(12)]
with open("album.json", "w") as file:
    json.dump({
        "title": "Evergreen",
        "artist": "Artist",
        "contract": {
            "controlled_percent": 75, "cap_songs": 10, "reserve_percent": 35, "reserve_quarters": 4,
            "paid_on_percent": 85,
        },
        "rate_tables": [{"from": "2020-01-01", "per_song": 0.091, "per_minute": 0.02}] + [
            {"from": f"{year}-02-15", "per_song": (year - 1920) / 1000, "per_minute": 0.02}
            for year in YEARS
        ],
        "writers": [
            {"name": "Artist", "publisher": "Own", "controlled": True},
            {"name": "Other", "publisher": "Outside", "controlled": False},
        ],
        "tracks": [
            {"title": title, "length": "3:00",
             "shares": [{"writer": "Artist" if n % 3 else "Other", "percent": 100}]}
            for n, title in enumerate(titles)
        ],
        "editions": [{"name": name, "tracks": titles} for name in EDITIONS[:-1]] + [
            {"name": "Download", "tracks": titles, "reserve_percent": 0, "paid_on_percent": 100}
        ],
    }, file)

draw = random.Random(1)
shipped, returned = collections.Counter(), collections.Counter()
with open("sales.csv", "w") as file:
    file.write("edition,date,copies\n")
    for _ in range(SALES):
        edition, year, month = draw.choice(EDITIONS), draw.choice(YEARS), draw.randint(1, 12)
        copies = draw.randint(-300, 1000)
        (shipped if copies > 0 else returned)[edition, f"{year}-Q{(month + 2) // 3}"] += abs(copies)
        file.write(f"{edition},{year}-{month:02}-{draw.randint(1, 28):02},{copies}\n")

def run(command):
    arguments = [os.environ["PROGRAM"], command, "album.json", "sales.csv", "--quarter", "2029-Q4"]
    return subprocess.run(arguments, check=True, capture_output=True, text=True, timeout=20).stdout

# Amounts are read as cents.
def numbers(cells):
    return [int(re.sub("[,.]", "", cell)) for cell in cells.split()]

rows = re.findall(r"^(\w+) +(\d{4}-Q\d) (.*)$", run("history"), re.MULTILINE)
assert len(rows) == len(EDITIONS) * 40

unpaid, paid_in = collections.Counter(), collections.Counter()
for edition, quarter, cells in rows:
    out, back, _, _, payable, in_reserve, carried, paid, label, charge = numbers(cells)
    assert (out, back) == (shipped[edition, quarter], returned[edition, quarter])
    unpaid[edition] += out - back - payable
    assert unpaid[edition] == in_reserve - carried
    assert paid == label + charge > 0
    paid_in[quarter] += paid

paid, _, charge, cut = numbers(run("summary").splitlines()[-1].removeprefix("Total"))
assert paid == paid_in["2029-Q4"]
assert paid == sum(numbers(line.split()[-1])[0] for line in run("statements").splitlines()[-2:])
assert numbers(re.search(r"All editions: \D*([\d,.]+)", run("covers"))[1]) == [charge + cut]
