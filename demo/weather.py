"""Writes a made-up weather archive and examples of what its readers look up.

    python3 weather.py [STATIONS [YEARS [EXAMPLES]]]

The records go in weather.jsonl, in the order that a logger would have appended them. Two separate
samples of readers go in examples.txt and others.txt, and the shape of their lookups in patterns.txt.
"""
import json
import random
import sys

given = [int(argument) for argument in sys.argv[1:]]
station_count, year_count, example_count = given + [12, 3, 5000][len(given):]
stations = [f"aws{number}" for number in range(1, station_count + 1)]
years = range(2027 - year_count, 2027)
days = range(1, 366)
rng = random.Random(1)


def records():
    yield dict(id="root", links={station: station for station in stations} | {"date": "date"})
    yield dict(id="units", text="temperature: C, wind: m/s, pressure: hPa")
    yield dict(id="date", links={str(year): f"date/{year}" for year in years})
    for station in stations:
        yield dict(id=station, links={str(year): f"{station}/{year}" for year in years})
        yield dict(id=f"{station}/status", text="in service".ljust(64), writable=True)
    for year in years:
        for day in days:
            for station in stations:
                name = f"{station}/{year}/{day}"
                calibration = f"{station}/{year}/calibration{(day - 1) // 122}"
                if day % 122 == 1:
                    gains = " ".join(f"{rng.gauss(1, 0.01):.4f}" for _ in range(60))
                    yield dict(id=calibration, text=gains, links={"units": "units"})
                yield dict(id=f"{name}/readings", text="-31.5 12.0 981 " * rng.randrange(48, 288))
                links = {
                    "readings": f"{name}/readings",
                    "calibration": calibration,
                    "status": f"{station}/status",
                }
                yield dict(id=name, text=f"mean {rng.gauss(-30, 8):.1f} C", links=links)
            links = {station: f"{station}/{year}/{day}" for station in stations}
            yield dict(id=f"date/{year}/{day}", links=links)
        for owner in stations + ["date"]:
            yield dict(id=f"{owner}/{year}", links={str(day): f"{owner}/{year}/{day}" for day in days})


def example():
    """Readers favor the first few stations, and recent days."""
    station = stations[int(station_count * rng.random() ** 2)]
    years_back, days_back = divmod(int(year_count * 365 * rng.random() ** 3), 365)
    year, day = years[-1 - years_back], 365 - days_back
    path = f"/{station}/{year}/{day}"
    kind = rng.random()
    if kind < 0.5:
        return f"{path}/readings {path}/calibration/units"
    if kind < 0.7:
        return " ".join(f"/{station}/{year}/{each}" for each in range(max(day - 6, 1), day + 1))
    if kind < 0.9:
        return f"/date/{year}/{day}/{station}/calibration"
    return f"{path}/status"


def patterns(year, day):
    """Three kinds of reader. A range can only be given at the day's first use in a line."""
    path = f"/{{station}}/{year}"
    return (
        f"{path}/{day}/readings {path}/{{day}}/calibration/units\n"
        f"/date/{year}/{day}/{{station}}/calibration\n"
        f"{path}/{day}/status\n"
    )


with open("weather.jsonl", "w") as out:
    out.writelines(json.dumps(record) + "\n" for record in records())
for sample in ["examples.txt", "others.txt"]:
    with open(sample, "w") as out:
        out.writelines(example() + "\n" for _ in range(example_count))
with open("patterns.txt", "w") as out:
    out.write("# Every day\n" + patterns("{year}", "{day}"))
    out.write("# The last 66 days, five more times\n" + patterns(years[-1], "{day:300-365}") * 5)
