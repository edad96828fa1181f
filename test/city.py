#!/usr/bin/env python3
"""Plans a made-up city with the built program, and checks the report against a model.

    city.py [SIDE ROUTES ZONES]

The stops form a SIDE by SIDE grid, and there are trips between every two of ZONES of them.
"""
import itertools
import math
import os
import random
import subprocess
import sys

side, route_count, zone_count = map(int, sys.argv[1:] or (20, 30, 80))
rng = random.Random(1)


def write(name, header, rows):
    with open(f"{name}.csv", "w") as file:
        print(header, *(",".join(map(str, row)) for row in rows), sep="\n", file=file)


def crosstown_path():
    """Wanders from one edge of the grid to the other, by way of the center."""
    x, y = 0, rng.randrange(side)
    points = [(x, y)]
    center = (side // 2, side // 2 + rng.randint(-2, 2))
    for goal_x, goal_y in [center, (side - 1, rng.randrange(side))]:
        while (x, y) != (goal_x, goal_y):
            if y == goal_y or (x != goal_x and rng.random() < 0.5):
                x += 1
            else:
                y += 1 if y < goal_y else -1
            points.append((x, y))
    is_turned = rng.random() < 0.5
    return [y * side + x if is_turned else x * side + y for x, y in points]


def calls(path, minutes):
    """Returns the stops and the times of a bus's calls in two round trips, without the layover's."""
    stops = 2 * (path + path[-2:0:-1])
    runs = minutes + minutes[::-1]
    return stops, [0, *itertools.accumulate(2 * runs)]


def best_wait_and_ride(choices):
    """Takes (minutes to go, buses a minute) for each bus, and tries the quickest 1, 2, 3..."""
    best, frequency, weighted = math.inf, 0, 1
    for minutes, more in sorted(choices):
        frequency += more
        weighted += more * minutes
        best = min(best, weighted / frequency)
    return best


def minutes_to(destination, buses):
    """Models the riders: improves each stop's expected time until none changes."""
    expected = dict.fromkeys(served, math.inf) | {destination: 0}
    while True:
        choices = {stop: [] for stop in served}
        for count, (stops, times) in zip(buses, timetables):
            ring = len(stops) // 2
            frequency = count / (times[ring] + layover)
            arrivals = [time + layover * (at > ring) + expected[stop]
                        for at, (stop, time) in enumerate(zip(stops, times))]
            for at, stop in enumerate(stops[:ring]):
                ride = min(arrivals[at + 1:stops.index(stop, at + 1)]) - times[at]
                choices[stop].append((ride, frequency))
        better = {stop: min(expected[stop], best_wait_and_ride(choices[stop])) for stop in served}
        if all(better[stop] >= expected[stop] - 1e-9 for stop in served):
            return better
        expected = better


def report(command):
    """Returns the lines of each section of the report, and prints the main ones."""
    text = subprocess.check_output(command, text=True)
    sections = [part.splitlines() for part in text.split("\n\n")]
    print(*sections[0], *sections[2], sep="\n")
    return sections


layover = 10
routes, legs, timetables, minimums, served = [], [], [], [], set()
for route in range(route_count):
    path = crosstown_path()
    minutes = [rng.randint(1, 2) for _ in path[1:]]
    headway = rng.choice([20, 30])
    routes.append((f"R{route}", headway, layover, 60))
    legs += [(f"R{route}", *leg) for leg in zip(path, path[1:], minutes)]
    timetables.append(calls(path, minutes))
    minimums.append(-(-(2 * sum(minutes) + layover) // headway))
    served.update(path)

zones = rng.sample(sorted(served), zone_count) + ["Isla"]
write("stops", "stop", [(stop,) for stop in [*range(side * side), "Isla"]])
write("routes", "route,max_headway,layover,capacity", routes)
write("running_times", "route,from,to,minutes", legs)
demand = [(a, b, rng.randint(1, 20) / 10) for a in zones for b in zones if a != b]
write("demand", "from,to,trips_per_hour", demand)

fleet = 2 * sum(minimums)
command = [os.environ["PROGRAM"], ".", "--fleet", str(fleet), "--reserve", "10"]
sections = report(command)

buses = [int(row.split()[1]) for row in sections[1][2:]]
assert len(buses) == route_count and sum(buses) + 10 == fleet, buses
assert all(given >= least for given, least in zip(buses, minimums)), buses
no_path = sections[-1][2:]
assert len(no_path) == 2 * zone_count and all("Isla" in row for row in no_path), no_path

# These are the defaults of --tries and --top.
assert sections[0][1].startswith("The search stopped after trying 100 of"), sections[0]
for ranking in sections[3:5]:
    figures = [float(row.split()[-1]) for row in ranking[2:] if not row.startswith("Warning")]
    assert len(figures) == 10 and figures == sorted(figures, reverse=True), ranking

minutes = {zone: minutes_to(zone, buses) for zone in zones if zone != "Isla"}
trips = [(count, minutes[b][a]) for a, b, count in demand if "Isla" not in (a, b)]
trip_count = sum(count for count, _ in trips)
total = sum(count * each for count, each in trips)
printed = dict(row.rsplit(maxsplit=1) for row in sections[2][2:])
for label, expected in [
    ("Trips served/h", trip_count),
    ("Trips with no path/h", sum(count for _, _, count in demand) - trip_count),
    ("Total travel time (hours)", total / 60),
    ("Average trip (minutes)", total / trip_count),
]:
    assert printed[label] == f"{expected:.1f}", (label, printed[label], expected)

# A city of another size may not be able to keep the limit below.
if sys.argv[1:]:
    sys.exit()

# The city has more moves than --tries, and still gets relief from a limit a tenth below its peak.
limit = int(0.9 * float(sections[4][2].split()[-1]))
limited = report([*command, "--max-load", str(limit)])
assert limited[0][1].startswith("The search stopped after trying 100 of"), limited[0]
assert limited[0][2] == f"The load limit of {limit}% is kept.", limited[0]
assert float(limited[4][2].split()[-1]) <= limit, limited[4]
assert limited[5] == ["Routes over the load limit", "None."], limited[5]
assert [row.split()[-2] for row in limited[2][2:-1]] == list(printed.values()), limited[2]

buses = [int(row.split()[1]) for row in limited[1][2:]]
assert sum(buses) + 10 == fleet, buses
assert all(given >= least for given, least in zip(buses, minimums)), buses

# Today every route has a bus over its minimum, and every third one is frozen there.
today = [least + 1 for least in minimums]
write("routes", "route,max_headway,layover,capacity,buses_today",
      [(*route, count) for route, count in zip(routes, today)])
frozen = range(0, route_count, 3)
partial = report([*command, *(f"--freeze=r{route}" for route in reversed(frozen))])
assert partial[0][1] == f"Frozen at today's buses: {', '.join(f'R{at}' for at in frozen)}."

buses = [int(row.split()[2]) for row in partial[1][2:]]
assert sum(buses) + 10 == fleet and all(buses[at] == today[at] for at in frozen), buses
assert all(given >= least for given, least in zip(buses, minimums)), buses

others = [at for at in range(route_count) if at not in frozen]
possible = sum(buses[at] > minimums[at] for at in others) * (len(others) - 1)
assert partial[0][2].startswith(f"The search stopped after trying 100 of the {possible} "), partial[0]
