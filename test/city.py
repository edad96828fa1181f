#!/usr/bin/env python3
"""Plans a made-up city with the built program, and checks the report against the input.

    city.py [SIDE ROUTES ZONES]

The stops form a SIDE by SIDE grid, and there are trips between every two of ZONES of them.
"""
import os
import random
import subprocess
import sys

side, route_count, zone_count = map(int, sys.argv[1:] or (20, 30, 80))
rng = random.Random(1)


def write(name, header, rows):
    with open(f"{name}.csv", "w") as file:
        print(header, *(",".join(map(str, row)) for row in rows), sep="\n", file=file)


def crosstown_path():
    """Wanders from one edge of the grid to the other, by way of the center."""
    x, y = 0, rng.randrange(side)
    points = [(x, y)]
    center = (side // 2, side // 2 + rng.randint(-2, 2))
    for goal_x, goal_y in [center, (side - 1, rng.randrange(side))]:
        while (x, y) != (goal_x, goal_y):
            if y == goal_y or (x != goal_x and rng.random() < 0.5):
                x += 1
            else:
                y += 1 if y < goal_y else -1
            points.append((x, y))
    is_turned = rng.random() < 0.5
    return [y * side + x if is_turned else x * side + y for x, y in points]


routes, legs, minimums, served = [], [], [], set()
for route in range(route_count):
    path = crosstown_path()
    minutes = [rng.randint(1, 2) for _ in path[1:]]
    headway = rng.choice([20, 30])
    routes.append((f"R{route}", headway, 10, 60))
    legs += [(f"R{route}", *leg) for leg in zip(path, path[1:], minutes)]
    minimums.append(-(-(2 * sum(minutes) + 10) // headway))
    served.update(path)

zones = rng.sample(sorted(served), zone_count) + ["Isla"]
write("stops", "stop", [(stop,) for stop in [*range(side * side), "Isla"]])
write("routes", "route,max_headway,layover,capacity", routes)
write("running_times", "route,from,to,minutes", legs)
write("demand", "from,to,trips_per_hour",
      [(a, b, rng.randint(1, 20) / 10) for a in zones for b in zones if a != b])

fleet = 2 * sum(minimums)
command = [os.environ["PROGRAM"], ".", "--fleet", str(fleet), "--reserve", "10"]
sections = [part.splitlines() for part in subprocess.check_output(command, text=True).split("\n\n")]
print(*sections[0], *sections[2], sep="\n")

buses = [int(row.split()[1]) for row in sections[1][2:]]
assert len(buses) == route_count and sum(buses) + 10 == fleet, buses
assert all(given >= least for given, least in zip(buses, minimums)), buses
no_path = sections[-1][2:]
assert len(no_path) == 2 * zone_count and all("Isla" in row for row in no_path), no_path
