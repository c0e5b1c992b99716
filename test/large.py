#!/usr/bin/env python3
"""Checks a city's worth of trips, with three planted errors, through the built program.

Each route goes out along a winding road and comes back along it, so every stop is passed twice.
The buses run just under the limit, with times rounded to the minute, until the year 9999.
"""
import math
import os
import subprocess
import sys

ROUTES = int(sys.argv[1]) if len(sys.argv) > 1 else 400
TRIPS_PER_SERVICE = 50
STOPS = 20
POINTS_PER_STOP = 25
METERS_PER_DEGREE = 111194.93
SPEED = 119 / 3.6
SERVICES = {"weekday": "1,1,1,1,1,0,0", "saturday": "0,0,0,0,0,1,0", "sunday": "0,0,0,0,0,0,1"}


def create(name, header):
    file = open(f"city/{name}.txt", "w")
    print(header, file=file)
    return file


def spot(route, point, aside=0):
    north = route * 100 + 60 * math.sin(point / 9) + aside
    return north / METERS_PER_DEGREE, point * 20 / METERS_PER_DEGREE


def clock(seconds):
    minutes = round(seconds / 60)
    return f"{minutes // 60:02}:{minutes % 60:02}:00"


def write_city():
    os.makedirs("city", exist_ok=True)
    with create("agency", "agency_timezone") as agency:
        print("Europe/Berlin", file=agency)

    days = "monday,tuesday,wednesday,thursday,friday,saturday,sunday"
    with create("calendar", f"service_id,{days},start_date,end_date") as calendar:
        for service, weekdays in SERVICES.items():
            print(f"{service},{weekdays},20270104,99991231", file=calendar)

    # Sunday's trips also run on one Wednesday, but only the first route's share their block.
    with create("calendar_dates", "service_id,date,exception_type") as dates:
        print("sunday,20991230,1", file=dates)

    last = (STOPS - 1) * POINTS_PER_STOP
    road = list(range(last)) + list(range(last, -1, -1))
    along = [0]
    for a, b in zip(road, road[1:]):
        along.append(along[-1] + math.dist(spot(0, a), spot(0, b)) * METERS_PER_DEGREE)

    with (
        create("stops", "stop_id,stop_lat,stop_lon") as stops,
        create("shapes", "shape_id,shape_pt_sequence,shape_pt_lat,shape_pt_lon") as shapes,
        create("trips", "route_id,service_id,trip_id,shape_id,block_id") as trips,
        create("stop_times", "trip_id,stop_sequence,stop_id,arrival_time,departure_time") as times,
    ):
        for route in range(ROUTES):
            for point in range(0, last + 1, POINTS_PER_STOP):
                aside = 900 if (route, point) == (1, 100) else 0
                print("s%d-%d,%.7f,%.7f" % (route, point, *spot(route, point, aside)), file=stops)
            for sequence, point in enumerate(road):
                print("%d,%d,%.7f,%.7f" % (route, sequence, *spot(route, point)), file=shapes)
            for service in SERVICES:
                block = "shared" if route == 0 else f"{route}-{service}"
                for run in range(TRIPS_PER_SERVICE):
                    trip = f"{route}-{service}-{run}"
                    print(f"{route},{service},{trip},{route},{block}", file=trips)
                    speed = SPEED * 1.3 if trip == "2-weekday-7" else SPEED
                    for index in range(0, len(road), POINTS_PER_STOP):
                        time = clock(5 * 3600 + run * 1471 + along[index] / speed)
                        print(f"{trip},{index},s{route}-{road[index]},{time},{time}", file=times)


write_city()
run = subprocess.run([os.environ["PROGRAM"], "city"], capture_output=True, text=True)
headings = [line for line in run.stdout.splitlines() if line and not line.startswith(" ")]
trip_count = ROUTES * len(SERVICES) * TRIPS_PER_SERVICE
assert run.returncode == 1, run.stderr
assert headings[0] == f"city: 3 findings in {trip_count:,} trips", headings[:10]
assert headings[1] == "Around s1-100: 150 trips", headings
assert headings[2].startswith("Around s2-") and headings[2].endswith(": 1 trip"), headings
assert headings[3] == "In two places at once: block shared", headings
assert run.stdout.count("of Wed 2099-12-30") == 2 * TRIPS_PER_SERVICE, run.stdout

# Route 2 has just the second of those findings.
run = subprocess.run([os.environ["PROGRAM"], "--route", "2", "city"], capture_output=True, text=True)
own = [line for line in run.stdout.splitlines() if line and not line.startswith(" ")]
assert run.returncode == 1, run.stderr
assert own == ["city: 1 finding in 150 trips on route 2", headings[2]], own
