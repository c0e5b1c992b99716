#!/usr/bin/env python3
"""Lists 100,000 faulty trips through the built program, and then accepts them.

In one feed they all wait too long at the same stop, and in the other each has a stop of its own.
"""
import os
import subprocess

TRIPS = 100_000


def write(path, lines):
    with open(path, "w") as file:
        file.writelines(f"{line}\n" for line in lines)


def write_feed(folder, stop_count):
    os.makedirs(folder, exist_ok=True)
    stops = [f"s{stop},0,0" for stop in range(stop_count)]
    write(f"{folder}/stops.txt", ["stop_id,stop_lat,stop_lon", "end,0,0", *stops])
    write(f"{folder}/calendar_dates.txt", ["service_id,date,exception_type", "once,20270104,1"])
    trips = [f"{trip % 50},once,t{trip}" for trip in range(TRIPS)]
    write(f"{folder}/trips.txt", ["route_id,service_id,trip_id", *trips])
    times = ["trip_id,stop_sequence,stop_id,arrival_time,departure_time"]
    for trip in range(TRIPS):
        times += [f"t{trip},1,s{trip % stop_count},8:00,12:00", f"t{trip},2,end,12:05,12:05"]
    write(f"{folder}/stop_times.txt", times)


# Each run takes about a second, and would take many minutes if it compared every two rows.
def run(exit_code, *args):
    result = subprocess.run([os.environ["PROGRAM"], *args], capture_output=True, text=True, timeout=30)
    assert result.returncode == exit_code, (args, result.returncode, result.stderr)
    return result.stdout.splitlines()


for folder, stop_count in [("shared", 1), ("apart", TRIPS)]:
    write_feed(folder, stop_count)
    header, *rows = run(1, "--list", folder)
    assert [row.split(",")[4] for row in rows] == [f"t{trip}" for trip in range(TRIPS)]

    write("known.csv", [header, *rows])
    report = run(0, "--accept", "known.csv", folder)
    assert report[0] == f"{folder}: no findings in 100,000 trips", report[:5]
    assert report[-1] == "Note: 100,000 accepted faults not shown", report[:5]

    write("known.csv", [header, *rows[1:]])
    assert run(1, "--list", "--accept", "known.csv", folder) == [header, rows[0]]

    # Every one of these rows matches every trip at the first stop.
    write("known.csv", [header] + [f"{folder},,Long gap,,,s0,"] * TRIPS)
    left = run(0 if stop_count == 1 else 1, "--list", "--accept", "known.csv", folder)
    assert len(left) == stop_count

    # One route has a fiftieth of the trips, and the other routes' rows still match.
    own = [row.split(",", 2)[2] for row in rows[7::50]]
    assert [row.split(",", 2)[2] for row in run(1, "--list", "--route", "7", folder)[1:]] == own
    write("known.csv", [header, *rows])
    report = run(0, "--accept", "known.csv", "--route", "7", folder)
    assert report[0] == f"{folder}: no findings in 2,000 trips on route 7", report[:5]
    assert report[-1] == "Note: 2,000 accepted faults not shown", report[:5]
