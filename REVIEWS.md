# Reviews

## 2027-01-07, at 82fbb01
Tried through the built program, with no panic and nothing slower than 10 s:
- 2,500 generated feeds against a model that walks every date, in five time zones, with dated
  assignments, both ways of writing midnight and `--min-turnaround`. Conflicts and turnarounds all
  agreed. On a fifth of them, `--route` gave that route's rows of the whole list.
- About 6,000 generated routes with loops and U-turns. No true timetable had a finding, one moved stop
  was in every fault, and each list accepted its own rows.
- Odd line endings, byte order marks, UTF-16, quotes, stray commas, the years 0 and 9999, odd folder
  names, a list piped into `--accept`, a full disk, and trips of 30 laps.
- The city feed with every trip at fault, with an hour of 810, and with its stop times in the file twice.

### Bugs, worst first
**1. A row with a stray comma is misread without a word if its last cell is blank, and a feed with a
conflict is called clean.** Take stops.txt and calendar.txt from example/, and add these:

    trips.txt
    route_id,service_id,trip_id,trip_headsign,direction_id,block_id,wheelchair_accessible
    1,weekday,t1,Town, North,0,b1,
    1,weekday,t2,Depot,1,b1,

    stop_times.txt
    trip_id,stop_sequence,stop_id,arrival_time,departure_time
    t1,1,ST,08:00,08:00
    t1,2,CR,08:30,08:30
    t2,1,CR,08:10,08:10
    t2,2,ST,08:40,08:40

- Right: a finding for trips.txt line 2, and exit code 1. The row has eight cells under seven columns,
  and rule 6 of NOTES.md says that a schedule is never called clean when part of it couldn't be read.
  That's what happens if the row ends in `1`. With the headsign in quotes, block b1's conflict is found.
- Seen: `f: no findings in 2 trips`, and exit code 0.
- It also makes faults up, with nothing under "In the files". With `1,weekday,t2,Depot, South,0,b2,` as
  the second trip, the two conflict over "block 0". In stops.txt, `A,High St, North,17,52,-1,` under
  `stop_id,stop_name,stop_code,stop_lat,stop_lon,zone_id` puts the stop 6,000 km away.
- Likewise, `--accept` uses `f,Long gap,1,t1,A > C,,` under `folder,kind,route,trip,stops,detail`,
  though NOTES.md says that a row with too many cells is damaged.

**2. A call that's left out for a repeated `stop_sequence` makes up a long gap.** A trip calls at A at
08:00, B at 10:00 and C at 12:00, with the sequence numbers 1, 1 and 3.

- Right: one finding, for the repeated number. NOTES.md gives these very times as a gap that's dropped,
  and it is dropped if B is left out for having an unknown `stop_id`.
- Seen: that finding, and also `Long gap from A (A) to C (C): 08:00, then 12:00`. The gap is also
  reported if B's number is `x`.

**3. A last slash counts if the folder's name ends in a space.** This one is slight. Copy example/ to
`sp ` and run `--list 'sp /'`, keep the first two rows, and run `--accept` on them with `'sp '`.

- Right: 2 accepted faults, since README.md says that slashes that end a folder don't count.
- Seen: nothing is accepted, and there's no note. With `'sp /'`, both are.

### For the owner to decide
Each of these was seen, and most look deliberate. These end in "no findings" and exit code 0:
- **A route whose trip no bus can reach.** A bus ends a trip of route 1 at 08:00, and is due 110 km away
  at 08:01 for route 2. `--route 2` is clean, with no note on it. NOTES.md already asks about this.
- **A vehicle given to one trip of a block.** Two trips of a block overlap. Assigning a vehicle to just
  one of them removes the conflict, with no note.
- **Assignments for only some dates.** Trips with no block, and a vehicle on one date of their year,
  aren't counted in the note on trips that weren't checked for conflicts.
- **A misnamed file.** With vehicle_assignments.csv in place of .txt, its conflicts are missed. If the
  trips have blocks, no note hints at it.
- **Trips in frequencies.txt.** One with `exact_times` 1 and a single departure overlaps another trip of
  its block. It's only counted in a note.
- **Accepting a stop that's off its line** leaves its times unchecked. With a last stop 136 m off the
  line accepted, a run to it of 21 km in one minute passes.
- **Accepting a time that goes back,** in a trip that then ends before it starts, leaves that trip out
  of the conflicts. It's only counted in a note.
- **Accepting "Too fast … on any of the passes"** still holds after the times get worse, since that
  row has no figures to change.
- **A blank `route_id`** is no finding, so only `--route ''` checks such a trip.
- **`--route 1 --route 2`** checks just route 2, though its first line does say so.

These give a finding that may mislead:
- **The night when the clocks go forward.** In Europe/London, one bus has daily trips from 23:00 to
  23:40 and from 00:10 to 00:40. They're said to overlap on 27 and 28 March 2027. That's how GTFS counts
  Sunday's times, but the report doesn't mention the clocks, and a conflict can't be accepted.
- **An overnight run of over 12 hours,** written as 20:00 and then 08:30, is a time that goes back.
- **A trip whose last stop is unknown** frees its vehicle at the stop before. An overlap after that isn't
  reported until the row is mended.

## 2027-01-07, at 8982059
The code is as it was for the review above, so this one looked elsewhere. Tried through the built
program, with no panic:
- 12,000 trips on lines that cross and retrace themselves, against a model that tries every choice of
  passes. It agreed on which are out of order, too fast or fine.
- 10,000 random feeds, with steps from 10 m to thousands of km, at a pole and across the 180th meridian,
  with extreme limits, and again with their rows shuffled. That changed a turnaround in three of them,
  and no other fault.
- Sixteen feeds of up to 1.9 million stop times: shapes drawn twice, backwards or from a jittery GPS
  trace, stops sorted as text, 3,000 services, one block for all, and a terminus at 0,0. They took 2 to
  8 s, apart from one that took 30 s, with long shapes and different stops in nearly every trip.
- Line numbers after damaged rows, lone CRs, odd numbers, old names of time zones, Latin-1, and one bad
  cell in a file that other files depend on.

### Bugs, worst first
For 1 and 2, take stops.txt and calendar.txt from example/.

**1. One mistyped cell in calendar.txt makes a false finding of each dated assignment.** Change the
`end_date` of `weekday` to `20271131`. Have one trip, `1,weekday,t1,b1`, from ST at 08:00 to CR at 08:30.
Under `vehicle_id,block_id,date`, give vehicle 412 to b1 on each weekday from 20270104 to 20271231.

- Right: one finding, for calendar.txt line 2, since the assignments are correct. That's the answer if
  the same row has a stray `,x` instead, and a note then says that the trip wasn't checked for conflicts.
- Seen: `261 findings in 1 trip`. 260 of them are like `vehicle_assignments.txt line 2: date "20270104"
  has none of this row's trips`, though the calendar's row gives that date. There's no such note.

**2. Ids that differ in a letter which isn't UTF-8 are taken for one id, which makes up conflicts and
faults.** Save trips.txt as Latin-1:

    trips.txt
    route_id,service_id,trip_id,block_id
    1,weekday,t1,Å1
    1,weekday,t2,Ø1

    stop_times.txt
    trip_id,stop_sequence,stop_id,arrival_time,departure_time
    t1,1,ST,08:00,08:00
    t1,2,CR,08:30,08:30
    t2,1,ST,08:10,08:10
    t2,2,CR,08:40,08:40

- Right: just the finding that the rows aren't UTF-8. NOTES.md says that such a row is still read, and
  these are two blocks, so no vehicle is due in two places. In UTF-8, the feed is clean.
- Seen: that finding, and also `In two places at once: block �1`.
- Likewise, the stops `ÅS` at 52.5,0 and `ØS` at 52,0 get `stop_id "�S" is used twice`. A run of 3 km from
  ØS in 5 minutes is then measured from ÅS, and `needs at least 523 km/h`.

**3. One mistyped hour makes a check of 4 seconds take over 4 minutes.** It needs `--min-turnaround`,
and blocks that have both a usual vehicle and dated ones. Take the city feed that test/large.py writes,
end its calendars on 20271231, and leave just the header in calendar_dates.txt. For each route R from 1
to 399, give its three blocks vehicle R with no date. For each K from 0 to 90, on the Kth day after
20270104, give the block that runs that day vehicle (R + K) % 399 + 1. Change the two times in the last
row of stop_times.txt to `810:00`, which is 8:10:00 without a colon. Run with `--min-turnaround 20`.

- Right: a few seconds. It takes 4 s without the slip, and 2 s with the slip but not the option.
- Seen: 260 s. With 28 days of assignments in place of 91, it's 83 s.

**4. An id that's used twice in stops.txt is missed if its first row is a place inside a station.** This
one is slight. Under `stop_id,stop_lat,stop_lon,location_type`, have `A,,,3` and then `A,52,0,`.

- Right: `stop_id "A" is used twice`, as it is with those two rows swapped.
- Seen: no findings, and exit code 0.

### For the owner to decide
Each of these was seen. These end in "no findings" and exit code 0, with no note on them:
- **A service that runs on no date.** If its weekdays are all 0 and calendar_dates.txt wasn't sent, two
  trips of a block can overlap. They aren't counted among the trips not checked for conflicts.
- **A misspelled service in calendar_dates.txt,** such as `Su` for `su`, is a new service with no trips.
  A conflict on the date that it adds is missed.
- **An unknown `block_id` beside a good `trip_id`** in vehicle_assignments.txt. The row is for the trip,
  but rule 6 says that such an id is always reported.
- **A bus that's due at its first stop while it's on another trip.** One trip ends at 08:30, and the
  next is 3 km away from 08:10 until it leaves at 08:40. Only the departure counts.
- **A circular trip with just its two ends** can go round a loop of over 60 km in a minute, since both
  calls fit the start of the line.

These may mislead:
- **A line that's backwards, with one misplaced stop as well,** isn't called backwards. With six stops
  and E misplaced, the first finding is "Around D", which is in its right place.
- **`--trip` on a backwards line** counts the meters from the far end, and doesn't say so. It also drops
  a call at an unknown stop without a word.
- **One overlap in a block that has dated assignments** is a new finding for each vehicle that runs it.
- **A holiday's removal with a bad date,** such as `2027-01-11`, is reported, but so is a conflict
  between the weekday and Sunday trips on that day.
- **An optional file with rows but no header** makes the whole feed unreadable, though NOTES.md says
  that a file without a header is a finding.
