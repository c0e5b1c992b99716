# Reviews

## 2027-01-07, at 82fbb01
Tried through the built program, with no panic and nothing slower than 10 s:
- 2,500 generated feeds against a model that walks every date, in five time zones, with dated
  assignments, both ways of writing midnight and `--min-turnaround`. Conflicts and turnarounds all
  agreed. On a fifth of them, `--route` gave that route's rows of the whole list.
- About 6,000 generated routes with loops and U-turns. No true timetable had a finding, one moved stop
  was in every fault, and each list accepted its own rows.
- Odd line endings, byte order marks, UTF-16, quotes, stray commas, the years 0 and 9999, odd folder
  names, a list piped into `--accept`, a full disk, and trips of 30 laps.
- The city feed with every trip at fault, with an hour of 810, and with its stop times in the file twice.

### Bugs, worst first
**1. A row with a stray comma is misread without a word if its last cell is blank, and a feed with a
conflict is called clean.** Take stops.txt and calendar.txt from example/, and add these:

    trips.txt
    route_id,service_id,trip_id,trip_headsign,direction_id,block_id,wheelchair_accessible
    1,weekday,t1,Town, North,0,b1,
    1,weekday,t2,Depot,1,b1,

    stop_times.txt
    trip_id,stop_sequence,stop_id,arrival_time,departure_time
    t1,1,ST,08:00,08:00
    t1,2,CR,08:30,08:30
    t2,1,CR,08:10,08:10
    t2,2,ST,08:40,08:40

- Right: a finding for trips.txt line 2, and exit code 1. The row has eight cells under seven columns,
  and rule 6 of NOTES.md says that a schedule is never called clean when part of it couldn't be read.
  That's what happens if the row ends in `1`. With the headsign in quotes, block b1's conflict is found.
- Seen: `f: no findings in 2 trips`, and exit code 0.
- It also makes faults up, with nothing under "In the files". With `1,weekday,t2,Depot, South,0,b2,` as
  the second trip, the two conflict over "block 0". In stops.txt, `A,High St, North,17,52,-1,` under
  `stop_id,stop_name,stop_code,stop_lat,stop_lon,zone_id` puts the stop 6,000 km away.
- Likewise, `--accept` uses `f,Long gap,1,t1,A > C,,` under `folder,kind,route,trip,stops,detail`,
  though NOTES.md says that a row with too many cells is damaged.

**2. A call that's left out for a repeated `stop_sequence` makes up a long gap.** A trip calls at A at
08:00, B at 10:00 and C at 12:00, with the sequence numbers 1, 1 and 3.

- Right: one finding, for the repeated number. NOTES.md gives these very times as a gap that's dropped,
  and it is dropped if B is left out for having an unknown `stop_id`.
- Seen: that finding, and also `Long gap from A (A) to C (C): 08:00, then 12:00`. The gap is also
  reported if B's number is `x`.

**3. A last slash counts if the folder's name ends in a space.** This one is slight. Copy example/ to
`sp ` and run `--list 'sp /'`, keep the first two rows, and run `--accept` on them with `'sp '`.

- Right: 2 accepted faults, since README.md says that slashes that end a folder don't count.
- Seen: nothing is accepted, and there's no note. With `'sp /'`, both are.

### For the owner to decide
Each of these was seen, and most look deliberate. These end in "no findings" and exit code 0:
- **A route whose trip no bus can reach.** A bus ends a trip of route 1 at 08:00, and is due 110 km away
  at 08:01 for route 2. `--route 2` is clean, with no note on it. NOTES.md already asks about this.
- **A vehicle given to one trip of a block.** Two trips of a block overlap. Assigning a vehicle to just
  one of them removes the conflict, with no note.
- **Assignments for only some dates.** Trips with no block, and a vehicle on one date of their year,
  aren't counted in the note on trips that weren't checked for conflicts.
- **A misnamed file.** With vehicle_assignments.csv in place of .txt, its conflicts are missed. If the
  trips have blocks, no note hints at it.
- **Trips in frequencies.txt.** One with `exact_times` 1 and a single departure overlaps another trip of
  its block. It's only counted in a note.
- **Accepting a stop that's off its line** leaves its times unchecked. With a last stop 136 m off the
  line accepted, a run to it of 21 km in one minute passes.
- **Accepting a time that goes back,** in a trip that then ends before it starts, leaves that trip out
  of the conflicts. It's only counted in a note.
- **Accepting "Too fast … on any of the passes"** still holds after the times get worse, since that
  row has no figures to change.
- **A blank `route_id`** is no finding, so only `--route ''` checks such a trip.
- **`--route 1 --route 2`** checks just route 2, though its first line does say so.

These give a finding that may mislead:
- **The night when the clocks go forward.** In Europe/London, one bus has daily trips from 23:00 to
  23:40 and from 00:10 to 00:40. They're said to overlap on 27 and 28 March 2027. That's how GTFS counts
  Sunday's times, but the report doesn't mention the clocks, and a conflict can't be accepted.
- **An overnight run of over 12 hours,** written as 20:00 and then 08:30, is a time that goes back.
- **A trip whose last stop is unknown** frees its vehicle at the stop before. An overlap after that isn't
  reported until the row is mended.
