# Notes

## Open questions
There are none.

## Rules that must always hold
README.md's "Limits" has the known exceptions.

1. A timetable that a bus could keep is never called too fast because its times were rounded, and
   a trip that's too fast even with the rounding is always reported, unless that's accepted.
2. A stop is never called out of order if there's a way to fit the stops to the line in travel
   order, however often the line passes the same corner.
3. A time past midnight belongs to the service day on which its trip began.
4. Two trips conflict over a vehicle only if they overlap on a real date, and a vehicle that's due
   in two places at once is always reported.
5. One misplaced stop appears once, however many trips call there.
6. A schedule is never called clean when part of it couldn't be read, and an id that no row could have
   given is always reported as missing. A row with too many cells can't be read, unless they're all
   blank.
7. Every gap over the limit between sound rows that surely follow each other is reported, unless it's
   accepted, and none that only rounding put over it.
8. The list has the same findings as the report, and every trip that the report counts in one has its
   row.
9. Accepting hides exactly what its rows match. It never hides a conflict or a row that couldn't be
   read.
10. With `--route`, the list's rows for faults under "Around" are exactly that route's rows from the
    whole list, apart from their finding numbers and order. Rules 1, 4 and 7 then hold for that route's
    trips, whichever route a vehicle's other trip is on. It never hides a row that couldn't be read, and
    never changes which accepted rows are said to match nothing.

## Other rules

### Reading the files
- Each folder is checked by itself, since operators share no stops or vehicles.
- An empty file is a finding, even if it's optional, and one with just a header isn't. A file's first
  line that isn't blank is taken for its header, so rows without a header make the feed unreadable.
- A link to a missing file makes the feed unreadable, even if that file is optional.
- A required column that's missing or repeated makes the feed unreadable. Any other that's repeated is
  reported, and the first is read. A cell in a column with no name is reported too.
- A column with an unknown name isn't read, and is no finding. The note on those of
  vehicle_assignments.txt has each once, in lower case and in the header's order.
- A row with too few cells, or that isn't UTF-8, is reported and still read. A cell can't span lines.
- A garbled row's id is found by counting commas. A trip whose row is garbled isn't counted or checked,
  and has no route, though each of its stop times is still read for mistakes of its own. A feed with
  such a row isn't said to have no trips.
- A shape with a bad row isn't used.
- A service with any row that's reported and not used, in either calendar, runs on just the dates that
  were read, but an assignment isn't reported for giving its trips another date. If that leaves it no
  date, even though its other rows were read, its trips are in the note on those not checked for
  conflicts.
- A call is left out if its stop is unknown, has a bad row, or is a place inside a station
  (`location_type` 3 or 4), which is reported as that. It's also left out if its `stop_sequence` can't
  be read, or an earlier row has the same one.

### Times and speeds
- A time is read as past midnight if it's before the trip's first time, and more than 12 hours before
  that or the time that it follows. Any other time that goes back is a fault, and no speed is measured
  across it.
- Each run and each turnaround gets the extra minute once, however many stops it passes, even on one
  bus, and even if its times have seconds. Slow running isn't a fault, unless it makes a long gap.
- Every trip is judged as a bus, whatever its route's type.
- A gap runs from a departure to the trip's next arrival that has a time, or from an arrival to the
  departure at that stop, whether or not the stops fit their line. The wait between two trips is none.
  If just one of a call's two times can't be read, the other is still the end of a gap on its own side.
- A call that's left out is never the end of a gap, but its times may fill one where its row stands, as
  in 08:00, 10:00 (left out), 12:00. A row with a repeated number stands just after the first that has
  it. One whose number can't be read stands where the file has it if the trip's other rows are in order
  there, and otherwise before them.

### Stops and lines
- Each step of a shape takes the shortest way over the ground, however long it is.
  `shape_dist_traveled` isn't used.
- A stop that's out of order is named with the stops that it can't be in order with on any of the
  line's passes, since any of them may be the misplaced one.
- A stop that's off its line or out of order is left out of the speeds, and its neighbors are compared.
- A time that suits none of a loop's passes is looked for between a trip's other faults, and not across
  them.
- If a run is too fast only because of the passes that other stops force on it, the fault takes in
  those stops, and shows no figures.
- A shape is drawn backwards if its stops are in order from its far end, and no one misplaced stop
  could explain why they aren't from its start.

### Vehicles
- A trip has its vehicle from its first departure to its last arrival. Overlaps get no extra minute,
  and one trip may leave at the time that another arrives.
- A block is the same vehicle from one day to the next, so Friday's 25:00 trip can conflict with
  Saturday's 01:00 trip. Without agency.txt, every day has 24 hours.
- An assignment with a date overrides one without. The date is the service day. A row that names both
  a trip and a block is for the trip. Of two rows that disagree, the first is used.
- A note counts the trips that aren't checked for conflicts. Those that run at a headway are among them,
  even with a block or a vehicle.
- A turnaround has to cover the minimum as published, and then, with the extra minute, the straight
  line to the next trip at the speed limit. It's grouped with the faults at its stops.

### The report and the list
- Stretches that affect the most trips are listed first. A long gap is named and grouped like a time
  that goes back, and comes after its trip's other running faults.
- A finding names all the stops that are in the most of its faults, three of them in its heading.
  A fault that passes any other stop lists the stops between its ends, after "by way of".
- In the list, each line under "In the files" is a finding with its own number, and a turnaround's row
  is for the trip that arrives. The header is printed even if a feed can't be read or there's no such
  route.
- A cell of the list counts as a formula if it starts with `=`, `+`, `-` or `@`, even if it's a number.

### Accepting, and one route
- A cell of the accepted rows matches with or without the `'` that marks a formula, since some
  spreadsheets drop it. Spaces around a cell don't count, but its case does.
- The accepted rows are refused if one has too few or too many cells, an open quote or bytes that aren't
  UTF-8, whichever folder it's for. Other columns are ignored even if they're repeated or have no name.
  A file with just a header accepts nothing, and one without a header is refused.
- Two accepted rows may match the same fault. It's counted once, and neither is said to match nothing.
- `--route` is compared with `route_id` as it was read, without the spaces around it, and case counts.
  An empty ID is for the trips whose `route_id` is blank. An overlap between two trips of other routes
  is left out.
