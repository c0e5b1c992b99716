# Notes

## Open questions
- **Where does a call belong if its `stop_sequence` is repeated or can't be read?** The ticket doesn't
  say. Its times may fill a gap where its row stands, or wherever the trip's numbers skip. So in a trip
  that's numbered in tens, a row whose number and time are both wrong can hide a real gap elsewhere in
  that trip, until the row is mended.

## Rules that must always hold
1. A timetable that a bus could keep is never called too fast because its times were rounded, and
   a trip that's too fast even with the rounding is always reported, unless that's accepted.
2. A stop is never called out of order if there's a way to fit the stops to the line in travel
   order, however often the line passes the same corner.
3. A time past midnight belongs to the service day on which its trip began.
4. Two trips conflict over a vehicle only if they overlap on a real date, and a vehicle that's due
   in two places at once is always reported.
5. One misplaced stop appears once, however many trips call there.
6. A schedule is never called clean when part of it couldn't be read, and an id that no row could have
   given is always reported as missing. A row with too many cells can't be read, unless they're all
   blank.
7. Every gap over the limit between sound rows that follow each other is reported, unless it's
   accepted, and none that only rounding put over it.
8. The list has the same findings as the report, and every trip that the report counts in one has its
   row.
9. Accepting hides exactly what its rows match. It never hides a conflict or a row that couldn't be
   read.
10. With `--route`, the list's rows for faults under "Around" are exactly that route's rows from the
    whole list, apart from their finding numbers and order. Rules 1, 4 and 7 then hold for that route's
    trips, whichever route a vehicle's other trip is on.
11. `--route` never hides a row that couldn't be read, and never changes which accepted rows are said
    to match nothing.

## Other rules
- Operators send GTFS, unzipped, one folder each. They share no stops or vehicles, so each folder is
  checked by itself.
- What's impossible is set by the options, whose defaults are in README.md.
- A time is read as past midnight if it's before the trip's first time, and more than 12 hours before
  that or the time that it follows. Any other time that goes back is a fault, and no speed is measured
  across it.
- The extra minute is given once to a run, however many stops it passes, and even if its times have
  seconds. Slow running isn't a fault, unless it makes a long gap.
- Each trip and each turnaround has its own extra minute, even on one bus.
- A gap runs from a departure to the trip's next arrival that has a time, or from an arrival to the
  departure at that stop, whether or not the stops fit their line. The wait between two trips is none.
- A call that's left out is never the end of a gap. The gap between its neighbors is dropped if its
  times show that no part of it is long, as in 08:00, 10:00 (left out), 12:00.
- Of two calls with one `stop_sequence`, the later row is left out, and stands just after the other. A
  row whose number can't be read stands where the file has it, if the trip's other rows are in order
  there. Either may also fill a gap across which the numbers skip.
- If just one of a call's two times can't be read, the other is still the end of a gap on its own side.
- A long gap is named and grouped like a time that goes back, and comes after its trip's other running
  faults. It changes none of them, and no conflict or turnaround.
- Every trip is judged as a bus, whatever its route's type. `shape_dist_traveled` isn't used.
- A time that suits none of a loop's passes is looked for between a trip's other faults, and not across
  them.
- Each step of a shape takes the shortest way over the ground, however long it is.
- A stop can be up to 30 m behind an earlier one and still be in order.
- A stop that's out of order is named with the stops that it can't be in order with on any of the
  line's passes, since any of them may be the misplaced one.
- If a run is too fast only because of the passes that other stops force on it, the fault takes in
  those stops, and shows no figures.
- A stop that's off its line or out of order is left out of the speeds, and its neighbors are compared.
- A shape is drawn backwards if its stops are in order from its far end, and no one misplaced stop
  could explain why they aren't from its start.
- A shape with a bad row isn't used, and calls at a stop with a bad row are left out.
- A call at a place inside a station (`location_type` 3 or 4) is reported as that, and is left out.
- If a row of stops, shapes, trips or either calendar can't be split into cells, its id is found by
  counting commas, and no row is reported just for naming that id. Such a trip isn't counted or
  checked, though each of its stop times is still read for mistakes of its own.
- A feed whose trips.txt has such a row isn't said to have no trips.
- A service with any row that's reported and not used, in either calendar, runs on just the dates that
  were read, but an assignment isn't reported for giving its trips another date. If that leaves it no
  date, even though its other rows were read, its trips are in the note on those not checked for
  conflicts.
- A trip has its vehicle from its first departure to its last arrival. Overlaps get no extra minute,
  and one trip may leave at the time that another arrives.
- A block is the same vehicle from one day to the next, so Friday's 25:00 trip can conflict with
  Saturday's 01:00 trip.
- A vehicle that's assigned to one trip doesn't take the rest of its block, so that trip no longer
  conflicts with the others in the block.
- Trips that run at a headway aren't checked for conflicts, even with a block or a vehicle. The report
  counts them in a note.
- A trip that overlaps several earlier ones is listed with the one that ends last.
- A turnaround has to cover the minimum as published, and then, with the extra minute, the straight
  line to the next trip at the speed limit. It's grouped with the faults at its stops.
- An assignment with a date overrides one without. The date is the service day. A row that names both
  a trip and a block is for the trip. Of two rows that disagree, the first is used.
- A required column that's repeated makes the feed unreadable. Any other is reported, and the first is
  read. A cell in a column with no name is reported too.
- A column with an unknown name isn't read, and is no finding. Those of vehicle_assignments.txt alone
  are listed in a note, each once, in lower case and in the header's order.
- A file without a header is a finding, even if it's optional. One with just a header isn't.
- A link to a missing file makes the feed unreadable, even if that file is optional.
- Without agency.txt, every day has 24 hours.
- A row with too few cells, or that isn't UTF-8, is reported and still read. A cell can't span lines.
- A finding names all the stops that are in the most of its faults, three of them in its heading.
  A fault that passes any other stop lists the stops between its ends, after "by way of".
- Stretches that affect the most trips are listed first.
- In the list, each line under "In the files" is a finding with its own number, and a turnaround's row
  is for the trip that arrives.
- A cell of the list counts as a formula if it starts with `=`, `+`, `-` or `@`, even if it's a number.
- A cell of the accepted rows matches with or without that `'`, since some spreadsheets drop it. Spaces
  around a cell don't count, but its case does. Apart from its last slashes, a folder has to be spelled
  as it is on the command line.
- Among the accepted rows, one with too few or too many cells, an open quote or bytes that aren't UTF-8
  is damaged, whichever folder it's for. Other columns are ignored even if they're repeated or have no
  name. A file with just a header accepts nothing, and one without a header is refused.
- Two accepted rows may match the same fault. It's counted once, and neither is said to match nothing.
- `--route` is compared with `route_id` as it was read, without the spaces around it, and case counts.
  An empty ID is for the trips whose `route_id` is blank. A trip whose row is garbled has no route.
- With `--route`, a conflict with another route's trip is shown with both trips, in the report and the
  list, or both routes could be called clean. An overlap between two trips of other routes is left out.
- A short turnaround counts only against the route of the trip that arrives. So a route can be clean
  although a bus from another route can't reach one of its trips in time.
- If there's no such route, `--list` still prints its header, as it does for a feed that can't be read.
