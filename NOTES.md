# Notes

## Open questions
- **Which files do operators send?** SPEC.md names no format. The checker reads GTFS, unzipped, one
  folder for each operator.
- **Is a block the same vehicle from one day to the next?** It's taken to be, so Friday's 25:00 trip
  can conflict with Saturday's 01:00 trip in the same block.
- **Does a time with seconds count as rounded?** It's taken to, since such times are often worked
  out from rounded ones. Every running time gets the same extra minute.
- **What's impossible?** SPEC.md gives no figures. The defaults are 120 km/h, 100 m from the line,
  and no minimum turnaround, and each has an option.

## Rules that must always hold
1. A timetable that a bus could keep is never called too fast because its times were rounded, and
   one that's too fast even with the rounding is always reported.
2. A stop is never called out of order if there's a way to fit the stops to the line in travel
   order, however often the line passes the same corner.
3. A time past midnight belongs to the service day on which its trip began.
4. Two trips conflict over a vehicle only if they overlap on a real date, and a vehicle that's due
   in two places at once is always reported.
5. One misplaced stop appears once, however many trips call there.
6. A schedule is never called clean when part of it couldn't be read.
