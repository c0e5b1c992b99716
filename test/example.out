example: 2 findings in 3 trips
Note: 1 trip with no shape, measured in straight lines

Around Mill Lane (ML): 3 trips
  Off the line at Mill Lane (ML): 3,336 m from shape loop
    trip morning and 1 more trip, on route 1
  Too fast from School (SC) to Mill Lane (ML): 3,405 m from 00:10 to 00:10 needs at least 205 km/h
    trip early, on route 2

In two places at once: vehicle 412
  Trip night of Fri 2027-01-08, 23:50 to 24:12
    overlaps trip early of Sat 2027-01-09, 00:10 to 00:25
