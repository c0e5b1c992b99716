trip_id,stop_sequence,stop_id,arrival_time,departure_time
morning,1,ST,08:00:00,08:00:00
morning,2,CR,08:03:00,08:03:00
morning,3,ML,08:06:00,08:06:00
morning,4,SC,08:10:00,08:10:00
morning,5,CR,08:14:00,08:14:00
morning,6,HO,08:22:00,08:22:00
night,1,ST,23:50:00,23:50:00
night,2,CR,23:53:00,23:53:00
night,3,ML,23:56:00,23:56:00
night,4,SC,24:00:00,24:00:00
night,5,CR,24:04:00,24:04:00
night,6,HO,24:12:00,24:12:00
early,1,SC,00:10:00,00:10:00
early,2,ML,00:10:00,00:10:00
early,3,ST,00:25:00,00:25:00
