route_id,service_id,trip_id,shape_id,block_id
1,weekday,morning,loop,B1
1,weekday,night,loop,B1
2,saturday,early,,B2
