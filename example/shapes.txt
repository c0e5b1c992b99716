shape_id,shape_pt_sequence,shape_pt_lat,shape_pt_lon
loop,1,52.0000,-1.0000
loop,2,52.0000,-0.9600
loop,3,52.0100,-0.9600
loop,4,52.0100,-0.9800
loop,5,51.9600,-0.9800
