stop_id,stop_name,stop_lat,stop_lon
ST,Station,52.0000,-1.0000
CR,The Cross,52.0000,-0.9800
ML,Mill Lane,52.0400,-0.9600
SC,School,52.0100,-0.9700
HO,Hospital,51.9600,-0.9800
