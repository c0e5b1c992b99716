vehicle_id,block_id
412,B1
412,B2
