agency_name,agency_timezone
Valley Buses,Europe/London
