module zonetrack

go 1.22
