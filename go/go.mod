module rivertrips

go 1.22
