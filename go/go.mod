module nexthour

go 1.24
