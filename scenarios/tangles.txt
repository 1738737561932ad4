desks main van

2027-03-01T08:00 van offline
2027-03-01T10:00 main checkout dune ann
2027-03-01T10:05 main checkout emma cy
2027-03-01T10:10 main checkout ivanhoe di

# Di renews Ivanhoe after returning it, and Bo renews a copy that he never borrowed.
2027-03-08T09:00 main return ivanhoe
2027-03-09T11:00 van renew ivanhoe di
2027-03-09T11:05 van renew ivanhoe bo

# Cy's renewal of Emma might be before or after her return of it.
2027-04-01T12:00 van renew emma cy between 2027-03-31T08:00 and 2027-04-02T18:00
2027-04-01T15:00 main return emma

# Dune's one return could be Ann's or Bo's, so neither is held to the worse reading.
2027-04-05T12:00 van return dune between 2027-04-04T08:00 and 2027-04-07T18:00
2027-04-06T10:00 main checkout dune bo
2027-05-01T18:00 wait
