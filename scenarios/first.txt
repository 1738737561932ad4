desks main van
# Ann borrows Dune from the bookmobile, which is offline and unsure of the time.
2027-03-01T08:00 van offline
2027-03-02T10:00 van checkout dune ann between 2027-03-01T08:00 and 2027-03-04T18:00
# She returns it at a branch before that checkout has been uploaded.
2027-03-03T11:00 main return dune
# Bo borrows Emma, and keeps it too long.
2027-03-03T12:00 main checkout emma bo
2027-03-05T08:00 van online
2027-04-01T09:00 wait
