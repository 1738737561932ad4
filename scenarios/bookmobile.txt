desks main east van

# Ann borrows Dune from the bookmobile, which is offline and unsure of the time.
2027-03-01T08:00 van offline
2027-03-02T10:00 van checkout dune ann between 2027-03-01T08:00 and 2027-03-04T18:00

# She returns it at a branch before that checkout has been uploaded.
2027-03-03T11:00 main return dune
2027-03-03T12:00 main checkout emma bo
2027-03-03T13:00 main checkout ulysses cy
2027-03-03T18:00 main report

# Cy renews Ulysses at the bookmobile and then returns it. The renewal arrives weeks later.
2027-03-10T15:00 van renew ulysses cy
2027-03-12T09:30 east return ulysses
2027-03-12T09:31 east crash
2027-03-13T08:00 east restart
2027-03-29T08:00 van online

# Emma turns up in the book drop after the weekend. Then Ann's return of it is never scanned.
2027-03-29T09:00 east return emma between 2027-03-26T18:00 and 2027-03-29T09:00
2027-03-30T14:00 east checkout emma ann
2027-05-03T10:00 main checkout emma cy
2027-05-28T18:00 wait
