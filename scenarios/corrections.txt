desks main east van

# The van lends Dune to the wrong card, and then to the right one.
2027-03-01T08:00 van offline
2027-03-01T10:00 van checkout dune ann
2027-03-01T10:00 van checkout dune bo
2027-03-01T11:00 main checkout emma cy
2027-03-01T11:05 main checkout ivanhoe di

# Main voids the first of those, though it's still on the van.
2027-03-02T09:00 main void dune van#1

# Di's return of Ivanhoe is never scanned. Staff check that, and settle the dispute.
2027-03-10T10:00 east checkout ivanhoe ann
2027-03-11T09:00 main settle ivanhoe main#2 east#1

# Emma lay in the book drop over a closure. Two desks correct it in the same minute.
2027-03-25T09:00 east return emma
2027-03-26T09:00 main retime emma east#2 between 2027-03-20T17:00 and 2027-03-25T09:00
2027-03-26T09:00 east void emma east#2

# A renewal is voided by mistake, and restored.
2027-03-26T10:00 van renew dune bo
2027-03-26T10:05 van void dune van#3
2027-03-26T10:10 van restore dune van#3
2027-03-26T18:00 main report
2027-03-29T08:00 van online
