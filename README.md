# Interview answers, checked live
A TCP server that checks survey answers as they're entered, and returns a coded record for each person.
