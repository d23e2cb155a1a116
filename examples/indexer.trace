# An indexer reads eight documents. It parses each into a list of sections, adds an entry to its
# index, and then lets the document go.

alloc 1 2000

alloc 2 200
alloc 3 9000
link 2 0 3
drop 3
point parse.c:88
alloc 4 12000
link 3 0 4
drop 4
point parse.c:88
alloc 5 300
link 1 0 5
drop 5
point index.c:41
drop 2
point main.c:27

alloc 6 200
alloc 7 14000
link 6 0 7
drop 7
point parse.c:88
alloc 8 8000
link 7 0 8
drop 8
point parse.c:88
alloc 9 11000
link 8 0 9
drop 9
point parse.c:88
alloc 10 300
link 1 1 10
drop 10
point index.c:41
drop 6
point main.c:27
point progress.c:12

alloc 11 200
alloc 12 7000
link 11 0 12
drop 12
point parse.c:88
alloc 13 300
link 1 2 13
drop 13
point index.c:41
drop 11
point main.c:27

alloc 14 200
alloc 15 16000
link 14 0 15
drop 15
point parse.c:88
alloc 16 13000
link 15 0 16
drop 16
point parse.c:88
alloc 17 300
link 1 3 17
drop 17
point index.c:41
drop 14
point main.c:27
point progress.c:12

alloc 18 200
alloc 19 6000
link 18 0 19
drop 19
point parse.c:88
alloc 20 9000
link 19 0 20
drop 20
point parse.c:88
alloc 21 15000
link 20 0 21
drop 21
point parse.c:88
alloc 22 300
link 1 4 22
drop 22
point index.c:41
drop 18
point main.c:27

alloc 23 200
alloc 24 12000
link 23 0 24
drop 24
point parse.c:88
alloc 25 300
link 1 5 25
drop 25
point index.c:41
drop 23
point main.c:27
point progress.c:12

alloc 26 200
alloc 27 10000
link 26 0 27
drop 27
point parse.c:88
alloc 28 17000
link 27 0 28
drop 28
point parse.c:88
alloc 29 300
link 1 6 29
drop 29
point index.c:41
drop 26
point main.c:27

alloc 30 200
alloc 31 8000
link 30 0 31
drop 31
point parse.c:88
alloc 32 14000
link 31 0 32
drop 32
point parse.c:88
alloc 33 300
link 1 7 33
drop 33
point index.c:41
drop 30
point main.c:27
point progress.c:12
