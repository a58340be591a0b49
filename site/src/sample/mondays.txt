2027-01-04
statuses CCCCCPCCCCCCMCCCCCCCCCCCCPCCCCCCCCCCCCCCCCCCCCCCCUUUCCCCCCCCMMCCCCCCPCCCCCMCCMC
lifts 5 4 5 4 4 1 5 5 5 7 5 4 0 5 4 6 6 5 5 3 3 4 5 4 4 0 4 3 5 3 5 5 5 4 5 5 5 6 6 5 5 4 5 4 4 4 5 5 5 0 0 3 20 6 5 7 7 5 4 5 0 0 5 5 5 5 4 4 0 6 4 4 4 3 0 4 4 0 3
stops 14 22 30 102 103 79 4 15
path 0 37 14 42 22 54 56 30 65 68 92 100 102 103 101 83 81 79 87 70 67 13 11 39 4 48 11 40 15 36 1

2026-12-28
statuses CCCCCCCCCCCUUUCCCCCCCCCCCCCCCCCCCCCCCCCCCPCCCCCCCCCCPCCCCCCCCCCCCCCCCCPCCCCCCCC
lifts 5 4 5 3 4 6 5 5 4 7 5 0 0 2 5 6 6 5 5 4 4 3 4 4 3 5 4 4 5 4 4 4 4 3 4 4 4 5 5 5 5 0 6 4 4 5 4 4 6 5 5 5 0 6 4 7 7 5 5 5 6 6 5 5 4 4 4 4 4 5 1 5 5 3 4 5 5 5 3
stops 71 97 13
path 0 20 43 41 10 12 66 71 86 78 97 87 70 67 13 11 40 42 21 1

2026-12-21
statuses CCCCCCCCCCCCMCCCCCCCCCCCCCCCCCCCCCCCCCCCCCCCCCCCCCCCCCCCCPCCCCCCCCCCCCCCCCCCCCC
lifts 5 4 5 3 4 6 5 5 5 6 5 4 0 4 5 6 6 5 5 4 4 4 5 3 4 5 4 4 5 4 4 5 4 4 4 4 4 6 6 4 5 4 6 4 4 5 5 5 5 4 4 5 21 5 5 6 7 0 5 4 6 6 4 5 5 4 5 4 4 6 4 4 5 3 4 5 5 5 3
stops 22 91
path 0 20 22 24 68 92 83 91 74 69 25 23 21 1

2026-12-14
statuses CCCCCCCCPCCCCCCCCCCCCCCCCCCCCCCUUUCCCCCCCCPCCCCCCCPCCCCCCCCCCCCCCCCCCCCCCCCCCCC
lifts 5 3 5 4 4 7 4 5 1 7 4 4 5 4 5 5 6 5 5 4 4 4 5 3 4 5 3 3 5 4 5 0 0 1 4 5 5 6 5 5 5 4 0 4 4 4 4 4 6 5 0 6 21 6 4 7 7 5 4 4 6 6 5 4 5 5 5 3 3 5 5 5 4 4 5 5 5 5 4
stops 73 86 64
path 0 20 22 24 68 75 73 71 86 78 80 82 93 69 64 31 57 55 23 21 1

2026-12-07
statuses CCCCCCCCCCCCMCCCCCCCCCCCCCMMCCPCCCCCCCCCCCCCCCCCUUUCCCCCCUUCCCCCCCCCCCCCPCCCCPC
lifts 5 4 5 3 3 6 4 5 5 7 5 4 0 4 4 6 6 5 4 4 4 3 5 4 4 5 0 0 4 4 1 5 5 4 4 5 5 5 6 4 5 4 6 4 4 4 4 5 0 0 3 6 21 6 5 7 6 0 0 4 5 6 4 5 4 4 4 4 4 6 5 5 0 4 5 5 5 0 4
stops 22 49 7 48 9 15
path 0 20 22 53 51 49 6 7 48 11 9 34 14 15 36 1

2026-11-30
statuses CCCCCCCCCCCCMCCCCCCCCCCCCCCCCCCCCCCCCCCCCCCCCCCCCCCCCCCCCCCCCUUUUUCCCCCCCCCCCCC
lifts 5 3 4 3 4 7 5 5 4 7 4 4 0 5 5 6 6 4 4 4 4 3 4 4 4 5 4 4 5 4 4 5 4 3 5 5 5 6 6 5 5 4 6 4 4 5 4 5 6 5 5 6 21 6 4 7 6 5 5 5 6 0 0 0 0 0 4 4 3 6 4 5 5 4 5 5 5 5 4
stops 22
path 0 20 22 54 27 45 21 1

2026-11-23
statuses CCCUUUCCCCCUCCCCCCCCCCCCCCCCCCCCCCCCCCCCCCCCCCCCCCCCCCCCCCCCCCCCCCCCCCCCCCMCCMC
lifts 5 3 5 0 0 4 5 5 5 7 5 0 4 4 4 6 6 5 5 3 4 4 5 4 4 5 4 4 4 4 5 4 5 4 4 5 5 6 6 5 5 4 6 3 3 5 5 4 6 4 5 6 21 6 5 7 7 4 4 5 6 6 4 5 5 5 5 4 4 6 4 5 4 4 0 5 5 0 4
stops 14 15
path 0 37 14 15 36 1

2026-11-16
statuses CMCCCCCCUUCMCCCCCCCCCCCCCCCCCCCCCCCCCCCCCCCCUCCCCCCCCCCCCCCCCCCCCCCCUUUCCCCCCCC
lifts 5 0 4 3 4 7 5 5 0 0 5 0 5 5 5 6 6 5 5 3 4 4 4 3 4 5 4 4 5 3 5 4 5 3 5 4 5 6 6 5 5 3 6 4 1 5 5 4 6 5 5 6 21 6 4 6 6 5 4 5 5 6 5 5 5 5 5 4 0 0 1 4 5 4 4 4 4 5 4
stops 46 47
path 0 20 44 46 47 45 21 1

2026-11-09
statuses CCCCCCCCCCCCCCCCCUUUCCCCCCCCCCCCCCCCCCCCMCCCCCCPCCCCCCCCCCCCCCCCCCCCCCMCCCPUCCC
lifts 5 4 4 3 4 7 5 5 5 7 5 4 4 5 5 6 5 0 0 2 3 4 5 3 4 5 4 4 5 4 5 5 4 3 5 4 5 6 5 4 0 4 5 4 3 5 5 0 6 4 5 6 21 6 5 7 7 5 5 5 6 6 5 4 4 4 5 4 4 6 0 4 5 4 0 1 5 4 4
stops 14 13 12 95
path 0 37 14 16 18 61 13 12 66 72 74 92 84 95 77 69 25 23 21 1

2026-11-02
statuses CCCCCCCCCCCCMCCCCCCCCCCCCCCCCCCCCCCCCCCUUCCCCCCCCCCCCCCCCCCCCCCCCCCCCCCCCCPCCCC
lifts 5 3 5 4 4 6 5 4 5 7 4 4 0 5 5 6 6 5 4 3 4 3 5 4 4 5 4 3 4 4 5 4 5 4 5 5 4 6 6 0 0 3 6 4 3 4 5 5 6 4 5 6 20 6 5 7 7 4 4 5 6 6 4 4 5 4 4 3 4 5 5 4 4 3 1 5 5 5 3
stops 14 22
path 0 37 14 42 22 54 27 45 21 1

2026-10-26
statuses CCMCCPCCCCMCCCCCCCCCCCCCCCCCCCCCPCCCCCCCCCCCCCCCCCCCCCCCCCCCCCCCCCCCCCCCCCCCCCC
lifts 5 4 0 4 4 0 5 5 5 7 0 4 5 5 4 5 5 4 5 4 4 4 5 4 4 5 3 4 5 4 5 5 0 3 5 5 5 6 5 5 5 3 6 4 4 5 5 5 6 5 5 6 21 6 4 7 7 5 4 4 6 6 4 4 5 4 5 4 4 6 5 5 4 3 5 5 4 4 3
stops 28 30 29 3
path 0 20 44 46 28 30 31 29 47 45 43 41 39 3 32 34 36 1

2026-10-19
statuses CCCCCPPCCCCCMCCCCCCCCCCCUUUCCCCCCCCUCCCCCCCCCCCCCCCCCCCCCCCCCCCCCCPCCCCCCCCCCCC
lifts 5 3 4 4 4 0 0 4 4 7 5 4 0 5 5 5 6 4 5 4 4 3 5 4 0 0 1 4 4 4 5 5 4 4 4 0 4 5 6 5 5 4 6 3 3 4 5 5 6 4 4 6 21 6 4 6 7 5 5 5 6 6 4 5 4 5 1 3 4 6 4 5 5 4 4 5 4 5 4
stops 22 30 83 60
path 0 20 22 54 56 30 65 68 92 83 91 73 67 60 19 17 42 21 1
