Largest floor area found: 6,425 m², of the 8,400 m² that the height limits allow

Allowed heights, in stories of 3 m on cells of 5 m
 4  10   5   5   4   5   5   6
10   7   7   6   6   7   7   8
10   8   8   8   8   9   9   9
 4   9  10  10  10  10   .   .
 3   6   6   6   6   6   .   .

Sunshine, in samples of 15 minutes
Window         Required  Before  After  2027-03-20  2027-12-21
2 Elm kitchen        28      52     33    26 of 32     7 of 20
4 Elm parlor         28      51     28    28 of 32     0 of 19  loses a whole day's sun
4 Elm bedroom        28      55     28    28 of 32     0 of 23  loses a whole day's sun
6 Elm parlor         28      47     28    26 of 32     2 of 15
Nursery              16      27     16     8 of 17     8 of 10
Oak Court 1A         28       6      6      4 of 4      2 of 2  already below, loses none

Windows that cost the most floor area, as estimated by searching again
Window         Gained if it's waived  Lost if it's the only one
4 Elm parlor                  350 m²                   1,400 m²
6 Elm parlor                  350 m²                   1,100 m²
Nursery                       225 m²                     225 m²
4 Elm bedroom                   0 m²                     575 m²
2 Elm kitchen                   0 m²                     425 m²
