Largest floor area found: 5,075 m², of the 8,400 m² that the height limits allow

Allowed heights, in stories of 3 m on cells of 5 m
10  10  10   2   2   2   2   2
10  10  10   3   2   2   3   3
10  10  10   3   3  10   3   4
10  10   5   3   3  10   .   .
 2   6   4   4   4   6   .   .

Sunshine, in samples of 15 minutes
Window         Required  Before  After  2027-03-20  2027-12-21
2 Elm kitchen        28      52     30    22 of 32     8 of 20
4 Elm parlor         28      51     29    21 of 32     8 of 19
4 Elm bedroom        28      55     34    22 of 32    12 of 23
6 Elm parlor         28      47     30    22 of 32     8 of 15
Nursery              16      27     16     7 of 17     9 of 10
Oak Court 1A         28       6      6      4 of 4      2 of 2  already below, loses none

Sunshine under each rule
Rule      Window         Required  Before  After
December  2 Elm kitchen         8      20      8
December  4 Elm parlor          8      19      8
December  4 Elm bedroom         8      23     12
December  6 Elm parlor          8      15      8
December  Nursery               8      10      9
December  Oak Court 1A          8       2      2  already below, loses none

Windows that cost the most floor area, as estimated by searching again
Window         Gained if it's waived  Lost if it's the only one
6 Elm parlor                1,025 m²                   2,025 m²
4 Elm parlor                  675 m²                   2,275 m²
Nursery                       100 m²                     100 m²
2 Elm kitchen                  25 m²                     425 m²
4 Elm bedroom                   0 m²                   1,050 m²

Rules that cost the most floor area, as estimated by searching again
Rule      Gained if it's waived  Lost if it's the only one
December               1,475 m²                   3,300 m²
