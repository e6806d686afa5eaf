Largest floor area found: 2,720 m², of the 4,800 m² that the height limits allow

Allowed heights, in stories of 3 m on cells of 4 m
30   4   4   4   4   4  30  30  30  30

Sunshine, in samples of 15 minutes
Window  Required  Before  After  2027-02-01  2027-06-21
A             45      64     53    31 of 42    22 of 22
B             46      64     46    24 of 42    22 of 22
C             50      64     51    29 of 42    22 of 22

Windows that cost the most floor area, as estimated by searching again
Window  Gained if it's waived  Lost if it's the only one
B                      480 m²                   1,696 m²
C                      304 m²                   1,600 m²
A                        0 m²                     800 m²
