Largest floor area found: 2,000 m², of the 3,000 m² that the height limits allow

Allowed heights, in stories of 3 m on cells of 10 m
2  6  3
3  6  .

Sunshine, in samples of 15 minutes
Window   Required  Before  After
Kitchen        12      24     12
Parlor         12      24     13

Windows that cost the most floor area, as estimated by searching again
Window   Gained if it's waived  Lost if it's the only one
Kitchen                 700 m²                     700 m²
Parlor                  300 m²                     300 m²
