Songwriting royalties up to 2027-Q2 on Night Bus, by Mara Quill

Edition       Quarter  Shipped  Returned    Held  Released  Payable  In reserve  Returns carried  Paid to writers  Label's cost  Charged to artist
CD            2025-Q4   40,000         0  10,000         0   30,000      10,000                0        14,287.50     14,287.50               0.00
CD            2026-Q1    8,000         0   2,000         0    6,000      12,000                0         2,857.50      2,857.50               0.00
CD            2026-Q2    3,000     4,000     750     6,000    8,250       2,750                0         3,929.06      3,929.06               0.00
CD            2026-Q3    3,000    12,000       0         0        0           0            6,250             0.00          0.00               0.00
CD            2026-Q4    7,001         0     187         0      564         187                0           268.61        268.61               0.00
CD            2027-Q2        0         0       0       187      187           0                0            89.06         89.06               0.00
CD            Total                                                                                     21,431.73     21,431.73               0.00
Deluxe LP     2026-Q1   10,000         0   2,500         0    7,500       2,500                0         4,021.50      3,571.88             449.62
Deluxe LP     2026-Q3        0         0       0     2,500    2,500           0                0         1,340.50      1,190.63             149.87
Deluxe LP     Total                                                                                      5,362.00      4,762.51             599.49
Single        2025-Q4    2,500         0       0         0    2,500           0                0           555.63        555.63               0.00
Single        Total                                                                                        555.63        555.63               0.00
All editions  Total                                                                                     27,349.36     26,749.87             599.49
