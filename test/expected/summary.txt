Songwriting royalties on Night Bus, by Mara Quill

CD: 40,000 copies under the rate table from 2025-01-01
The cap is 19,050.00, at 75% of 0.635 a copy.
Track            Writer      Terms       Share          Rate       Due       Cut      Paid
Last Stop        Mara Quill  controlled   100%  75% of 0.127  3,810.00  2,233.84  1,576.16
Sodium Light     Mara Quill  controlled   100%  75% of 0.127  3,810.00  2,233.85  1,576.15
Exact Fare       Mara Quill  controlled    60%  75% of 0.127  2,286.00  1,340.31    945.69
Exact Fare       Teo Marsh   outside       40%         0.127  2,032.00      0.00  2,032.00
Paper Moonlight  Ida Sorrel  outside      100%         0.127  5,080.00      0.00  5,080.00
The Long River   Léon Abara  outside      100%         0.196  7,840.00      0.00  7,840.00
The label bears 19,050.00, and the artist is charged 0.00.

CD: 8,000 copies under the rate table from 2026-01-01
The cap is 3,810.00, at 75% of 0.635 a copy.
Track            Writer      Terms       Share          Rate       Due     Cut      Paid
Last Stop        Mara Quill  controlled   100%  75% of 0.127    762.00  481.23    280.77
Sodium Light     Mara Quill  controlled   100%  75% of 0.127    762.00  481.23    280.77
Exact Fare       Mara Quill  controlled    60%  75% of 0.127    457.20  288.74    168.46
Exact Fare       Teo Marsh   outside       40%         0.131    419.20    0.00    419.20
Paper Moonlight  Ida Sorrel  outside      100%         0.131  1,048.00    0.00  1,048.00
The Long River   Léon Abara  outside      100%        0.2016  1,612.80    0.00  1,612.80
The label bears 3,810.00, and the artist is charged 0.00.

Deluxe LP: 10,000 copies under the rate table from 2026-01-01
The cap is 4,762.50, at 75% of 0.635 a copy.
Track            Writer      Terms       Share          Rate       Due     Cut      Paid
Last Stop        Mara Quill  controlled   100%  75% of 0.127    952.50  952.50      0.00
Sodium Light     Mara Quill  controlled   100%  75% of 0.127    952.50  952.50      0.00
Exact Fare       Mara Quill  controlled    60%  75% of 0.127    571.50  571.50      0.00
Exact Fare       Teo Marsh   outside       40%         0.131    524.00    0.00    524.00
Paper Moonlight  Ida Sorrel  outside      100%         0.131  1,310.00    0.00  1,310.00
The Long River   Léon Abara  outside      100%        0.2016  2,016.00    0.00  2,016.00
Winter Waltz     Ida Sorrel  outside       50%        0.1512    756.00    0.00    756.00
Winter Waltz     Léon Abara  outside       50%        0.1512    756.00    0.00    756.00
The label bears 4,762.50, and the artist is charged 599.50.

Single: 2,500 copies under the rate table from 2025-01-01
The cap is 476.25, at 75% of 0.254 a copy.
Track            Writer      Terms       Share          Rate     Due    Cut    Paid
Last Stop        Mara Quill  controlled   100%  75% of 0.127  238.13  79.38  158.75
Paper Moonlight  Ida Sorrel  outside      100%         0.127  317.50   0.00  317.50
The label bears 476.25, and the artist is charged 0.00.

Edition    Paid to writers  Label's cost  Charged to artist  Cut from artist's songs
CD               22,860.00     22,860.00               0.00                 7,059.20
Deluxe LP         5,362.00      4,762.50             599.50                 2,476.50
Single              476.25        476.25               0.00                    79.38
Total            28,698.25     28,098.75             599.50                 9,615.08
