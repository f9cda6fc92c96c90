Songwriting royalties on Night Bus, by Mara Quill

CD: 40,000 copies under the rate table from 2025-01-01
The cap is 19,050.00, at 75% of 0.635 a copy.
Track            Writer      Terms                 Share          Rate       Due       Cut      Paid
Last Stop        Mara Quill  controlled             100%  75% of 0.127  3,810.00  1,480.00  2,330.00
Sodium Light     Mara Quill  controlled             100%  75% of 0.127  3,810.00  1,480.00  2,330.00
Exact Fare       Mara Quill  controlled              60%  75% of 0.127  2,286.00    888.00  1,398.00
Exact Fare       Teo Marsh   outside                 40%         0.127  2,032.00      0.00  2,032.00
Paper Moonlight  Ida Sorrel  outside                100%         0.127  5,080.00      0.00  5,080.00
The Long River   Léon Abara  outside, agreed rate   100%  75% of 0.196  5,880.00      0.00  5,880.00
The label bears 19,050.00, and the artist is charged 0.00.

CD: 8,000 copies under the rate table from 2026-01-01
The cap is 3,810.00, at 75% of 0.635 a copy.
Track            Writer      Terms                 Share           Rate       Due     Cut      Paid
Last Stop        Mara Quill  controlled             100%   75% of 0.127    762.00  326.15    435.85
Sodium Light     Mara Quill  controlled             100%   75% of 0.127    762.00  326.16    435.84
Exact Fare       Mara Quill  controlled              60%   75% of 0.127    457.20  195.69    261.51
Exact Fare       Teo Marsh   outside                 40%          0.131    419.20    0.00    419.20
Paper Moonlight  Ida Sorrel  outside                100%          0.131  1,048.00    0.00  1,048.00
The Long River   Léon Abara  outside, agreed rate   100%  75% of 0.2016  1,209.60    0.00  1,209.60
The label bears 3,810.00, and the artist is charged 0.00.

Deluxe LP: 10,000 copies under the rate table from 2026-01-01
The cap is 4,762.50, at 75% of 0.635 a copy.
Track            Writer      Terms       Share          Rate       Due     Cut      Paid
Last Stop        Mara Quill  controlled   100%  75% of 0.127    952.50  952.50      0.00
Sodium Light     Mara Quill  controlled   100%  75% of 0.127    952.50  952.50      0.00
Exact Fare       Mara Quill  controlled    60%  75% of 0.127    571.50  571.50      0.00
Exact Fare       Teo Marsh   outside       40%         0.131    524.00    0.00    524.00
Paper Moonlight  Ida Sorrel  outside      100%         0.131  1,310.00    0.00  1,310.00
The Long River   Léon Abara  outside      100%        0.2016  2,016.00    0.00  2,016.00
Winter Waltz     Ida Sorrel  outside       50%        0.1512    756.00    0.00    756.00
Winter Waltz     Léon Abara  outside       50%        0.1512    756.00    0.00    756.00
The label bears 4,762.50, and the artist is charged 599.50.

Single: 2,500 copies under the rate table from 2025-01-01
The cap is 476.25, at 75% of 0.254 a copy, raised to 793.75 for the shares above it.
Track            Writer      Terms               Share          Rate     Due   Cut    Paid
Last Stop        Mara Quill  controlled           100%  75% of 0.127  238.13  0.00  238.13
Paper Moonlight  Ida Sorrel  outside, above cap   100%         0.127  317.50  0.00  317.50
The label bears 555.63, and the artist is charged 0.00.

Edition    Paid to writers  Label's cost  Charged to artist  Cut from artist's songs
CD               22,860.00     22,860.00               0.00                 4,696.00
Deluxe LP         5,362.00      4,762.50             599.50                 2,476.50
Single              555.63        555.63               0.00                     0.00
Total            28,777.63     28,178.13             599.50                 7,172.50
