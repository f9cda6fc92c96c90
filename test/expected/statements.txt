Statement for Quill Songs
Night Bus (CD), by Mara Quill
Track         Writer      Table from  Length  Share  Copies          Rate       Due       Cut      Paid
Last Stop     Mara Quill  2025-01-01    3:41   100%  40,000  75% of 0.127  3,810.00  1,480.00  2,330.00
Sodium Light  Mara Quill  2025-01-01    6:10   100%  40,000  75% of 0.127  3,810.00  1,480.00  2,330.00
Exact Fare    Mara Quill  2025-01-01    4:02    60%  40,000  75% of 0.127  2,286.00    888.00  1,398.00
Last Stop     Mara Quill  2026-01-01    3:41   100%   8,000  75% of 0.127    762.00    326.15    435.85
Sodium Light  Mara Quill  2026-01-01    6:10   100%   8,000  75% of 0.127    762.00    326.16    435.84
Exact Fare    Mara Quill  2026-01-01    4:02    60%   8,000  75% of 0.127    457.20    195.69    261.51
Total payable: $7,191.20

Statement for Harbor Music
Night Bus (CD), by Mara Quill
Track            Writer      Table from  Length  Share  Copies   Rate       Due   Cut      Paid
Exact Fare       Teo Marsh   2025-01-01    4:02    40%  40,000  0.127  2,032.00  0.00  2,032.00
Paper Moonlight  Ida Sorrel  2025-01-01    2:58   100%  40,000  0.127  5,080.00  0.00  5,080.00
Exact Fare       Teo Marsh   2026-01-01    4:02    40%   8,000  0.131    419.20  0.00    419.20
Paper Moonlight  Ida Sorrel  2026-01-01    2:58   100%   8,000  0.131  1,048.00  0.00  1,048.00
Total payable: $8,579.20

Statement for Old Oak Publishing
Night Bus (CD), by Mara Quill
Track           Writer      Table from  Length  Share  Copies           Rate       Due   Cut      Paid
The Long River  Léon Abara  2025-01-01    7:25   100%  40,000   75% of 0.196  5,880.00  0.00  5,880.00
The Long River  Léon Abara  2026-01-01    7:25   100%   8,000  75% of 0.2016  1,209.60  0.00  1,209.60
Total payable: $7,089.60

Statement for Quill Songs
Night Bus (Deluxe LP), by Mara Quill
Track         Writer      Table from  Length  Share  Copies          Rate     Due     Cut  Paid
Last Stop     Mara Quill  2026-01-01    3:41   100%  10,000  75% of 0.127  952.50  952.50  0.00
Sodium Light  Mara Quill  2026-01-01    6:10   100%  10,000  75% of 0.127  952.50  952.50  0.00
Exact Fare    Mara Quill  2026-01-01    4:02    60%  10,000  75% of 0.127  571.50  571.50  0.00
Total payable: $0.00

Statement for Harbor Music
Night Bus (Deluxe LP), by Mara Quill
Track            Writer      Table from  Length  Share  Copies    Rate       Due   Cut      Paid
Exact Fare       Teo Marsh   2026-01-01    4:02    40%  10,000   0.131    524.00  0.00    524.00
Paper Moonlight  Ida Sorrel  2026-01-01    2:58   100%  10,000   0.131  1,310.00  0.00  1,310.00
Winter Waltz     Ida Sorrel  2026-01-01    5:20    50%  10,000  0.1512    756.00  0.00    756.00
Total payable: $2,590.00

Statement for Old Oak Publishing
Night Bus (Deluxe LP), by Mara Quill
Track           Writer      Table from  Length  Share  Copies    Rate       Due   Cut      Paid
The Long River  Léon Abara  2026-01-01    7:25   100%  10,000  0.2016  2,016.00  0.00  2,016.00
Winter Waltz    Léon Abara  2026-01-01    5:20    50%  10,000  0.1512    756.00  0.00    756.00
Total payable: $2,772.00

Statement for Quill Songs
Night Bus (Single), by Mara Quill
Track      Writer      Table from  Length  Share  Copies          Rate     Due   Cut    Paid
Last Stop  Mara Quill  2025-01-01    3:41   100%   2,500  75% of 0.127  238.13  0.00  238.13
Total payable: $238.13

Statement for Harbor Music
Night Bus (Single), by Mara Quill
Track            Writer      Table from  Length  Share  Copies   Rate     Due   Cut    Paid
Paper Moonlight  Ida Sorrel  2025-01-01    2:58   100%   2,500  0.127  317.50  0.00  317.50
Total payable: $317.50
