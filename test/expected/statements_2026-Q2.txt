Statement for Quill Songs in 2026-Q2
Night Bus (CD), by Mara Quill
Shipped  Returned  Held  Released  Payable  In reserve  Returns carried
  3,000     4,000   750     6,000    8,250       2,750                0
Track         Writer      Table from  Length  Share  Copies          Rate     Due     Cut    Paid
Last Stop     Mara Quill  2025-01-01    3:41   100%   6,000  75% of 0.127  571.50  222.00  349.50
Sodium Light  Mara Quill  2025-01-01    6:10   100%   6,000  75% of 0.127  571.50  222.00  349.50
Exact Fare    Mara Quill  2025-01-01    4:02    60%   6,000  75% of 0.127  342.90  133.20  209.70
Last Stop     Mara Quill  2026-01-01    3:41   100%   2,250  75% of 0.127  214.31   91.73  122.58
Sodium Light  Mara Quill  2026-01-01    6:10   100%   2,250  75% of 0.127  214.31   91.73  122.58
Exact Fare    Mara Quill  2026-01-01    4:02    60%   2,250  75% of 0.127  128.59   55.04   73.55
Total payable: $1,227.41

Statement for Harbor Music in 2026-Q2
Night Bus (CD), by Mara Quill
Shipped  Returned  Held  Released  Payable  In reserve  Returns carried
  3,000     4,000   750     6,000    8,250       2,750                0
Track            Writer      Table from  Length  Share  Copies   Rate     Due   Cut    Paid
Exact Fare       Teo Marsh   2025-01-01    4:02    40%   6,000  0.127  304.80  0.00  304.80
Paper Moonlight  Ida Sorrel  2025-01-01    2:58   100%   6,000  0.127  762.00  0.00  762.00
Exact Fare       Teo Marsh   2026-01-01    4:02    40%   2,250  0.131  117.90  0.00  117.90
Paper Moonlight  Ida Sorrel  2026-01-01    2:58   100%   2,250  0.131  294.75  0.00  294.75
Total payable: $1,479.45

Statement for Old Oak Publishing in 2026-Q2
Night Bus (CD), by Mara Quill
Shipped  Returned  Held  Released  Payable  In reserve  Returns carried
  3,000     4,000   750     6,000    8,250       2,750                0
Track           Writer      Table from  Length  Share  Copies           Rate     Due   Cut    Paid
The Long River  Léon Abara  2025-01-01    7:25   100%   6,000   75% of 0.196  882.00  0.00  882.00
The Long River  Léon Abara  2026-01-01    7:25   100%   2,250  75% of 0.2016  340.20  0.00  340.20
Total payable: $1,222.20

Payable over all editions in 2026-Q2
Publisher              Total
Quill Songs         1,227.41
Harbor Music        1,479.45
Old Oak Publishing  1,222.20
