What the covers on Night Bus cost Mara Quill

CD: the cap cost the artist 4,696.00, of which covers caused 4,696.00
Cover            Paid to writers  Cost to artist  Saved if dropped
Paper Moonlight         6,128.00        2,177.21          4,696.00
The Long River          7,089.60        2,518.79          4,696.00

Deluxe LP: the cap cost the artist 3,076.00, of which covers caused 3,076.00
Cover            Paid to writers  Cost to artist  Saved if dropped
Paper Moonlight         1,310.00          832.90          1,310.00
The Long River          2,016.00        1,281.77          2,016.00
Winter Waltz            1,512.00          961.33          1,512.00

Single: the cap cost the artist 0.00, of which covers caused 0.00
Cover            Paid to writers  Cost to artist  Saved if dropped
Paper Moonlight           317.50            0.00              0.00

All editions: the cap cost the artist 7,772.00, of which covers caused 7,772.00
Cover            Paid to writers  Cost to artist  Saved if dropped
Paper Moonlight         7,755.50        3,010.11          6,006.00
The Long River          9,105.60        3,800.56          6,712.00
Winter Waltz            1,512.00          961.33          1,512.00

"Cost to artist" is the cover's part of what the artist would have kept with no covers at all.
"Saved if dropped" is what they would have kept without that cover alone, so it doesn't add up.
