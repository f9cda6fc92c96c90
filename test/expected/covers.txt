What the covers on Night Bus cost Mara Quill

CD: the cap cost the artist 7,059.20, of which covers caused 7,059.20
Cover            Paid to writers  Cost to artist  Saved if dropped
Paper Moonlight         6,128.00        2,776.45          6,128.00
The Long River          9,452.80        4,282.75          7,059.20

Deluxe LP: the cap cost the artist 3,076.00, of which covers caused 3,076.00
Cover            Paid to writers  Cost to artist  Saved if dropped
Paper Moonlight         1,310.00          832.90          1,310.00
The Long River          2,016.00        1,281.77          2,016.00
Winter Waltz            1,512.00          961.33          1,512.00

Single: the cap cost the artist 79.38, of which covers caused 79.38
Cover            Paid to writers  Cost to artist  Saved if dropped
Paper Moonlight           317.50           79.38             79.38

All editions: the cap cost the artist 10,214.58, of which covers caused 10,214.58
Cover            Paid to writers  Cost to artist  Saved if dropped
Paper Moonlight         7,755.50        3,688.73          7,517.38
The Long River         11,468.80        5,564.52          9,075.20
Winter Waltz            1,512.00          961.33          1,512.00

"Cost to artist" is the cover's part of what the artist would have kept with no covers at all.
"Saved if dropped" is what they would have kept without that cover alone, so it doesn't add up.
