Clamp the part at center, and use negative tilt.
Every path point is within travel, and the slides have 79.9500 to spare.
Converted back, the tip is within 0.000018 of the path (tolerance 0.0001),
and the direction within 0.000012 degrees (tolerance 0.0001).

Spot    Tilt        X room    Y room    Z room  Verdict
center  positive  190.0000  159.9500   80.0500  rejected at move 7 (line 14): A 90.0000 is above 35.0000
center  negative  190.0000  159.9500   79.9500  recommended
riser   positive  190.0000   90.0000   80.0500  rejected at move 7 (line 14): A 90.0000 is above 35.0000
riser   negative  190.0000   90.0000   79.9500  fits
vise    positive   80.0000  155.0000  -29.9500  rejected at move 7 (line 14): Z 29.9500 is above 0.0000, A 90.0000 is above 35.0000
vise    negative   80.0000  155.0000  -30.0500  rejected at move 7 (line 14): Z 30.0500 is above 0.0000

Swings of more than 30.0000 degrees in one move: 1
  move 7 (line 14): A -30.0000 to -90.0000, C 180.0000 to 270.0000
