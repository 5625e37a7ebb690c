# A small trunnion mill, in millimeters.
travel X -250 250
travel Y -200 200
travel Z -400 0
travel A -120 35
travel C -360 360
pivot A 0 0 -330
pivot C 0 0.05 -380

tool face 95
tool drill 180

spot center 0 0 60
spot riser 0 0 140
spot vise 110 0 75
