# X Y Z  I J K
tool face
# The top.
-60 -40 50   0 0 1
 60 -40 50   0 0 1
 60  40 50   0 0 1
-60  40 50   0 0 1
# A bevel along the front edge, at 30 degrees.
-60 -40 45   0 -0.5 0.866025
 60 -40 45   0 -0.5 0.866025

tool drill
# A hole in the right side.
 70 0 20   1 0 0
 45 0 20   1 0 0
 70 0 20   1 0 0
