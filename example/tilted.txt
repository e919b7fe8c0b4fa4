# The jar in tilted.png. Heights are read at its left and right edges.
axis 260
radius 210 180
radius 560 140
label 245 520
# The lid's oval is 109 pixels high and 352 wide, and 109 / 352 is the sine of 18 degrees.
tilt 18
