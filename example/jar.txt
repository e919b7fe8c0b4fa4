# The jar in jar.png, in pixels from the photo's top left corner.
axis 260
radius 190 180
radius 560 140
label 230 520
