# labelwrap

Wraps flat label artwork around a photographed bottle or tapered jar. It keeps the photo's shading and highlights, turns each label so that its wording is in the middle, and warns when wording curves out of sight.

    stet build -o tmp/labelwrap
    tmp/labelwrap example/jar.png example/jar.txt example/labels tmp/pictures

That saves a picture for each label in tmp/pictures, and prints:

    de.png: warning: "Feuchtigkeitscreme" is squeezed to 37%, and the limit is 50%
    el.png: all of the marked wording is readable
    en.png: all of the marked wording is readable

## What it takes

    labelwrap PHOTO BOTTLE LABELS OUT [--limit PERCENT] [--bleed PIXELS]

**PHOTO** is a PNG of the blank bottle, upright and seen from the side or from up to 45 degrees above or below, with up to 8 bits per channel.

**BOTTLE** is a text file of its measurements, in pixels from the photo's top left corner. The axis, the radii and the tilt may have decimals.

    # The bottle's center line.
    axis 260
    # A height, and the radius there. Give as many as the shape needs, spanning the label.
    radius 190 180
    radius 560 140
    # The label's top and bottom edges.
    label 230 520
    # How many degrees the camera looks down. Leave it out if the camera is level.
    tilt 0

**LABELS** is a folder. Each NAME.png in it is artwork, and becomes NAME.png in the folder **OUT**. Artwork is scaled to the label's height, so its width decides how far around it goes. The bottle shows through where it's transparent. NAME.txt marks its wording with boxes, in the artwork's pixels:

    # LEFT TOP WIDTH HEIGHT NAME
    333 204 376 60 Day Cream

Wording is reported if any of it is narrower or lower than 50% of its flat size, or the share that `--limit` gives. With `--limit 0`, only wording that's out of sight, hidden or on a cut-out's backdrop is.

A .txt in LABELS that belongs to no artwork is reported on standard error, before anything else, unless it's BOTTLE or its name begins with a dot. Every picture is still made.

    labelwrap: labels/dee.txt: there is no dee.png for these boxes

If any picture would replace a NAME.png in OUT that has a NAME.txt beside it, other than BOTTLE, the whole run is refused and no file is changed. That protects your artwork if you swap LABELS and OUT. A batch with no files of boxes isn't protected.

    labelwrap: labels/en.png: this looks like artwork, since it has a file of boxes

It exits with 0 if all is well, 1 if it made every picture but reported some wording, and 2 if it couldn't make some picture or some boxes had no artwork. A bad label doesn't stop the others, and a label with no boxes doesn't affect the exit code.

## Artwork with a bleed

Artwork that's sent to a printer has a margin all round that's cut off after printing: the bleed. `--bleed PIXELS`, a whole number from 0 to 32767, cuts that many of the artwork's own pixels off each of its four sides, for every label in the batch. What's left is the label, just as if it had been cropped by hand, for a level camera or a tilted one.

To work it out, multiply the bleed in millimeters by the artwork's dots to the inch, and divide by 25.4. So 3 mm at 300 dots to the inch is about 35 pixels. If the file has more margin outside the bleed, for crop marks, count that too.

Boxes are still measured from the top left corner of the whole file. A label is refused if nothing would be left of its artwork, or if one of its boxes reaches into the bleed. The other pictures are still made, and the exit code is 2.

    labelwrap: labels/de.png: the bleed leaves nothing of this artwork
    labelwrap: labels/en.txt: line 2: "Day Cream" reaches into the bleed, which is cut off

## A camera that looks down

With `tilt DEGREES`, from -45 to 45, the label dips in the middle as the lid's rim does. Positive looks down, and negative looks up. The camera is still taken to be far away.

To read the tilt off a photo, measure the lid's oval: the tilt's sine is the oval's height over its width. In example/tilted.png the oval is 109 pixels high and 352 wide, which gives 18 degrees.

    tmp/labelwrap example/tilted.png example/tilted.txt example/labels tmp/tilted

That prints:

    de.png: warning: "Feuchtigkeitscreme" is squeezed to 38%, and the limit is 50%
    el.png: all of the marked wording is readable
    en.png: all of the marked wording is readable

A ring is a level circle round the bottle. The heights in `radius` and `label` lines are those of rings, so read them at the bottle's left and right edges, and not in its middle.

- On the ring at height Y with radius R, the point at angle A from the middle is at x = axis + R sin A and y = Y + R sin(tilt) cos A. If the front half of any of the label's rings goes above or below the photo, the run is refused.
- A pixel of height is 1 / cos(tilt) on the bottle. The artwork spans the label's true length down the side, and has its true proportions at the widest ring.
- Only what's less than a quarter turn from the middle is painted. Even that is hidden where it faces away from the camera, or is behind another part of the bottle between the label's top and bottom rings. Wording is reported as out of sight if any of it is hidden.
- Where the radius grows by S for each pixel of height, wording keeps (1 + S sin(tilt) cos A) / √(S² + 1 / cos²(tilt)) of its height. The smallest share anywhere in its box counts. So at 45 degrees, all wording on a straight side is down to 70%.
- What the next section says of a row holds for each ring. So the lid and the table don't change the label's light, and highlights stay where they were photographed. A broad reflection that runs out of sight round a beveled foot is only shading there, and counts as a pale strip.

A lid that overhangs the label doesn't hide it, since only the bottle between the label's rings is looked at. The label is painted over the lid.

## How to light the bottle

A highlight shines on top of the ink, and anything else that's light or dark shades the label. A photo can't always tell a reflection from a lit side, so the two are told apart in each row by width and light:

- A streak that's narrower than a quarter of the bottle is a highlight if it's more than a tenth brighter than what's around it. On a strongly colored bottle, it may take up to a quarter.
- A band that's narrower than half of the bottle is a highlight if it has at least three times the light of the bottle on each side of it.
- A broad band is shading if it has less than twice that light, or runs to the bottle's edge, or is wider than half. Between two and three times, it's some of each.

On black ink, a highlight is neutral or tinted toward the photo's color there.

The ratios are of amounts of light, and not the numbers in the file: 168,168,168 has just over three times the light of 100,100,100.

A reflection that's past the limit is taken for the bottle's lit side, and the rest of the label comes out dark. To stay inside it, move the softbox back or mask it down until its reflection, soft edges included, covers less than half of the bottle's width at every height of the label. Bring it round toward the camera until some bare bottle shows on both sides of the reflection. On a pale bottle, where nothing can be three times as bright, keep the reflection under a quarter of the width.

Photograph clear glass with a blank white label on it, so that the liquid and the tube don't show.

There are three more limits:

- A thin dark line counts as the bottle beside a band. So the part of a pale bottle between a dark tube and a dark edge, or between two tubes, may be taken for a highlight.
- A matte bottle's bright edge may shine, if it's lit from the side.
- A label that comes out dark isn't reported, since the check is of the wording's size alone.

## Cut-out photos

In each row, fully transparent pixels that run in from either of the bottle's measured edges are backdrop. They're outside the label, so a radius that's a little too large leaves no rim.

With a tilt, the rule is the same for each row of the photo, and the edges are those of the whole bottle's outline. That's worked out from all of the radii, even beyond the label, and the side is taken to go straight on past the first and the last. Where the label dips past the height of its last ring, clear glass also goes on along the axis until it meets something, with or without walls.

That rule has limits. A gap in a wall takes those rows out of the label. A gap in the middle of a clear bottle's foot may leave a rim under it. So may anything else that's inside the outline, since it counts as a wall.

Level or tilted, wording that gets no other warning is reported if any of its box falls on the backdrop. The picture is still made.

    en.png: warning: "Brand" falls on the photo's backdrop

Everywhere else the label lies on top of the photo, so it's as opaque as its artwork, even on clear glass. If ink covers a share C of a pixel and the photo's opacity there is A, the opacity becomes C + (1 − C) × A. The color mixes the light of the lit ink and of the photo, as C to (1 − C) × A.

For shade and shine, every pixel counts as it looks on a white page, backdrop included. Each channel is (value × opacity + 255 × (255 − opacity)) / 255, rounded, in the file's own numbers, and the rules above about light hold for the photo as it looks that way. So the color that's hidden in a fully transparent pixel doesn't matter.

A cut-out can't say whether a half-transparent pixel is glass or a soft edge, and it's taken for glass. So measure just inside a soft edge. But on clear glass, include the walls: if you measure inside them, the glass is taken for backdrop and gets no label.

## What else to watch for

- **A pale strip over more than a tenth of the label darkens the rest.** Move the label's top or bottom to leave it out, or retouch it in the photo.
- **With a tilt, a tapered jar's outline is wider than its rings,** so radii that are read off it put some label on the background. If the outline moves in or out by S for each pixel of height, divide them by √(1 + S² sin²(tilt)).
- **Radii that are traced in whole pixels at every row widen the artwork and give false warnings,** since each step counts as a slope. Give a radius only where the side bends, or use decimals.
- **Marking the back's wording turns the front away,** since all of the boxes are centered together. Mark only what should be in the picture.
- **Tiny wording isn't reported,** since only its squeezing is judged. Look at the picture at the size that shoppers will see.
- **Artwork that isn't a PNG is passed over,** unless it has a file of boxes to report. Export it as a PNG.
- **Colors are taken as sRGB, and EXIF orientation is ignored.** Convert the photo and the artwork to sRGB, and save them with their pixels upright.
- **A tilt takes gigabytes on a 100-megapixel photo,** up to about six. Crop the photo or scale it down before you measure.

## How it works

Once for the batch, it builds an integer table of the angle at each pixel's edge (src/surface.stet, src/angles.stet). It reads the photo a few rows at a time (src/backdrop.stet), keeps the bottle's part of them (src/band.stet), finds a cut-out's backdrop (src/cutout.stet), splits the light into shading and shine (src/lighting.stet), and compresses everything around the label (src/png/writer.stet). For each label, it cuts off the bleed (src/artwork.stet), chooses the turn (src/turn.stet), keeps the half that faces the camera as runs of one color (src/front.stet), averages what falls in each pixel (src/ink.stet) and lights it (src/paint.stet). Each row is joined to the rest of the photo (src/canvas.stet), compressed (src/png/deflate.stet) and written as it's painted, and a core starts on its next label while the disk syncs.

For a tilted camera, the tables are instead the rectangles of the label that are in sight in each pixel (src/profile.stet, src/tiling.stet), and a cut-out's walls are looked for inside the bottle's whole outline (src/silhouette.stet). The light is measured along the rings once the photo has been read (src/rings.stet), and each label is averaged over those rectangles (src/sampler.stet).

On four cores, forty labels of 6,000 by 2,000 pixels on a grainy 24-megapixel photo take just over a second and 140 MB of memory. About three quarters of that time is what the disk needs to save the 1.1 GB of pictures. slow/make_load.py makes that batch. Artwork that's a photograph takes several times as long as lettering on a plain ground.

With a tilt, that batch takes two to three times as long, and 470 to 570 MB. On a smooth photo with small files, where a level batch has little else to do, it's three to five times. A bottle that has a radius for every row can take up to fifteen times as long, so give only as many as its shape needs.

The label's rows are compressed for speed, in a way that suits grain. So the pictures of a perfectly smooth bottle, such as a rendered one, can be made smaller by a PNG optimizer.

## What's proved

Each rule here is proved of one step of the work, whenever that step finishes. None is proved of a whole run, because these jobs are only tested:

- Reading the bottle's measurements and the boxes, decoding a PNG's rows and putting them in order, and compressing and writing a picture.
- Measuring the bottle: each row's radius and its length along the slope, the angle at each pixel, how much the curve narrows wording, and how many of the artwork's columns go around.
- Averaging the artwork into each pixel's ink, and turning a file's numbers into amounts of light.
- Handing each step's answer to the next.

The rules are for a level camera. The last part says what's proved with a tilt.

**Pixels outside the label**
- In each of the label's rows, only the columns that the bottle reaches into, halfway down that row, can be painted.
- A pixel is as photographed if it's beside the bottle, wholly beside a short label or between its two ends, or in a cut-out's backdrop. So is any other pixel with no ink.
- The rows above and below the label are passed on unchanged and in order.

**The bleed**
- What's left of some artwork is narrower and lower by twice the bleed. Nothing is left exactly when the bleed is at least half of its width or height.
- Of each row of the file, no pixel in the bleed is kept, and the label starts just where the bleed ends. Counting the rows is only tested. So is that the label's top row isn't taken for a repeat of the bleed above it.
- A box is refused for reaching into the bleed exactly when some of it does. Any other box still marks the same pixels as it does in the file.

In the rules below, the artwork is what's left inside the bleed.

**The front and the turn**
- The painter is given exactly those columns of artwork that are at least partly on the front of the bottle and aren't under the seam. Each is as far from the middle as the turn says. If a column is partly on the back, leaving that part out is only tested.
- Those columns have the artwork's own pixels. A row that repeats the one above is copied from it, and spotting such rows is only tested.
- The turn centers the shortest stretch of the label that starts at a box and holds all of the marked wording.

**Warnings**
- Wording is called out of sight exactly when some of it is a quarter turn or more from the middle.
- Other wording is called squeezed exactly when the curve, the taper or the slope takes it under the limit, in any row of the photo that it touches. The percentage is the smallest that it has, rounded down. Both are exact to a millionth of a percent.
- Wording with neither warning is reported exactly when some of its box is in a pixel that was found to be backdrop. In each row, those are just the pixels that the painter leaves as backdrop.
- A label's warnings are for the turn that it's painted with. Each gets a line, and calls for exit code 1. The line's words, and the exit code of a whole batch, are only tested.

**Light**

Here the photo's colors are those that it has on a white page, and a painted pixel's are those in its file.
- The shortcuts that make painting fast change no pixel.
- No ink makes a pixel darker than the shine that was measured there. See-through glass that shows through the ink may darken it, as far as the glass's own color.
- Under black ink, a pixel has no more red, green or blue than the photo has there. It has more of one than of another only if the photo does, or the glass that shows through.
- A highlight within the limit is never missed, if there's a whole pixel of bottle on each side of it. That's a streak that's narrower than a quarter of the bottle, or a band that's narrower than half and has three times the light of each side. At most the light of its sides, and a tenth to a quarter more, is taken for shading. The rest shines, in at least one of red, green and blue.
- A painted pixel's exact color is only tested. That includes that the label has the artwork's colors, how dark it's shaded, the hue of its shine, and that nothing else shines.

**Cut-outs**
- Outside the backdrop, a pixel's opacity is the nearest level to C + (1 − C) × A, where C is the ink's share and A is the photo's opacity. So opaque ink that fills a pixel is opaque.
- A pixel's look on a white page is as "Cut-out photos" says. The color that's hidden in a fully transparent pixel changes neither that look nor what can be seen once the pixel is painted. That it changes nothing else in the picture is only tested.

**Files**
- No picture is saved until its path has been checked against the inputs. The check itself, and finding the inputs behind links, are only tested.
- No file is changed, and the photo isn't read, until OUT has passed the check for artwork. That check is only tested too.

**With a tilt**

A tilt of 0 is treated as a level camera. With any other:
- The rules above for the bleed, the front and the turn, and files still hold. So do those for opacity, and the first three for light.
- That highlights aren't missed and don't darken the label, and that pixels outside the label don't change its light, are only tested.
- A pixel that's found to be outside the label, or to have no ink, is as photographed. Finding the label's outline is only tested. So is leaving out artwork that faces away or is behind another part of the bottle.
- In each row, the backdrop that's found is exactly the fully transparent pixels that run in from the outline, and only backdrop is taken out of the label. Finding that outline, and letting clear glass go on past the last ring, are only tested.
- Wording is called out of sight exactly when some of it is a quarter turn or more from the middle, or was found to be hidden. Other wording is called squeezed exactly when the smallest size that was found for it is under the limit. Finding what's hidden, and those sizes, is only tested.
- Wording with neither warning is reported exactly when it was found to fall on the backdrop. Finding that is only tested.
- A label's warnings are for the turn that it's painted with, and each gets a line.

## What's checked as it runs

- The angles in each row's table never fall, and the stretches of one ink in a row are in order. The proofs above rely on both.
- A file is only finished if it has as many bytes of rows as its header says.
- Indexes and arithmetic that aren't proved safe are checked too. If any of these checks fails, the program stops with a panic.

## What's only tested

- With a level camera, on the example and on drawn photos, bottles and artwork, every pixel is exactly that of the plain version in src/plain, which takes none of the shortcuts. The drawn files have any filters, may be interlaced and are cut into batches of any size, and some photos have 200,000 pixels. The stages that read a photo give the same in whatever order their jobs finish.
- On drawn jars that are tapered, shaded and shiny, every pixel is within one level of a model in floats (src/scenes.tests), which shares no code with the program or src/plain. The model gives a small range where the photo's rounding leaves a highlight's strength open, or a point is on a pixel's edge. Its highlights are narrow and white.
- On drawn cut-outs, a model in floats lays the ink on the photo to within one level. An opaque label is lit exactly as it is on that photo flattened onto white, and changing the colors that are hidden in the photo or the artwork changes nothing that can be seen.
- On drawn artwork and boxes, with anything in the bleed, the saved file and the report are exactly those of the artwork cropped by hand, level or tilted. The greatest bleed leaves just the middle pixel of the largest artwork.
- Repainting the back of a label changes nothing, and no hairline on the front is skipped.
- On drawn jars and boxes, the percentage that's reported is the one that a model in floats gives.
- On drawn cut-outs, level or tilted, a box is reported if any of its ink would be on the backdrop, and isn't if all of it is over a pixel away. On an empty photo, even a speck of wording is never readable.
- On bottles and bands of random colors, a band within the limit shines on black ink and leaves a white label at 230 or more. A broad band past the limit, or a streak that's no brighter than the bottle, only shades the label. Black ink comes out as a mix of white and the photo's color.
- With a tilt, on drawn jars that have bulges, waists and ledges, a model that follows single rays (src/rays.tests) agrees on what's hidden, on each pixel's share to within 5%, on which part of the artwork it shows, and on the wording's size. Artwork that no ray reaches never shows, a hairline shows wherever it's in sight, and the bottle is bare beside a short label.
- With a tilt, no pixel outside the label changes its light, a pixel that the label fills shines only if the photo has a highlight there, and a striped cylinder is lit exactly as for a level camera. White paper stays at 230 or more on drawn beveled jars with a highlight within the limit, and on drawn jars where a stretch of the side that's under a twentieth of the label is pale. On drawn cut-outs of any of those shapes, radii that are too large leave no rim, even under the foot, and all clear glass inside the outline gets its label.
- Saved pictures have the photo's pixels outside the label, on bottles of any shape. Python's zlib reads back a 24-megapixel batch and pictures of the greatest width and height, each level and tilted, a picture with a short label, and the widest cut-out.
- A label's picture doesn't depend on the rest of the batch, doesn't replace an input, and is saved whole or not at all.
- A batch of 100 labels gives the same pictures when as few as 11 files may be open, on 1 to 64 cores.
- Every box in a label's file is read, whatever the case of its .txt and however its lines end. In drawn folders, each file of boxes is read, is reported or has its label refused.
- With drawn files in OUT, a run is refused exactly when it would replace artwork that has boxes, and then every file is as it was.
- Damaged files are refused with a message.
