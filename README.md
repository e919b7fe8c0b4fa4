# labelwrap

labelwrap makes product pictures for a shop that sells one bottle with many labels. It takes a photo of the blank bottle or tapered jar, and wraps each piece of flat artwork around it. It keeps the photo's shading and highlights, turns each label so that its wording is in the middle, and warns you when wording curves out of sight.

## Try it

Run these from the project's folder:

    stet build -o tmp/labelwrap
    tmp/labelwrap example/jar.png example/jar.txt example/labels tmp/pictures

The second command saves three pictures in tmp/pictures, and prints:

    de.png: warning: "Feuchtigkeitscreme" is squeezed to 37%, and the limit is 50%
    el.png: all of the marked wording is readable
    en.png: all of the marked wording is readable

## Wrap your own labels

    labelwrap PHOTO BOTTLE LABELS OUT [--limit PERCENT] [--bleed PIXELS]

**1. Photograph the blank bottle.** Stand it upright, and light it as [Lighting the bottle](#lighting-the-bottle) says. PHOTO has to be a PNG with up to 8 bits per channel.

**2. Measure it.** BOTTLE is a text file of measurements, in pixels from the photo's top left corner. The axis and the radii may have decimals.

    # The bottle's center line.
    axis 260
    # A height, and the radius there. Together they have to span the label.
    radius 190 180
    radius 560 140
    # The label's top and bottom edges.
    label 230 520

Give a radius only where the side bends, or use decimals. Radii that are traced in whole pixels at every row widen the artwork and give false warnings, since each step counts as a slope.

**3. Put the artwork in the folder LABELS.** Each NAME.png there is one label. It's scaled to the label's height, so its width decides how far around it goes, and the bottle shows through where it's transparent. The place where its two ends meet or overlap is the *seam*.

**4. Mark the wording.** Beside each NAME.png, write a NAME.txt with a box around each piece of wording, in the artwork's pixels:

    # LEFT TOP WIDTH HEIGHT NAME
    333 204 376 60 Day Cream

Mark only what should be in the picture. All of the boxes are centered together, so marking the back's wording turns the front away.

**5. Run it, and read the report.** Each picture is saved as NAME.png in the folder OUT. Wording gets a warning if any of it is out of sight, or is narrower or lower than 50% of its flat size. `--limit` changes that share, and `--limit 0` allows any squeezing.

| Exit code | What it means |
|-|-|
| 0 | Every picture was made, and no wording got a warning. A label with no boxes isn't checked, and the report says so. |
| 1 | Every picture was made, but some wording got a warning. |
| 2 | Some picture couldn't be made, or some boxes had no artwork. A bad label doesn't stop the others. |

**6. Look at the pictures,** at the size that shoppers will see. Wording that's tiny isn't reported, and nor is a label that comes out dark.

## Lighting the bottle

A highlight shines on top of the ink, and anything else that's light or dark shades the label. A photo can't always tell a reflection from a lit side, so the two are told apart in each row by width and light:

- A streak that's narrower than a quarter of the bottle is a highlight if it's more than a tenth brighter than what's around it. On a strongly colored bottle, it may take up to a quarter.
- A band that's narrower than half of the bottle is a highlight if it has at least three times the light of the bottle on each side of it.
- A broad band is shading if it has less than twice that light, or runs to the bottle's edge, or is wider than half. Between two and three times, it's some of each.

The ratios are of amounts of light, and not the numbers in the file: 168,168,168 has just over three times the light of 100,100,100.

A reflection that's past these limits is taken for the bottle's lit side, and the rest of the label comes out dark. So move the softbox back or mask it down until its reflection, soft edges included, covers less than half of the bottle's width at every height of the label. Bring it round toward the camera until some bare bottle shows on both sides of the reflection. On a pale bottle, where nothing can be three times as bright, keep the reflection under a quarter of the width.

Photograph clear glass with a blank white label on it, so that the liquid and the tube don't show.

Three more things can mislead it:

- A pale strip over more than a tenth of the label darkens the rest. Move the label's top or bottom to leave it out, or retouch the photo.
- A thin dark line counts as the bottle beside a band. So the part of a pale bottle between a dark tube and a dark edge, or between two tubes, may be taken for a highlight.
- A matte bottle's bright edge may shine, if it's lit from the side.

## Artwork with a bleed

Artwork that's sent to a printer has a margin all round that's cut off after printing, called the *bleed*. `--bleed PIXELS`, a whole number from 0 to 32767, cuts that many of the artwork's pixels off each side of every label, just as if you had cropped it by hand.

To work it out, multiply the bleed in millimeters by the artwork's dots to the inch, and divide by 25.4. So 3 mm at 300 dots to the inch is about 35 pixels. If the file has more margin for crop marks, count that too.

Boxes are still measured from the top left corner of the whole file. A label is refused if nothing would be left of its artwork, or if one of its boxes reaches into the bleed.

## A camera that looks down or up

If the camera isn't level, add a line `tilt DEGREES` to BOTTLE, and the label will dip in the middle as the lid's rim does. The tilt is from -45 to 45, and may have decimals. Positive looks down, negative looks up, and 0 is level. The camera is always taken to be far away.

To read the tilt off a photo, measure the lid's oval: the tilt's sine is the oval's height over its width. In example/tilted.png the oval is 109 pixels high and 352 wide, which gives 18 degrees. This prints the same report as the first example, with 38% in place of 37%:

    tmp/labelwrap example/tilted.png example/tilted.txt example/labels tmp/tilted

A *ring* is a level circle round the bottle. The heights in `radius` and `label` lines are those of rings, so read them at the bottle's left and right edges, and not in its middle.

A tapered jar's outline is wider than its rings, so radii that are read off it put some label on the background. If the outline moves in or out by S for each pixel of height, divide them by √(1 + S² sin²(tilt)).

- On the ring at height Y with radius R, the point at angle A from the middle is at x = axis + R sin A and y = Y + R sin(tilt) cos A. If the front half of any of the label's rings goes above or below the photo, the run is refused.
- A pixel of height is 1 / cos(tilt) on the bottle. As for a level camera, the artwork spans the label's true length down the side, and has its true proportions at the widest ring.
- Only what's less than a quarter turn from the middle is painted. Even that is hidden where it faces away from the camera, or is behind another part of the bottle. Wording is reported as out of sight if any of it is hidden.
- Only the bottle between the label's top and bottom rings can hide it, so the label is painted over a lid that overhangs it.
- Where the radius grows by S for each pixel of height, wording keeps (1 + S sin(tilt) cos A) / √(S² + 1 / cos²(tilt)) of its height. The smallest share anywhere in its box counts. So at 45 degrees, all wording on a straight side is down to 70%.
- The rules of lighting hold for each ring in place of each row. So the lid and the table don't change the label's light, and highlights stay where they were photographed. A broad reflection that runs out of sight round a beveled foot is only shading there, and counts as a pale strip.

## Cut-out photos

A *cut-out* is a photo whose background has been made transparent, and that empty background is its *backdrop*. In each row, the backdrop is the fully transparent pixels that run in from either of the bottle's measured edges. It's never painted, so a radius that's a little too large leaves no rim. Wording that gets no other warning is reported, whatever the limit, if any of its box falls there.

A half-transparent pixel is taken for glass, so measure just inside a soft edge. But on clear glass, include the walls. If you measure inside them, the glass is taken for backdrop and gets no label. A gap in a wall takes those rows out of the label in the same way.

With a tilt, each row's edges are those of the whole bottle's outline. That's worked out from all of the radii, even beyond the label, and the side is taken to go straight on past the first and the last. Where the label dips past the height of its last ring, clear glass also goes on along the axis until it meets something, with or without walls. So a gap in the middle of a clear bottle's foot may leave a rim under it. So may anything else that's inside the outline, since it counts as a wall.

Everywhere else the label lies on top of the photo, so it's as opaque as its artwork, even on clear glass. If ink covers a share C of a pixel and the photo's opacity there is A, the opacity becomes C + (1 − C) × A. The color mixes the light of the lit ink and of the photo, as C to (1 − C) × A.

For shade and shine, every pixel counts as it looks on a white page, backdrop included. Each channel is then (value × opacity + 255 × (255 − opacity)) / 255, rounded, in the file's own numbers.

## Trouble with files

- Colors are taken as sRGB, and EXIF orientation is ignored. Convert the photo and the artwork to sRGB, and save them with their pixels upright.
- Artwork that isn't a PNG is passed over, so export it as one.
- A .txt in LABELS that belongs to no PNG is reported on standard error, before anything else, unless it's BOTTLE or its name begins with a dot. Every picture is still made.
- If any picture would replace a NAME.png in OUT that has a NAME.txt beside it, other than BOTTLE, the whole run is refused and no file is changed. That protects your artwork if you swap LABELS and OUT, but not in a batch with no files of boxes.

## Time and memory

On four cores, forty labels of 6,000 by 2,000 pixels on a grainy 24-megapixel photo take just over a second and 140 MB of memory. The disk needs about three quarters of that time to save the 1.1 GB of pictures. slow/make_load.py makes that batch. Artwork that's a photograph takes several times as long as lettering on a plain ground.

With a tilt, that batch takes two to three times as long, and 470 to 570 MB. On a smooth photo with small files it's three to five times, and with a radius for every row it can be fifteen. On a 100-megapixel photo a tilt takes up to about six gigabytes, so crop the photo or scale it down before you measure.

The label's rows are compressed for speed, in a way that suits grain. A PNG optimizer can shrink the pictures of a perfectly smooth bottle, such as a rendered one.

## What's proved

Each rule here is proved of one step of the work, whenever that step finishes. None is proved of a whole run. Where a rule speaks of what was "found" or "measured", it takes that as given.

### For either camera

**The bleed and the turn**
- What's left of some artwork is narrower and lower by twice the bleed. Nothing is left exactly when the bleed is at least half of its width or height.
- Of each row of the file, no pixel in the bleed is kept, and the label starts just where the bleed ends.
- A box is refused for reaching into the bleed exactly when some of it does. Any other box still marks the same pixels.
- The turn centers the shortest stretch of the label that starts at a box and holds all of the marked wording.
- The painter is given exactly those columns of the label that are at least partly on the front of the bottle and aren't tucked under the seam. Each is as far from the middle as the turn says. They have the artwork's own pixels, except that a row that was found to repeat the one above is copied from it.

**Painting**
- The shortcuts that make painting fast change no pixel.
- A pixel with no ink is as photographed.
- Outside the backdrop, a pixel's opacity is the nearest level to what "Cut-out photos" gives, so opaque ink that fills a pixel is opaque.
- A pixel's look on a white page is as that section says. The color that's hidden in a fully transparent pixel changes neither that look nor what can be seen once the pixel is painted.
- No ink makes a pixel darker than the shine that was measured there, though glass that shows through the ink may darken it as far as the glass's own color.
- Under black ink, a painted pixel has no more red, green or blue than the photo has there on a white page. It has more of one than of another only if the photo does, or the glass that shows through.

**Warnings and files**
- A label's warnings are for the turn that it's painted with. Each gets a line, and calls for exit code 1.
- No picture is saved until its path has passed the check against the inputs.
- No file is changed, and the photo isn't read, until OUT has passed the check for artwork.

### For a level camera
- The rows above and below the label are passed on unchanged and in order. In each of the label's rows, only the columns that the bottle reaches into, halfway down that row, can be painted.
- A pixel is as photographed if it's beside the bottle, wholly beside a short label or between its two ends, or in a cut-out's backdrop.
- A highlight is never missed if there's a whole pixel of bottle on each side of it, and it's narrower than a quarter of the bottle, or narrower than half with three times the light of each side. At most the light of its sides, and a tenth to a quarter more, is taken for shading. The rest shines, in at least one of red, green and blue.
- Wording is called out of sight exactly when some of it is a quarter turn or more from the middle.
- Other wording is called squeezed exactly when the curve, the taper or the slope takes it under the limit, in any row of the photo that it touches. The percentage is the smallest that it has, rounded down. Both are exact to a millionth of a percent.
- Wording with neither warning is reported exactly when some of its box is in a pixel that was found to be backdrop. In each row, those are just the pixels that the painter leaves as backdrop.

### With a tilt
- A pixel that was found to be outside the label is as photographed.
- In each row, the backdrop is exactly the fully transparent pixels that run in from the outline that was found, and nothing but backdrop is taken out of the label.
- Wording is called out of sight exactly when some of it is a quarter turn or more from the middle, or was found to be hidden.
- Other wording is called squeezed exactly when the smallest size that was found for it is under the limit.
- Wording with neither warning is reported exactly when it was found to fall on the backdrop.

## What's checked as it runs

The proofs rely on three checks: that the angles across a row never fall, that the stretches of one ink in a row are in order, and that a row is painted in the columns that it was read for. The program also checks that a picture has as many bytes of rows as its header says, and any index or arithmetic that isn't proved safe. If a check fails, it stops with a panic.

## What's only tested

Everything else is only tested, including these jobs:

- **Handling files.** This covers reading the measurements, the boxes and a PNG's rows, counting those rows and spotting repeats, and compressing and saving a picture. It also covers the two checks that protect your files, following links, the report's words and a whole batch's exit code.
- **Measuring the bottle.** This gives each row's radius and length, the angle at each pixel, how much the curve narrows wording, and how many of the artwork's columns go around.
- **Coloring a pixel.** This covers averaging the artwork, leaving out the part of a column that's on the back, turning a file's numbers into light, how dark the label is shaded, and the hue of its shine. It's also only tested that nothing but a highlight shines, and that a hidden color changes no other pixel.
- **Following a tilt.** This finds the label's edge, the bottle's outline, clear glass past the last ring, what's hidden, the wording's size and whether it's on the backdrop. With a tilt, it's also only tested that highlights aren't missed and don't darken the label, and that pixels outside the label don't change its light.
- **Handing each step's answer to the next.**

The tests draw random photos, bottles, artwork and folders, and compare the program with separate models:

- With a level camera, every pixel is exactly that of the plain version in src/plain, which takes none of the shortcuts. On shaded jars with narrow white highlights, it's also within one level of a model in floats (src/scenes.tests). Other models in floats check the reported percentages, and how ink lies on a cut-out.
- With a tilt, a model that follows single rays (src/rays.tests) agrees on what's hidden, on each pixel's share of the label to within 5%, on which artwork it shows, and on the wording's size.
- A bleed gives exactly the file and the report of artwork that's cropped by hand.

Whole runs on a simulated disk try links, damaged files and crashes, and check that a picture is saved whole or not at all. The scripts in test/ read the largest pictures back with Python's zlib, and make a batch on 1 to 64 cores when as few as 11 files may be open.

To check it all, run `stet prove --thorough`, and then `stet test --thorough --scripts`.

## Where the code is

Start at `run` in src/main.stet, which lists a run's steps. Its parts in src/main are the only other code that uses files, and src/report.stet words the report.

src/studio.stet makes the pictures. It does the first four jobs below once for the batch, and the rest for each label. Only it and src/site.stet choose between the two cameras. The names in the table are those of .stet files.

| Job | Shared, in src | In src/level | In src/tilted |
|-|-|-|-|
| Build the tables of where each pixel is on the bottle | bottle, site, row, angles, fit | surface | profile, tiling |
| Read the photo, and compress what's around the label | prepared, band | | tiled_photo |
| Split its light into shading and shine | lighting, lighting/* | metering | metering, rings |
| Find a cut-out's backdrop | cutout | | outline, glass |
| Cut off the bleed, choose the turn and keep the front | artwork, wording, turn, front | | |
| Check the wording | readability | readability | readability |
| Average the artwork in each pixel | ink | averaging | sampler |
| Paint each row | paint, paint/* | painter | painter |
| Join the rows to the rest of the photo, and write them | canvas, png/* | | |

A module's tests are in the .tests file beside it. Those of whole runs are in src/main, and those of whole pictures are in src/studio, by subject.
