# Reviews

## 2027-01-07, after the bleed was added

Two bugs, both with a tilt. None was found in the bleed. Rows and columns count from 0.

### Bugs

**1. With a tilt, the label vanishes from a clear cut-out bottle whose side leans toward the camera.**

- BOTTLE is `axis 350`, `radius 200 200`, `radius 400 280`, `label 200 400` and `tilt 30`.
- The photo is 700 by 600, and shows just that cone from that tilt: at height y, its outline is 1.0206 × (120 + 0.4 y) to each side of the axis. A pixel whose middle is less than 3 inside the outline is opaque gray 120. Every other pixel is fully transparent.
- The artwork is 200 by 100 and opaque red, with the box `80 40 40 20 Brand`.
- Right answer: a red label, as at column 350 of row 420. The measurements are exact, and the glass has an unbroken wall on each side. README.md says that a label is "as opaque as its artwork, even on clear glass", that "clear glass inside a wall isn't backdrop", and that wording on the backdrop is a mistake in measuring. Its rule for backdrop, read word for word of a ring, would allow this picture, but no owner would want it.
- What it did: the picture is the blank photo, pixel for pixel. It printed `all of the marked wording is readable`, and exited with 0.
- The same happens upside down with `tilt -30`. With a wall of 2 pixels and `tilt 20`, nearly all of the label is lost, and a bottle with a waist gets see-through stripes. The label is there for a level camera, for glass with an opacity of 1 in 255, and for radii that are 2% too large.

**2. With a tilt, a highlight within the limit darkens the whole label, on a jar with a beveled foot.**

- BOTTLE is `axis 120`, `radius 60 100`, `radius 140 100`, `radius 160 62`, `label 60 160` and `tilt 30`.
- The photo is 240 by 240 and opaque gray 60, with gray 200 in columns 85 to 154. That band is 35% of the jar's width, and has over twelve times the light of each side.
- The artwork is 400 by 100 and opaque white, with the box `180 20 40 20 Brand`.
- Right answer: the label is nearly white beside the band, by rule 6 in NOTES.md. Column 180 of row 150, on the straight side, is 246 with no tilt, and also with `tilt 30` and `label 60 140`. NOTES.md finds a ring's light only as far as it's in sight, which could excuse a missed highlight on the foot, but the rings above it are in full view.
- What it did: that pixel is 86, so white paper comes out dark gray. It printed `all of the marked wording is readable`, and exited with 0.
- A streak that's a fifth of the width does it too: columns 100 to 139, with `radius 160 72` and `tilt 45`. So does a highlight that narrows with the jar. A smoothly rounded foot didn't.

### For the owner to decide

Each was seen, and is as README.md or NOTES.md says or implies. The first four exit with 0 and call the wording readable.

- **A dark label isn't reported.** On a gray 40 bottle, a reflection of 230 that's just over half as wide, or that runs to the edge, takes white artwork down to 56.
- **Wording that isn't there is called readable,** if it falls on a cut-out's backdrop. Wording that an overhanging lid would hide is painted over the lid. You chose both, but the first is what keeps bug 1 silent.
- **Two thin dark lines on a pale bottle wash out the ink between them.** On gray 220, black ink came out as 217.
- **The artwork's color profile is ignored without a word.** Artwork that was marked as linear kept its 128, which should look like 188.
- **A refused label keeps its picture from an earlier run.** After a `--bleed` that's too large, OUT still has the old picture. The exit code is 2.
- **A box that reaches one pixel into the bleed refuses its label.** That's the open question in NOTES.md.
- **With a tilt, a tapered jar's outline is wider than its rings,** and README.md doesn't say to allow for it. On a tub that narrows from 280 to 200 in 200 rows, at `tilt 30`, radii read off the outline put 6 pixels of label on the background at each side.
- **An outline that's traced in whole pixels gives false warnings with a tilt,** since each step counts as a slope. On a jar that narrows from 100 to 90 in 100 rows, at `tilt 20`, wording is 90% with two radii, and 45% with a rounded radius at every row.

### What was tried

- About 28,000 random small batches, in every PNG color type, depth and filter, interlaced or not, with ledges, tiny tilts and bleeds. None panicked or changed a pixel beyond the label's rings. Every file and report was that of the artwork cropped by hand, and Python's zlib read every picture.
- About 3,000 random jars against a separate ray model, for hidden wording, its size, highlights, and light from outside the label. With a tilt, every report agreed. With a level camera, four sizes were 4 to 6 points off on jars with steep ledges, and two boxes within a column of the horizon were called out of sight. The highlights led to bug 2.
- Rendered cylinders, tubs, balls, waists and ledges, opaque, cut out and of clear glass, looked at by eye. That led to bug 1.
- The ticket's reports in cases 6 and 8, odd values of `--bleed`, and 65,535-square artwork with the greatest bleed. On a 24-megapixel photo with 3,000 radii, a label took at most 6 seconds and 1.3 GB.
- A file cut short, a folder named as artwork, odd and very long names, text that isn't UTF-8, piped inputs, OUT inside LABELS, links in OUT, a save that fails partway, and four runs at once. No input was harmed, and no partial picture was left.

## 2027-01-07, a second look at the same code

One small bug, with a tilt. The two above are still open, and are worse.

### Bug

**3. With a tilt, radii that are a little too large leave a rim under a cut-out, if the label runs to its foot.**

- BOTTLE is `axis 120`, `radius 60 102`, `radius 160 102`, `label 60 160` and `tilt 20`.
- The photo is 240 by 240, and shows a cylinder of radius 100 from that tilt. A pixel whose middle is at (x, y) is opaque gray 120 if |x − 120| < 100 and |y − 110| < 50 + sin 20° × √(100² − (x − 120)²). Every other pixel is fully transparent.
- The artwork is 400 by 100 and opaque red, with the box `180 20 40 20 Brand`.
- Right answer: every fully transparent pixel stays so. The bottom ring is wholly outside the jar, and README.md says that "a radius that's a little too large leaves no rim", for rings as for rows. That's rule 9 in NOTES.md.
- What it did: it painted 196 pixels of the backdrop, in a line along the foot, and 30 of them are fully opaque. Column 120 of row 194 is 255,0,0 with an opacity of 226, and column 141 of row 193 is opaque 255,230,230. It exited with 0.
- Radii of 101 do it too, also at `tilt 30` and `tilt 45`. There's no rim with radii of 103, with `label 60 155`, or for a level camera. On 3,000 random cut-outs, it never reached more than 2 pixels from the jar.

### For the owner to decide

Each was seen, and is as README.md or NOTES.md says or implies. Where no sizes are given, the bottle is that of the ticket's cases. All but the last two exit with 0.

- **Swapping LABELS and OUT destroys the artwork.** After one good run, `labelwrap photo.png bottle.txt out labels` replaced the artwork in labels with pictures of jars. A picture replaces any file with its name that isn't an input of that run.
- **On a fully clear cut-out, a label can vanish for a level camera too.** With a wall of 3 pixels, radii of 97 for 100 gave no label, and the wording was called readable. README.md's "measure just inside a soft edge" leads toward that. A gap of ten rows in one wall takes those rows out of the whole label.
- **A pale strip along the top can darken all the rest of a label.** On a gray 40 bottle whose top 9 rows of 100 are gray 230, white paper on the dark part is 255. With 11 such rows it's 56.
- **An outline that's traced in whole pixels widens the artwork, even for a level camera.** On a jar that narrows from 200 to 110 in 300 rows, a label is 198 pixels wide with two radii, and 212 with a rounded radius at every row.
- **The photo's color profile is applied to the label.** On a photo that's marked as linear, sRGB gray 128 stays 128, which then looks like 188. A gray photo loses its profile, and an EXIF orientation is ignored in artwork and dropped from the picture. So a viewer that heeds them shows the picture differently from the photo.
- **Artwork that isn't a PNG is passed over in silence,** if it has no boxes, as is a folder inside LABELS. With it.jpg in the batch, Italian just has no picture.
- **Wording that's too small to read is called readable.** A box that comes out 1 pixel high passes, since only its squeezing is judged.
- **Marking the wording on a label's back turns its front away.** With Brand and Ingredients half a turn apart, the picture shows the side between them, and both are reported as out of sight.
- **A tilt takes a lot of memory on a very large photo.** At 100 megapixels and `tilt 45`, one label took 2.3 to 5.6 GB, against 0.5 for a level camera. A tub that was traced in whole pixels at each of 7,000 rows took 32 seconds, against 1.4 with two radii. That's past README.md's "up to fifteen times", which held at 24 megapixels.

### What was tried

- 600 random batches with photos of up to 3,800 by 1,900, level and tilted, each saved twice with random filters, compression, chunk sizes and interlacing. Go's decoder read every picture. Both gave the same pixels, clear artwork changed none, and nothing changed beyond the label's rings.
- 1,200 random jars, turned upside down with the opposite tilt, and with each side cut into 16 radii. The reports were the same, and the pictures nearly so. A tilt of 0.0001 gave a level camera's sizes to within a point, but moved the artwork by up to 7% on short, zigzag sides, which a level camera measures by whole rows.
- 3,000 rendered jars with color, grain, side light and hard or soft highlights, on white, black, gray and no background. With exact measurements, none was darkened or lost its highlight. Of those that were mismeasured by up to 2 pixels or 2 degrees, one was darkened, by a band that then ran to the edge.
- Four kinds of signal during a large batch, 1 to 256 cores, few file handles, closed or full output, and 20,000 labels. No picture was partial or different. An interrupted run left up to 740 MB of hidden files in OUT, which the next run removed.
- Options in any order, odd and linked folders, names that aren't UTF-8, a byte order mark, UTF-16, right-to-left wording, extra PNG chunks, and pictures fed back in as the photo and the artwork.
