# Reviews

## 2027-01-07, after the bleed was added

Two bugs, both with a tilt. None was found in the bleed. Rows and columns count from 0.

### Bugs

**1. With a tilt, the label vanishes from a clear cut-out bottle whose side leans toward the camera.**

- BOTTLE is `axis 350`, `radius 200 200`, `radius 400 280`, `label 200 400` and `tilt 30`.
- The photo is 700 by 600, and shows just that cone from that tilt: at height y, its outline is 1.0206 × (120 + 0.4 y) to each side of the axis. A pixel whose middle is less than 3 inside the outline is opaque gray 120. Every other pixel is fully transparent.
- The artwork is 200 by 100 and opaque red, with the box `80 40 40 20 Brand`.
- Right answer: a red label, as at column 350 of row 420. The measurements are exact, and the glass has an unbroken wall on each side. README.md says that a label is "as opaque as its artwork, even on clear glass", that "clear glass inside a wall isn't backdrop", and that wording on the backdrop is a mistake in measuring. Its rule for backdrop, read word for word of a ring, would allow this picture, but no owner would want it.
- What it did: the picture is the blank photo, pixel for pixel. It printed `all of the marked wording is readable`, and exited with 0.
- The same happens upside down with `tilt -30`. With a wall of 2 pixels and `tilt 20`, nearly all of the label is lost, and a bottle with a waist gets see-through stripes. The label is there for a level camera, for glass with an opacity of 1 in 255, and for radii that are 2% too large.

**2. With a tilt, a highlight within the limit darkens the whole label, on a jar with a beveled foot.**

- BOTTLE is `axis 120`, `radius 60 100`, `radius 140 100`, `radius 160 62`, `label 60 160` and `tilt 30`.
- The photo is 240 by 240 and opaque gray 60, with gray 200 in columns 85 to 154. That band is 35% of the jar's width, and has over twelve times the light of each side.
- The artwork is 400 by 100 and opaque white, with the box `180 20 40 20 Brand`.
- Right answer: the label is nearly white beside the band, by rule 6 in NOTES.md. Column 180 of row 150, on the straight side, is 246 with no tilt, and also with `tilt 30` and `label 60 140`. NOTES.md finds a ring's light only as far as it's in sight, which could excuse a missed highlight on the foot, but the rings above it are in full view.
- What it did: that pixel is 86, so white paper comes out dark gray. It printed `all of the marked wording is readable`, and exited with 0.
- A streak that's a fifth of the width does it too: columns 100 to 139, with `radius 160 72` and `tilt 45`. So does a highlight that narrows with the jar. A smoothly rounded foot didn't.

### For the owner to decide

Each was seen, and is as README.md or NOTES.md says or implies. The first four exit with 0 and call the wording readable.

- **A dark label isn't reported.** On a gray 40 bottle, a reflection of 230 that's just over half as wide, or that runs to the edge, takes white artwork down to 56.
- **Wording that isn't there is called readable,** if it falls on a cut-out's backdrop. Wording that an overhanging lid would hide is painted over the lid. You chose both, but the first is what keeps bug 1 silent.
- **Two thin dark lines on a pale bottle wash out the ink between them.** On gray 220, black ink came out as 217.
- **The artwork's color profile is ignored without a word.** Artwork that was marked as linear kept its 128, which should look like 188.
- **A refused label keeps its picture from an earlier run.** After a `--bleed` that's too large, OUT still has the old picture. The exit code is 2.
- **A box that reaches one pixel into the bleed refuses its label.** That's the open question in NOTES.md.
- **With a tilt, a tapered jar's outline is wider than its rings,** and README.md doesn't say to allow for it. On a tub that narrows from 280 to 200 in 200 rows, at `tilt 30`, radii read off the outline put 6 pixels of label on the background at each side.
- **An outline that's traced in whole pixels gives false warnings with a tilt,** since each step counts as a slope. On a jar that narrows from 100 to 90 in 100 rows, at `tilt 20`, wording is 90% with two radii, and 45% with a rounded radius at every row.

### What was tried

- About 28,000 random small batches, in every PNG color type, depth and filter, interlaced or not, with ledges, tiny tilts and bleeds. None panicked or changed a pixel beyond the label's rings. Every file and report was that of the artwork cropped by hand, and Python's zlib read every picture.
- About 3,000 random jars against a separate ray model, for hidden wording, its size, highlights, and light from outside the label. With a tilt, every report agreed. With a level camera, four sizes were 4 to 6 points off on jars with steep ledges, and two boxes within a column of the horizon were called out of sight. The highlights led to bug 2.
- Rendered cylinders, tubs, balls, waists and ledges, opaque, cut out and of clear glass, looked at by eye. That led to bug 1.
- The ticket's reports in cases 6 and 8, odd values of `--bleed`, and 65,535-square artwork with the greatest bleed. On a 24-megapixel photo with 3,000 radii, a label took at most 6 seconds and 1.3 GB.
- A file cut short, a folder named as artwork, odd and very long names, text that isn't UTF-8, piped inputs, OUT inside LABELS, links in OUT, a save that fails partway, and four runs at once. No input was harmed, and no partial picture was left.
