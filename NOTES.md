# Notes

## Open questions about the spec
None.

## Rules that must always hold
Each holds for a level camera and at any tilt.

1. Every pixel outside the label is exactly as it was photographed, and those above and below it don't change its light. A cut-out's backdrop is outside the label, and clear glass between two measured walls isn't backdrop.
2. Artwork that the camera can't see never shows, whether it's on the back, faces away or is behind another part of the bottle.
3. Nothing in the bleed ever shows in a picture, or tints the label's edge. What's left is wrapped just as if it had been cropped by hand.
4. The marked wording is in the middle of the bottle.
5. Wording that's squeezed past the limit, hidden, out of sight or on a cut-out's backdrop is always reported, and no other wording is. A box is on the backdrop if any of it is in a backdrop pixel, however thin the sliver and even if the artwork is transparent there.
6. Artwork that crowds into one pixel is averaged, down and across, so no thin line that the camera can see is skipped.
7. Opaque ink that fills a pixel is opaque.
8. A highlight within the limit that README.md gives shines on the label, and doesn't blacken the rest of it.
9. The photo's light never gives black ink a color that the photo doesn't have there. A highlight on it is neutral or has the photo's hue, and is never more deeply colored than the photo is at that pixel, nor brighter in any channel.
10. The color hidden in a fully transparent pixel changes nothing that can be seen. Rules 8 and 9 hold for a cut-out as it looks on a white page.
11. Each label gets one picture, whatever else is in the batch.
12. No picture replaces an input: the photo, the bottle, any artwork or any file of boxes, by whatever link that's reached. A label whose picture would is refused. The whole run is refused, and changes no file, if OUT is LABELS or a picture would replace a NAME.png that has a file of boxes beside it.
13. No file of boxes in LABELS is passed over in silence. One that belongs to no artwork is reported, and is an input.

## Other rules that a user would notice

### The label's shape
- On a tapered jar, a label's columns run straight down the jar's side, so it narrows with the jar.
- With a level camera, a label's top and bottom edges are straight. With a tilt, a pixel that an edge crosses gets its share of ink, but may be left as photographed if that's less than about a hundredth.
- The label's rows, and the bottle's whole width at those rows, have to be inside the photo. With a tilt, that goes for a ring that's hidden too.
- Artwork isn't smoothed when it's enlarged, so it looks blocky if it has far fewer rows than the label has in the photo.
- Artwork that's longer than the bottle is round has its right end tucked under its left. The columns that go around are counted from the label's left edge, after the bleed, and a label with wording marked beyond them is refused.
- If the boxes are nearer to each other across the seam, the seam is turned to the front.
- A label with no NAME.txt, or no boxes in it, is centered on the part of its artwork that isn't tucked under.

### Light
- A label has the artwork's own colors where the bottle is best lit, and is darker elsewhere. With a tilt, rings count toward that by how much of the photo they cover.
- The level of a liquid, or a pump's tube of any color, shows on the label as shading.
- A band's light is the most that it keeps up across an eighth of the bottle, so a narrower glint doesn't turn a lit band into a highlight. A band that's exactly half of the bottle is shading.
- With a tilt, a ring's light is found only as far as it's in sight. A streak's width is still compared with the whole ring's.
- With a tilt, a pixel shines only if it's a highlight compared with its own ring and the one on each side, so a liquid's level doesn't glitter. A pixel that the label only partly covers is lit as the nearest that it fills.
- Where both black ink and glass are see-through, the page may look a little brighter under a highlight than it did in the photo, since a page doesn't mix by amounts of light.
- A highlight on pale, half-transparent ink burns out after it's mixed with what shows through, on a cut-out as on an opaque photo.

### What the files may hold
- A photo or a piece of artwork can be at most 65,535 pixels wide and high, bleed included, because the integer tables need a bound.
- 16-bit artwork is rounded to 8 bits.
- A picture keeps the photo's color profile and resolution, but not its other metadata or a gray profile.
- Text files are UTF-8, and their lines may end with LF, CR LF or CR.
- A `tilt` line with no number, or with more than one word after it, is refused as a tilt that's out of range.

### Names and links
- The endings .png and .txt may be in any case. A label with two files of boxes, such as de.txt and de.TXT, is refused.
- A file of boxes belongs to the artwork with its name, so one that other files only link to is still reported. So is a link to BOTTLE, unless it's the one that's given as BOTTLE. On a disk that ignores case, De.txt belongs to de.png.
- Artwork whose name begins with a dot is ignored, and a folder with no artwork is an error.
- A link in LABELS may lead to a file in LABELS or OUT. Its label is refused if it leads anywhere else, or to nothing when the run begins, and may be if it goes out of LABELS and back in.

### When something goes wrong
- A picture from an earlier run is replaced, but it stays if its label is now refused.
- Artwork in OUT is reported before any mistake in BOTTLE.
- Artwork that the bleed leaves nothing of is refused before its boxes are read. Damage to it is reported first, even in the bleed, and so is having two files of boxes, or one that's a link to nothing.
- No picture is made if OUT is there but can't be listed, or if the disk fails while the labels' files are being looked up, since one might replace an input.
- If few files may be open, fewer labels are made at once. One at a time takes about eight.
