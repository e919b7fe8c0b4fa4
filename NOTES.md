# Notes

## Open questions about the spec
- **Where is the readability limit?** The spec gives no number. Here it's 50% of the wording's flat size, and `--limit` changes it.
- **How does a rectangle go around a tapered jar?** Here it's treated as a label that's cut to fit the jar: its columns run straight down the jar's side, so it has its true proportions at the widest row and narrows with the jar.
- **Which photos?** The spec maps "each visible row", so the bottle is taken to be upright, and seen level and from far away. A photo from above, in which a label's edges would curve, isn't modeled.
- **Which formats?** Only PNG, since a picture that's saved as a JPEG can't keep its pixels exactly.

## Rules that must always hold
1. Every pixel outside the label is exactly as it was photographed.
2. Artwork from the back of the bottle never shows on the front.
3. The marked wording is in the middle of the bottle.
4. Wording that's squeezed past the limit, or out of sight, is always reported, and no other wording is.
5. Artwork that crowds into one pixel is averaged, so no thin line is skipped.
6. The photo's highlights still shine on the label.
7. Each label gets one picture, whatever else is in the batch, and no picture replaces an input.
