// Reads a level camera's photo and measures its light. Each ring is one row, so a band can be
// measured while the rest of the photo is still being decompressed.
import ../band { Band }
import ../light { Light }
import ../lighting
import ../lighting/shading
import ../png/chunks { Problem }
import ../png/reader { Png }
import ../prepared { Prepared }
import ../site { Site }
import ./surface { Surface }

// Returns the photo with its glints, and the shades in each of the site's rows.
pub fn read(
  take file: Png,
  site: Site,
  surface: Surface,
  batch_pixels: Int,
) -> (Prepared, List<List<Light>>) fails Problem {
  (photo, by_band) =
    prepared.read_measuring(take file, site, batch_pixels, band => split_band(edit band, surface))
  var mattes = List<List<Light>>()
  for rows in take by_band { mattes.append(rows) }
  (photo, shading.shades(surface.rows, mattes))
}

// Gives the band its glints, and returns the matte light in each of its rows.
pub fn split_band(edit band: Band, surface: Surface) -> List<List<Light>> {
  claim band.differs_only_in_glints(old band)

  // No highlight that's measured is dropped.
  claim every y in 0..band.rows.size { has_all_glints(band, y, surface) }

  var mattes = List<List<Light>>()
  for y in 0..band.rows.size {
    invariant every done in 0..y { has_all_glints(band, done, surface) }

    split = lighting.split_row(band.on_bottle(y), band.samples, surface.rows[band.first + y])
    band.set_glints(y, split.glints)
    mattes.push(split.mattes)
  }

  mattes
}

spec fn has_all_glints(band: Band, y: Int, surface: Surface) -> Bool {
  bare = band.rows[y]
  bytes = bare.photo[bare.bottle.from * band.samples..bare.bottle.to * band.samples]
  bare.glints == lighting.split_row(bytes, band.samples, surface.rows[band.first + y]).glints
}
