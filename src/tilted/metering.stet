// Reads a tilted camera's photo and measures its light. Each ring crosses many bands, so nothing
// can be measured until they've all been read.
import parallel
import ../band { Band }
import ../light { Light }
import ../png/chunks { Problem }
import ../png/reader { Png }
import ../prepared { Prepared }
import ../site { Site }
import ./rings { Rings, RowLight }
import ./tiled_photo { TiledPhoto }
import ./tiling { Tiling }

// Returns the photo with its glints, and the shades in each of the site's rows.
pub fn read(
  take file: Png,
  site: Site,
  tiling: Tiling,
  batch_pixels: Int,
) -> (Prepared, List<List<Light>>) fails Problem {
  var photo = prepared.read(take file, site, batch_pixels)
  rings = Rings(tiling, TiledPhoto(photo))
  one_each = List.filled_by(photo.bands.size + 1, i => i)
  by_band = parallel.map_parts(
    edit photo.bands,
    one_each,
    (_, edit one) => light_band(edit one[0], rings, tiling),
  )
  var shades = List<List<Light>>()
  for rows in take by_band { shades.append(rows) }
  (photo, shades)
}

// Gives the band its glints, and returns the shades in each of its rows.
fn light_band(edit band: Band, rings: Rings, tiling: Tiling) -> List<List<Light>> {
  List.filled_by(band.rows.size, y => {
    RowLight { shades, glints } =
      rings.light_row(tiling, band.first + y, band.on_bottle(y), band.samples)
    band.set_glints(y, glints)
    shades
  })
}
