// Looks up any pixel of the photo that a tilted label may cover.
import ../picture { Pixel, Samples, pixel_at }
import ../prepared { Prepared }
import ./tiling { Tiling }

// The photo's pixels in each of a tiling's rows.
pub data TiledPhoto { rows: List<[u8]>, samples: Samples }

pub fn TiledPhoto.new(photo: Prepared) -> TiledPhoto {
  rows = photo.bands.flat_map(band => List.filled_by(band.rows.size, y => band.on_bottle(y)))
  TiledPhoto { rows, samples: photo.format.samples }
}

pub inline fn TiledPhoto.at(self, tiling: Tiling, x: Int, y: Int) -> Pixel {
  pixel_at(@rows[y - tiling.top], @samples, x - tiling.rows[y - tiling.top].left)
}
