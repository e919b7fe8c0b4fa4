import random
import ./bottle
import ./level/metering
import ./light { Light }
import ./lighting { Glint }
import ./picture { Pixel }
import ./png/chunks { Chunk }
import ./png/pictures { Picture }
import ./samples

// The matte light in each of a band's rows.
type Mattes = List<List<Light>>

fn read_file(file: [u8]) -> (Prepared, List<Mattes>) {
  photo = pictures.open(file)
  measured = bottle.parse("axis 2\nradius 0 2\nradius 3 1\nlabel 1 3")
  site = Site(measured, photo.layout.width, photo.layout.height)
  read_measuring(photo, site, best_batch_pixels, band => split(edit band, site))
}

fn split(edit band: Band, site: Site) -> Mattes {
  :level(surface) = site else panic("the camera is level")
  metering.split_band(edit band, surface)
}

// At this width, a batch has only two rows.
const wide = 50_000

test "alpha is kept only if some pixel needs it, however late that comes" {
  var pixels = List<Pixel>.filled(wide * 9, [1, 2, 3, 255])
  clear = each(-1, 0, 2 * wide, pixels.size - 1)
  if clear >= 0 { pixels[clear][3] = 254 }
  (prepared, mattes) = read_file(pictures.encode(Picture { width: wide, height: 9, pixels }))
  expect prepared.format.samples == if clear >= 0 { 4 } else { 3 }
  expect prepared.last_row_above == samples.bytes_of(pixels[..wide], prepared.format.samples)
  expect (prepared.above.size, prepared.bands.size, prepared.below.size, mattes[0].size)
    == (1, 1, 3, 2)
}

// A row of 4 pixels takes one byte, and `indexes` has one for each row.
fn indexed_file(indexes: [u8], filter: u8 = 0, is_interlaced: Bool = false) -> List<u8> {
  palette = [
    Chunk { kind: "PLTE", body: [1, 2, 3, 4, 5, 6, 7, 8, 9] },
    Chunk { kind: "tRNS", body: [255, 255, 0] },
  ]
  lines = indexes.flat_map(row => [filter, row])
  pictures.raw_file(4, 4, [2, 3, 0, 0, u8(Int(is_interlaced))], lines, palette)
}

test "damage is found in every stage, and after a pixel that needs alpha" {
  expect read_file(indexed_file([0, 1, 2, 0])) succeeds
  expect read_file(indexed_file([0, 1, 2])) fails :bad_pixels
  expect read_file(indexed_file([0, 1, 2, 0, 0])) fails :bad_pixels
  expect read_file(indexed_file([0, 1, 2, 0], filter: 5)) fails :bad_pixels
  expect read_file(indexed_file([2, 1, 2, 3])) fails :bad_pixels
  expect read_file(indexed_file([0, 1, 2, 0], is_interlaced: true)) fails :bad_pixels
}

// A Prepared has values that only proofs can read, and so has no `==`. This is its strips and gaps.
fn around_spans(prepared: Prepared) -> List<u8> {
  var file = List<u8>(), writer = prepared.format.begin(bytes => file.extend(bytes))
  for strip in prepared.above { writer.add_strip(strip, bytes => file.extend(bytes)) }
  for band in prepared.bands {
    for bare in band.rows {
      writer.add_gap(bare.gap, bytes => file.extend(bytes))
      zeros = List.filled(bare.span.width() * band.samples, u8(0))
      writer.add_span(zeros, zeros)
    }

    writer.add_gap(band.last_gap, bytes => file.extend(bytes))
  }

  for strip in prepared.below { writer.add_strip(strip, bytes => file.extend(bytes)) }
  writer.finish(bytes => file.extend(bytes))
  file
}

// And this is the rest of it.
fn kept_rows(prepared: Prepared) -> List<(Size, [Span; 3], List<Glint>, List<u8>)> {
  prepared.bands.flat_map(band => band.rows.map(bare => {
    (band.first, [bare.bottle, bare.span, bare.kept], bare.glints, copy band.bytes[bare.start..])
  }))
}

test "an interlaced photo gives what the same pixels do in order" (seed: Int) {
  var rng = random.new(seed)
  indexes: u8 = each(0x55, 0xaa)
  passes = List.filled_by(7, _ => u8(rng.below(256)) & indexes)
  interlaced = indexed_file(passes, is_interlaced: true)
  in_order = pictures.encode(pictures.decode(interlaced))
  ((one, one_mattes), (other, other_mattes)) = (read_file(interlaced), read_file(in_order))
  expect one.format == other.format and one.last_row_above == other.last_row_above
  expect around_spans(one) == around_spans(other) and one_mattes == other_mattes
  expect kept_rows(one) == kept_rows(other)
}

// A test's `parallel.work_through` finishes each job before it takes the next, so this stands in
// for several cores.
test "the stages give the same, in whatever order their jobs finish" (seed: Int) {
  var rng = random.new(seed)
  picture = samples.any_photo(4 + rng.below(30), 1 + rng.below(30), edit rng)
  site = Site(samples.any_bottle(picture, edit rng), picture.width, picture.height)
  photo = pictures.open(pictures.any_file(picture, edit rng))
  if photo.layout.is_interlaced { return }

  format = Format { width: picture.width, height: picture.height, samples: 4, color_chunks: [] }
  ranges = batches(format, site, picture.width * (1 + rng.below(3)))
  (expected, expected_mattes) =
    gathered(format, read_whole(photo, format, site, ranges, band => split(edit band, site)))
  (layout, inflater) = photo.into_inflater()
  var stages = Stages<Mattes>(layout, inflater, ranges.size), under_way = List<Job>()
  cores = 1 + rng.below(most_jobs)
  loop {
    while under_way.size < cores and stages.next_job() is some(job) { under_way.push(job) }
    if under_way.is_empty() { break }
    stages.finish(
      run(
        under_way.remove(rng.below(under_way.size)),
        layout,
        format,
        site,
        ranges,
        band => split(edit band, site),
      )
    )
  }

  (prepared, mattes) = gathered(format, stages.into_digests())
  expect prepared.last_row_above == expected.last_row_above and mattes == expected_mattes
  expect around_spans(prepared) == around_spans(expected)
    and kept_rows(prepared) == kept_rows(expected)
}
