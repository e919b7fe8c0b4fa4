// The photo, in the form that each picture of a batch needs. Most of it is only kept compressed.
import parallel
import ./band { Band }
import ./picture
import ./png/chunks { Problem }
import ./png/layout { Layout }
import ./png/reader { Inflater, Png }
import ./png/writer { Format, Strip }
import ./site { Site }
import ./span { Span }

// Each list goes from the top down.
pub data Prepared {
  format: Format,
  above: List<Strip> = [],
  last_row_above: List<u8> = [],  // It's zeros if the label starts at the top.
  bands: List<Band> = [],
  below: List<Strip> = [],
}

// Returns the body in each of the site's rows.
pub fn Prepared.bodies(self) -> List<Span> {
  @bands.flat_map(band => band.rows.map(bare => bare.body))
}

// Longer batches compress no better to speak of, and this many pixels fit in a core's cache.
pub const best_batch_pixels = 1 << 17

// What's made of a batch of rows, which all have the label or all don't.
type Digest<M> = unlabeled(Strip) | labeled(Band, measured: M, row_above: List<u8>)

// What stops the photo from being read in some format.
type Obstacle = damaged | needs_alpha

pub fn read(take photo: Png, site: Site, batch_pixels: Int) -> Prepared fails Problem {
  read_measuring(take photo, site, batch_pixels, _ => {}).0
}

// Calls `measure` on each band as soon as it's read, on whichever core read it. Also returns what
// that gave, from the top down.
pub fn read_measuring<M: Owned>(
  take photo: Png,
  site: Site,
  batch_pixels: Int,
  measure: pure fn(edit Band) -> M,
) -> (Prepared, List<M>) fails Problem {
  (width, height) = (photo.layout.width, photo.layout.height)
  opaque = Format { width, height, samples: 3, color_chunks: photo.color_chunks }
  ranges = batches(opaque, site, batch_pixels)
  if not photo.layout.may_have_alpha() {
    return read_as(take photo, opaque, site, ranges, measure) catch _ { fail :bad_pixels }
  }

  // Pictures have alpha only if some pixel needs it, and one that does is usually in the first row.
  read_as(photo, opaque, site, ranges, measure) catch obstacle {
    if obstacle is :damaged { fail :bad_pixels }
    read_as(take photo, Format { ..opaque, samples: 4 }, site, ranges, measure) catch _ {
      fail :bad_pixels
    }
  }
}

fn read_as<M: Owned>(
  take photo: Png,
  format: Format,
  site: Site,
  ranges: [(Int, Int)],
  measure: pure fn(edit Band) -> M,
) -> (Prepared, List<M>) fails Obstacle {
  digests = if photo.layout.is_interlaced {
    read_whole(photo, format, site, ranges, measure)
  } else {
    (layout, inflater) = photo.into_inflater()
    read_in_stages(layout, take inflater, format, site, ranges, measure)
  }

  gathered(format, digests)
}

fn gathered<M>(format: Format, take digests: List<Digest<M>>) -> (Prepared, List<M>) {
  var prepared = Prepared { format }, measures = List<M>()
  for digest in take digests {
    match take digest {
      :unlabeled(strip) => {
        if prepared.bands.is_empty() {
          prepared.above.push(strip)
        } else {
          prepared.below.push(strip)
        }
      }
      :labeled(band, measured, row_above) => {
        prepared.bands.push(band)
        prepared.last_row_above.append(row_above)
        measures.push(measured)
      }
    }
  }

  (prepared, measures)
}

// No row of an interlaced photo is complete until most of the file has been read.
fn read_whole<M: Owned>(
  photo: Png,
  format: Format,
  site: Site,
  ranges: [(Int, Int)],
  measure: pure fn(edit Band) -> M,
) -> List<Digest<M>> fails Obstacle {
  size = format.row_size()
  var rows = List.filled(size, u8(0)), fits = true
  photo.each_row((pixels, _) => {
    rows.grow_by(size, 0)
    fits &= picture.pack(pixels, format.samples, edit rows.last_items(size))
  }) catch _ {
    fail :damaged
  }

  if not fits { fail :needs_alpha }
  parallel.map(ranges, ((from, to)) => {
    digest(
      format,
      site,
      from,
      rows.chunk(from, size),
      rows[(from + 1) * size..(to + 1) * size],
      measure,
    )
  })
}

// The file's lines for one batch, after one for the row above them.
data Batch { number: Size, lines: List<u8> }

// Decompressing and unfiltering each have to go in order, but can run beside each other. Any number
// of batches can be digested at once. A stage's state is none while a job has it.
type Stages<M> {
  inflater: Inflater?,
  inflated: Size = 0,
  filtered: Deque<Batch> = Deque(),
  above: List<u8>?,
  unfiltered: Deque<Batch> = Deque(),
  digests: List<Digest<M>?>,
  spare_lines: List<List<u8>> = [],  // New memory is slow to write to.
  obstacle: Obstacle? = none,
}

type Job = inflate(Inflater, Batch) | unfilter(above: List<u8>, Batch) | digest(Batch)

type Done<M> =
  | inflated(Inflater, Batch)
  | unfiltered(above: List<u8>, Batch)
  | digested(Batch, Digest<M>)
  | stopped(Obstacle)

// Decompressing pauses when this many batches are waiting, to save memory.
const most_waiting = 6

const most_jobs = 16

fn read_in_stages<M: Owned>(
  layout: Layout,
  take inflater: Inflater,
  format: Format,
  site: Site,
  ranges: [(Int, Int)],
  measure: pure fn(edit Band) -> M,
) -> List<Digest<M>> fails Obstacle {
  end = parallel.work_through(
    Stages<M>(layout, take inflater, ranges.size),
    at_once: most_jobs,
    next: stages => stages.next_job(),
    run: job => run(job, layout, format, site, ranges, measure) catch e {
      Done<M>.stopped(if e is Obstacle(obstacle) { obstacle } else { :damaged })
    },
    finish: (stages, done) => stages.finish(done),
  )

  end.into_digests()
}

fn Stages.new(layout: Layout, take inflater: Inflater, batch_count: Size) -> Stages<M> {
  Stages {
    inflater,
    above: List.filled(layout.line_size(), u8(0)),
    digests: List.filled_by(batch_count, _ => none),
  }
}

fn Stages.into_digests(take self) -> List<Digest<M>> fails Obstacle {
  if @obstacle is some(obstacle) { fail obstacle }
  var digests = take @digests
  List.filled_by(digests.size, i => digests[i].take() else panic("every job was done"))
}

fn Stages.next_job(edit self) -> Job? {
  if @obstacle is not none { return none }

  // Decompressing is the slowest stage, so the core that has just done some goes straight on.
  has_room = @filtered.size + @unfiltered.size < most_waiting
  if has_room and @inflated < @digests.size and @inflater.take() is some(inflater) {
    return :inflate(inflater, Batch { number: @inflated, lines: @spare_lines.pop() else [] })
  }

  if @filtered.size > 0 and @above.take() is some(above) {
    return :unfilter(above, try @filtered.pop_front())
  }

  :digest(try @unfiltered.pop_front())
}

fn Stages.finish(edit self, take done: Done<M>) {
  match take done {
    :inflated(inflater, batch) => {
      @inflater = inflater
      @inflated += 1
      @filtered.push_back(batch)
    }
    :unfiltered(above, batch) => {
      @above = above
      @unfiltered.push_back(batch)
    }
    :digested(batch, digest) => {
      @digests[batch.number] = digest
      @spare_lines.push(batch.lines)
    }
    :stopped(obstacle) => @obstacle = obstacle
  }
}

fn run<M: Owned>(
  take job: Job,
  layout: Layout,
  format: Format,
  site: Site,
  ranges: [(Int, Int)],
  measure: pure fn(edit Band) -> M,
) -> Done<M> fails Problem | Obstacle {
  line_size = layout.line_size()
  match take job {
    :inflate(given, spare) => {
      var inflater = given, batch = spare
      (from, to) = ranges[batch.number]
      batch.lines.grow_to(line_size, 0)
      batch.lines.truncate(line_size)
      batch.lines.reserve((to - from) * line_size)
      inflater.read((to - from) * line_size, edit batch.lines)
      :inflated(inflater, batch)
    }
    :unfilter(above, given) => {
      var batch = given
      batch.lines[..line_size].copy_from(above)
      layout.unfilter(edit batch.lines)
      last = copy batch.lines.last_items(line_size)
      :unfiltered(last, batch)
    }
    :digest(batch) => {
      (top, size) = (ranges[batch.number].0, format.row_size())
      var rows = List.filled(batch.lines.size / line_size * size, u8(0))
      for y in Int(top == 0)..rows.size / size {
        line = batch.lines.chunk(y, line_size)
        fits = layout.repack(line[1..], format.samples, edit rows.chunk(y, size))
        if not fits { fail Obstacle.needs_alpha }
      }

      :digested(batch, digest(format, site, top, rows[..size], rows[size..], measure))
    }
  }
}

// Returns each batch's first row, and the one after its last.
fn batches(format: Format, site: Site, batch_pixels: Int) -> List<(Int, Int)> {
  require site.bottom() <= format.height, batch_pixels >= format.width

  // Each row is in one batch, in order, and no batch crosses the label's top or bottom.
  claim are_batches_to(format.height, result, site)

  most = batch_pixels / format.width
  var found = List<(Int, Int)>(), from = 0
  while from < format.height {
    // The batches so far end where the next one starts.
    invariant from <= format.height and are_batches_to(from, found, site)

    end = [site.top(), site.bottom()].first_where(edge => edge > from) else format.height
    to = min(from + most, end)
    found.push((from, to))
    from = to
  }

  found
}

spec fn are_batches_to(end: Int, ranges: [(Int, Int)], site: Site) -> Bool {
  end == (ranges.last()?.1 else 0) and every i, range in ranges {
    (from, to) = range
    from == (if i == 0 { 0 } else { ranges[i - 1].1 })
      and from < to
      and not (from < site.top() < to)
      and not (from < site.bottom() < to)
  }
}

// `rows` is a batch that starts at row `top` of the photo.
fn digest<M>(
  format: Format,
  site: Site,
  top: Int,
  above: [u8],
  rows: [u8],
  measure: pure fn(edit Band) -> M,
) -> Digest<M> {
  if not (site.top() <= top < site.bottom()) { return :unlabeled(format.compress(rows)) }

  var band = Band.read(format, site, top - site.top(), above, rows)
  measured = measure(edit band)

  // Only the first band's row above is needed.
  :labeled(band, measured, if top == site.top() { copy above } else { [] })
}
