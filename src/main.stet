// labelwrap PHOTO BOTTLE LABELS OUT
//
// Only this module reads and writes files.
import cli
import cores
import file_changes
import io
import semaphore
import tasks
import unix { Process }
import ./artwork { Artwork, Bleed }
import ./bottle
import ./front { Front }
import ./lines
import ./png/chunks { Problem }
import ./png/pieces { Pieces }
import ./png/reader { Png }
import ./readability { Percent }
import ./report { Outcome, Refusal, refusal, refusal_for }
import ./studio { Studio, Wrapped }
import ./wording

// Wraps each PNG in the folder LABELS around a bottle, and saves the pictures in the folder OUT.
data Options {
  photo: cli.File,  // a PNG of the blank bottle
  // its measurements: lines of `axis X`, `radius Y RADIUS` and `label TOP BOTTOM`, and
  // `tilt DEGREES` if the camera looks down (up to 45) or up (to -45)
  bottle: cli.File,
  // NAME.png is artwork, and NAME.txt marks its wording: `LEFT TOP WIDTH HEIGHT NAME`
  labels: cli.File,
  out: cli.File,        // where NAME.png is saved
  limit: Percent = 50,  // report wording that's squeezed to less than this share of its size
  // cut this many pixels off each side of all artwork (boxes are still measured in the whole file)
  bleed: Bleed = 0,
}

Options is cli.Cli {
  photo as "PHOTO",
  bottle as "BOTTLE",
  labels as "LABELS",
  out as "OUT",
  limit as "--limit PERCENT",
  bleed as "--bleed PIXELS"
}

data Job { photo: Path, bottle: Path, labels: Path, out: Path, limit: Percent, bleed: Bleed }

fn main() -> u8 {
  options = cli.read<Options>("labelwrap") catch e { return cli.report(e) }
  job = Job {
    photo: options.photo.path(),
    bottle: options.bottle.path(),
    labels: options.labels.path(),
    out: options.out.path(),
    limit: options.limit,
    bleed: options.bleed,
  }

  run(job) catch e {
    report.complain(match e {
      Refusal(refused) => refused.message
      io.Error(error) => "{error.unquoted()}"
    })

    report.some_not_made
  }
}

fn run(job: Job) -> u8 {
  // Until OUT has been checked for artwork, the photo isn't read and no file is changed.
  claim before set_up(_, _) { refuse_to_replace_artwork returned _ }
  claim before io.make_folders(_, _) { refuse_to_replace_artwork returned _ }
  claim before make_pictures(_, _, _, made, _) { refuse_to_replace_artwork(names: made) returned _ }
  claim never uses files except [files.read, io.make_folders, make_pictures]

  listed = io.list_names(job.labels)
  strays = stray_boxes(job, listed)
  for name in strays {
    report.complain("{job.labels}/{name}: there is no {stem_of(name)}.png for these boxes")
  }

  names = artwork_names(job, listed)
  refuse_to_replace_artwork(job, names)
  plan = plan_work(job, names.size)
  studio = set_up(job, plan)
  if io.is_same_file(job.labels, job.out) {
    fail refusal(job.out, "the pictures would replace the artwork")
  }

  io.make_folders(job.out)
  outcomes = make_pictures(job, plan, studio, names, find_inputs(job, names, strays, listed))
  var exit_code = if strays.is_empty() { report.all_readable } else { report.some_not_made }
  for i, name in names {
    exit_code = max(exit_code, report.print(name, outcomes[i], job.limit))
  }

  exit_code
}

// Leaves out hidden files, such as the ._NAME.png that a Mac adds.
fn names_ending(ending: Str, listed: [Text]) -> List<Text> {
  listed.filter(name => has_ending(name, ending) and not name.starts_with("."))
}

fn artwork_names(job: Job, listed: [Text]) -> List<Text> {
  names = names_ending(".png", listed)
  if names.is_empty() {
    fail refusal(job.labels, "there are no .png files in this folder")
  }

  names
}

// The files of boxes that belong to no artwork.
fn stray_boxes(job: Job, listed: [Text]) -> List<Text> {
  stems = Set.of(names_ending(".png", listed).map(stem_of))
  names_ending(".txt", listed).filter(name => {
    // If the disk can't say, it's safer to report the file.
    has_artwork = stems.has(stem_of(name)) or (finds_artwork(job, name) catch _ { false })
    not has_artwork and not (is_bottle(job, "{job.labels}/{name}") catch _ { false })
  })
}

// A disk that ignores case finds de.png as De.png, and so reads De.txt for it too.
fn finds_artwork(job: Job, name: Str) -> Bool { io.exists("{job.labels}/{stem_of(name)}.png") }

// The path isn't followed if it's a link, since one that leads outside would have the runtime print
// a line ahead of ours.
fn is_bottle(job: Job, path: Path) -> Bool {
  file = io.stat_no_follow(path) else return false
  [io.stat_no_follow(job.bottle), io.stat(job.bottle)].any(found => {
    found is some(given) and given.is_same_file(file)
  })
}

fn has_ending(name: Str, ending: Str) -> Bool { name.bytes.ends_with_no_case_ascii(ending) }

fn stem_of(name: Str) -> Text { name.cut_last('.').0 }

// The names in a folder that end in .txt.
type Texts { by_stem: Map<Text, List<Text>> }

fn Texts.new(listed: [Text]) -> Texts {
  Texts { by_stem: listed.filter(name => has_ending(name, ".txt")).group_by(stem_of) }
}

// If none is listed it's still worth trying NAME.txt, which some disks find in another spelling.
fn Texts.marks_names(self, artwork_name: Str) -> List<Text> {
  stem = stem_of(artwork_name)
  @by_stem.get(stem) else ["{stem}.txt"]
}

// A picture has no boxes, so a file in OUT that does is taken for artwork. LABELS and OUT may have
// been swapped.
fn refuse_to_replace_artwork(job: Job, names: [Text]) {
  // If OUT is a file, or is LABELS itself, it gets a refusal of its own later.
  if io.stat(job.out)?.kind != :folder or io.is_same_file(job.labels, job.out) { return }

  texts = Texts(io.list_names(job.out))
  for name in names {
    has_boxes = texts.marks_names(name).any(marks_name => {
      marks_path: Path = "{job.out}/{marks_name}"
      io.exists(marks_path) and not is_bottle(job, marks_path)
    })

    if has_boxes and io.exists("{job.out}/{name}") {
      fail refusal("{job.out}/{name}", "this looks like artwork, since it has a file of boxes")
    }
  }
}

// The labels' files before any picture is saved. Some may be links to where a picture would go.
type Inputs {
  texts: Texts,
  ids: Set<(Int, Int)> = Set(),  // Each one's device and inode, by whatever link it's reached.
  broken_links: Set<Text> = Set(),
}

fn find_inputs(job: Job, names: [Text], strays: [Text], listed: [Text]) -> Inputs {
  var inputs = Inputs { texts: Texts(listed) }
  in_folder = Set.of(listed)
  for name in names + strays + names.flat_map(artwork => inputs.texts.marks_names(artwork)) {
    // A link may leave LABELS and come back. The limits still decide where it may end.
    path: Path = "{job.labels}/{name}"
    found = io.stat(path.any_links()) catch e {
      // A link that goes in a circle, or ends outside LABELS and OUT, is reported with its label.
      if e.reason is :invalid | :denied { continue }
      fail e
    }

    if found is some(file) {
      inputs.ids.add((file.device, file.inode))
    } else if in_folder.has(name) {
      inputs.broken_links.add(name)
    }
  }

  inputs
}

fn refuse_to_replace_an_input(out_path: Path, job: Job, artwork_path: Path, inputs: Inputs) {
  if [job.photo, job.bottle, artwork_path].any(input => io.is_same_file(input, out_path))
      or io.stat(out_path) is some(file) and inputs.ids.has((file.device, file.inode)) {
    fail refusal(out_path, "the picture would replace an input")
  }
}

fn set_up(job: Job, plan: Plan) -> Studio {
  measured = bottle.parse(io.read_text(job.bottle)) catch lines.Mistake(mistake) {
    fail refusal(job.bottle, "{mistake}")
  }

  {
    photo = Png(read_in_pieces(job.photo, plan))
    if photo.layout.depth == 16 {
      photo.check()
      fail refusal(job.photo, "its pixels can't be kept exactly: save it with 8 bits per channel")
    }

    Studio(take photo, measured) catch lines.Mistake(mistake) {
      fail refusal(job.bottle, "{mistake}")
    }
  } catch Problem(problem) {
    fail refusal(job.photo, "{problem}")
  }
}

const piece_size = 1 << 21

// `io.read` deals with whatever else it may be, such as a pipe, or a file that changes meanwhile.
fn read_in_pieces(path: Path, plan: Plan) -> Pieces {
  pieces = {
    if plan.may_start_all_cores
        and io.stat(path) is some(found)
        and found.kind is :file
        and found.size > piece_size {
      read_on_all_cores(io.open(path))
    } else {
      none
    }
  } catch _ {
    none
  }

  Pieces(take pieces else [io.read(path)])
}

fn read_on_all_cores(file: io.File) -> List<List<u8>> {
  file.fail_if_changed(() => {
    size = file.size()
    cores.map(List.filled_by(size / piece_size + 1, i => i * piece_size), at => {
      file.read_exact(at, min(piece_size, size - at)) else fail file.error(:changed)
    })
  })
}

// Which label is next, and how each one that's finished came out.
type Progress { next: Size = 0, outcomes: List<Outcome?> }

locked port Labels = Progress { take_next, record, outcomes_so_far }

fn Progress.take_next(edit self) -> Size? {
  if @next == @outcomes.size { return none }
  @next += 1
  @next - 1
}

fn Progress.record(edit self, index: Size, take outcome: Outcome) { @outcomes[index] = outcome }
fn Progress.outcomes_so_far(self) -> List<Outcome?> { @outcomes }

// The disk takes longer to sync a picture than a core takes to paint it. So a core starts on
// another label while it waits, until about this many are under way.
const most_under_way = 32

// The most files that each holds open. A core keeps its own until the program ends.
const files_per_core = 2
const files_per_label = 3
const files_for_runtime = 4  // It opens these partway through a long run.

// How much is done at once, so that the files it needs can all be open.
data Plan {
  may_start_all_cores: Bool,
  core_count: Int,  // How many make pictures.
  lane_count: Int,  // How many labels each of those may have under way.
}

fn plan_work(job: Job, label_count: Int) -> Plan {
  (all_cores, under_way) = (cores.count(), min(label_count, most_under_way))
  per_busy_core = files_per_core + files_per_label
  wanted = all_cores * per_busy_core + under_way * files_per_label
  spare = count_spare_files(job, wanted + files_for_runtime) - files_for_runtime
  most_cores = (spare / per_busy_core).clamp(1, all_cores)
  core_count = min(min(most_cores, label_count), cores.most_threads)
  most_lanes = (spare - most_cores * files_per_core) / files_per_label / core_count
  Plan {
    may_start_all_cores: most_cores == all_cores,
    core_count,
    lane_count: most_lanes.clamp(1, under_way.ceil_div(core_count)),
  }
}

// The runtime complains if the system's limit on open files is reached, so counting stops this far
// short of it.
const limit_margin = 8

// Returns how many more files may be open at once, up to `wanted`. It has to try, since any that
// the program inherited count toward the limit.
fn count_spare_files(job: Job, wanted: Int) -> Int {
  var most = wanted, held = List<io.Folder>()
  if Process.resource_limit(:files) is :ok(limit, _) { most = min(most, limit - limit_margin) }

  // Whatever the failure, having fewer labels under way does no harm.
  while held.size < most {
    held.push(io.Folder.open_to_read(job.labels) catch _ { break })
  }

  held.size
}

// A core reads one label's artwork at a time, since that may take a lot of memory.
shared port Reading = semaphore.Semaphore

fn make_pictures(
  job: Job,
  plan: Plan,
  studio: Studio,
  names: [Text],
  inputs: Inputs,
) -> List<Outcome> {
  lanes = List.filled(plan.lane_count, ())
  with Labels = Progress { outcomes: names.map(_ => none) } {
    cores.each(plan.core_count, _ => {
      with Reading = semaphore.Semaphore.new(1) {
        _ = tasks.map(lanes, _ => while make_next(job, studio, names, inputs) {})
      }
    })

    Labels.outcomes_so_far().map(outcome => outcome else panic("every label was taken"))
  }
}

// A label that's been read, and its front if its picture is still to be saved.
data Draft { outcome: Outcome, unsaved: Front? = none }

// Returns false if no label was left.
fn make_next(job: Job, studio: Studio, names: [Text], inputs: Inputs) -> Bool {
  // No picture is saved until its path has been checked against the inputs.
  claim before save_picture(path, _, _) { refuse_to_replace_an_input(out_path: path) returned _ }

  next = semaphore.with_permit(Reading, () => {
    index = try Labels.take_next()
    draft = start_picture(job, studio, names[index], inputs) catch e {
      Draft {
        outcome: :refused(match e {
          Refusal(refused) => refused
          io.Error(error) => refusal_for(error)
        }),
      }
    }

    some((index, draft))
  }) catch _ {
    panic("nothing cancels a batch")
  }

  (index, Draft { outcome, unsaved }) = take next else return false
  if take unsaved is some(front) {
    save_picture("{job.out}/{names[index]}", studio, take front) catch error {
      Labels.record(index, :refused(refusal_for(error)))
      return true
    }
  }

  Labels.record(index, outcome)
  true
}

// A front with more runs than this is painted at once, so that a core never has several waiting.
const most_runs_waiting = 1 << 19

fn start_picture(job: Job, studio: Studio, name: Str, inputs: Inputs) -> Draft {
  artwork_path: Path = "{job.labels}/{name}"
  marks_names = inputs.texts.marks_names(name)
  marks_path: Path = "{job.labels}/{marks_names[0]}"
  out_path: Path = "{job.out}/{name}"
  refuse_to_replace_an_input(out_path, job, artwork_path, inputs)
  if marks_names.size > 1 {
    fail refusal(marks_path, "{marks_names[1]} marks the same label")
  }

  // By now, a link that was broken may lead to another label's picture.
  if inputs.broken_links.has(name) { fail io.error(artwork_path, :missing) }
  if inputs.broken_links.has(marks_names[0]) { fail io.error(marks_path, :missing) }

  (wrapped, is_marked) = {
    file = Png(Pieces([io.read(artwork_path)]))
    wrap(job, studio, file, artwork_path, marks_path) catch e {
      if e is not Problem(_) { file.check() }  // Damage to it is reported before anything else.
      fail e
    }
  } catch Problem(problem) {
    fail refusal(artwork_path, "{problem}")
  }

  outcome: Outcome = if is_marked { :checked(wrapped.warnings) } else { :unmarked }
  if wrapped.front.run_count() <= most_runs_waiting {
    return Draft { outcome, unsaved: wrapped.front }
  }

  save_picture(out_path, studio, take wrapped.front)
  Draft { outcome }
}

// The disk only gets to work when it's asked to sync, and it's the slowest part of a batch. So if a
// picture's top has this many bytes, that's synced before the label is painted.
const large_top = 1 << 22

fn save_picture(path: Path, studio: Studio, take front: Front) {
  var unpainted: Front? = front
  file_changes.save_by_writer(path, out => {
    // This drops the front once it's painted, and before the last sync.
    label = unpainted.take() else panic("a file is only filled once")
    var begun = studio.begin(bytes => out.add(bytes))
    if out.position() >= large_top { out.sync() }
    studio.finish(edit begun, label, bytes => out.add(bytes))
  })
}

// Also returns whether any wording is marked.
fn wrap(
  job: Job,
  studio: Studio,
  file: Png,
  artwork_path: Path,
  marks_path: Path,
) -> (Wrapped, Bool) {
  trimmed = Artwork.cut_from(file, job.bleed)
    else fail refusal(artwork_path, "the bleed leaves nothing of this artwork")
  marks_text = io.read_text(marks_path) catch io.Error { reason: :missing, .. } { "" }
  {
    marks = wording.parse(marks_text, file.layout.width, file.layout.height, job.bleed)
    (studio.wrap(trimmed, marks, job.limit), marks.size > 0)
  } catch lines.Mistake(mistake) {
    fail refusal(marks_path, "{mistake}")
  }
}
