// Shares the labels out among the cores, and makes each one's picture.
part of main

// Which label is next, and how each one that's finished came out.
type Progress { next: Size = 0, outcomes: List<Outcome?> }

locked port Labels = Progress { take_next, record, outcomes_so_far }

fn Progress.take_next(edit self) -> Size? {
  if @next == @outcomes.size { return none }
  @next += 1
  @next - 1
}

fn Progress.record(edit self, index: Size, take outcome: Outcome) { @outcomes[index] = outcome }
fn Progress.outcomes_so_far(self) -> List<Outcome?> { @outcomes }

// A core reads one label's artwork at a time, since that may take a lot of memory.
shared port Reading = semaphore.Semaphore

fn make_pictures(
  job: Job,
  plan: Plan,
  studio: Studio,
  labels: [Label],
  inputs: Inputs,
) -> List<Outcome> {
  lanes = List.filled(plan.lane_count, ())
  with Labels = Progress { outcomes: labels.map(_ => none) } {
    cores.each(plan.core_count, _ => {
      with Reading = semaphore.Semaphore.new(1) {
        _ = tasks.map(lanes, _ => while make_next(job, studio, labels, inputs) {})
      }
    })

    Labels.outcomes_so_far().map(outcome => outcome else panic("every label was taken"))
  }
}

// A label that's been read, and its front if its picture is still to be saved.
data Draft { outcome: Outcome, unsaved: Front? = none }

// Returns false if no label was left.
fn make_next(job: Job, studio: Studio, labels: [Label], inputs: Inputs) -> Bool {
  // No picture is saved until its path has been checked against the inputs.
  claim before save_picture(path, _, _) { refuse_to_replace_an_input(out_path: path) returned _ }

  next = semaphore.with_permit(Reading, () => {
    index = try Labels.take_next()
    draft = start_picture(job, studio, labels[index], inputs) catch e {
      Draft {
        outcome: :refused(match e {
          Refusal(refused) => refused
          io.Error(error) => refusal_for(error)
        }),
      }
    }

    some((index, draft))
  }) catch _ {
    panic("nothing cancels a batch")
  }

  (index, Draft { outcome, unsaved }) = take next else return false
  if take unsaved is some(front) {
    save_picture("{job.out}/{labels[index].name}", studio, take front) catch error {
      Labels.record(index, :refused(refusal_for(error)))
      return true
    }
  }

  Labels.record(index, outcome)
  true
}

// A front with more runs than this is painted at once, so that a core never has several waiting.
const most_runs_waiting = 1 << 19

fn start_picture(job: Job, studio: Studio, label: Label, inputs: Inputs) -> Draft {
  artwork_path: Path = "{job.labels}/{label.name}"
  marks_path: Path = "{job.labels}/{label.boxes_to_try()[0]}"
  out_path: Path = "{job.out}/{label.name}"
  refuse_to_replace_an_input(out_path, job, artwork_path, inputs)
  if label.boxes.size > 1 {
    fail refusal(marks_path, "{label.boxes[1]} marks the same label")
  }

  // By now, a link that was broken may lead to another label's picture.
  for name in [label.name] + label.boxes {
    if inputs.missing.has(name) { fail io.error("{job.labels}/{name}", :missing) }
  }

  (wrapped, is_marked) = {
    file = Png(Pieces([io.read(artwork_path)]))
    wrap(job, studio, file, artwork_path, marks_path) catch e {
      if e is not Problem(_) { file.check() }  // Damage to it is reported before anything else.
      fail e
    }
  } catch Problem(problem) {
    fail refusal(artwork_path, "{problem}")
  }

  outcome: Outcome = if is_marked { :checked(wrapped.warnings) } else { :unmarked }
  if wrapped.front.run_count() <= most_runs_waiting {
    return Draft { outcome, unsaved: wrapped.front }
  }

  save_picture(out_path, studio, take wrapped.front)
  Draft { outcome }
}

// The disk only gets to work when it's asked to sync, and it's the slowest part of a batch. So if a
// picture's top has this many bytes, that's synced before the label is painted.
const large_top = 1 << 22

fn save_picture(path: Path, studio: Studio, take front: Front) {
  var unpainted: Front? = front
  file_changes.save_by_writer(path, out => {
    // This drops the front once it's painted, and before the last sync.
    label = unpainted.take() else panic("a file is only filled once")
    var begun = studio.begin(bytes => out.add(bytes))
    if out.position() >= large_top { out.sync() }
    studio.finish(edit begun, label, bytes => out.add(bytes))
  })
}

// Also returns whether any wording is marked.
fn wrap(
  job: Job,
  studio: Studio,
  file: Png,
  artwork_path: Path,
  marks_path: Path,
) -> (Wrapped, Bool) {
  trimmed = Artwork.cut_from(file, job.bleed)
    else fail refusal(artwork_path, "the bleed leaves nothing of this artwork")
  marks_text = io.read_text(marks_path) catch io.Error { reason: :missing, .. } { "" }
  {
    marks = wording.parse(marks_text, file.layout.width, file.layout.height, job.bleed)
    (studio.wrap(trimmed, marks, job.limit), marks.size > 0)
  } catch lines.Mistake(mistake) {
    fail refusal(marks_path, "{mistake}")
  }
}
