// The two steps for one label: reading its files, and saving its picture.
part of main

// A label that's ready to paint, and what to report once its picture is saved.
data Draft { front: Front, outcome: Outcome }

fn read_label(job: Job, studio: Studio, label: Label, inputs: Inputs) -> Draft {
  artwork_path: Path = "{job.labels}/{label.name}"
  boxes_path: Path = "{job.labels}/{label.boxes_to_try()[0]}"
  refuse_to_replace_an_input("{job.out}/{label.name}", job, artwork_path, inputs)
  if label.boxes.size > 1 {
    fail refusal(boxes_path, "{label.boxes[1]} marks the same label")
  }

  refuse_broken_links(job, label, inputs)

  with_png(artwork_path, file => {
    trimmed = Artwork.cut_from(file, job.bleed)
      else fail refusal(artwork_path, "the bleed leaves nothing of this artwork")
    boxes = io.read_text(boxes_path) catch io.Error { reason: :missing, .. } { "" }
    {
      marks = wording.parse(boxes, file.layout.width, file.layout.height, job.bleed)
      Wrapped { front, warnings } = studio.wrap(trimmed, marks, job.limit)
      Draft { front, outcome: if marks.is_empty() { :unmarked } else { :checked(warnings) } }
    } catch lines.Mistake(mistake) {
      fail refusal(boxes_path, "{mistake}")
    }
  })
}

// Damage to the file is reported before anything else that `use_file` finds wrong.
fn with_png(path: Path, use_file: fn(Png) -> Draft fails Problem | Refusal | io.Error) -> Draft {
  {
    file = Png(Pieces([io.read(path)]))
    use_file(file) catch e {
      if e is not Problem(_) { file.check() }
      fail e
    }
  } catch Problem(problem) {
    fail refusal(path, "{problem}")
  }
}

fn save_label(job: Job, studio: Studio, label: Label, take draft: Draft) -> Outcome {
  save_picture("{job.out}/{label.name}", studio, take draft.front) catch error {
    return :refused(refusal_for(error))
  }

  draft.outcome
}

// The disk only gets to work when it's asked to sync, and it's the slowest part of a batch. So if a
// picture's top has this many bytes, that's synced before the label is painted.
const large_top = 1 << 22

fn save_picture(path: Path, studio: Studio, take front: Front) {
  var unpainted: Front? = front
  file_changes.save_by_writer(path, out => {
    // This drops the front once it's painted, and before the last sync.
    label = unpainted.take() else panic("a file is only filled once")
    var begun = studio.begin(bytes => out.add(bytes))
    if out.position() >= large_top { out.sync() }
    studio.finish(edit begun, label, bytes => out.add(bytes))
  })
}
