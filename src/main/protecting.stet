// Keeps a picture from replacing one of the run's inputs, or other artwork.
part of main

// A picture has no boxes, so a file in OUT that does is taken for artwork. LABELS and OUT may have
// been swapped.
fn refuse_to_replace_artwork(job: Job, names: [Text]) {
  // If OUT is a file, or is LABELS itself, it gets a refusal of its own later.
  if io.stat(job.out)?.kind != :folder or io.is_same_file(job.labels, job.out) { return }

  texts = Texts(io.list_names(job.out))
  for name in names {
    has_boxes = texts.marks_names(name).any(marks_name => {
      marks_path: Path = "{job.out}/{marks_name}"
      io.exists(marks_path) and not is_bottle(job, marks_path)
    })

    if has_boxes and io.exists("{job.out}/{name}") {
      fail refusal("{job.out}/{name}", "this looks like artwork, since it has a file of boxes")
    }
  }
}

// The labels' files before any picture is saved. Some may be links to where a picture would go.
type Inputs {
  texts: Texts,
  ids: Set<(Int, Int)> = Set(),  // Each one's device and inode, by whatever link it's reached.
  broken_links: Set<Text> = Set(),
}

fn find_inputs(job: Job, names: [Text], strays: [Text], listed: [Text]) -> Inputs {
  var inputs = Inputs { texts: Texts(listed) }
  in_folder = Set.of(listed)
  for name in names + strays + names.flat_map(artwork => inputs.texts.marks_names(artwork)) {
    // A link may leave LABELS and come back. The limits still decide where it may end.
    path: Path = "{job.labels}/{name}"
    found = io.stat(path.any_links()) catch e {
      // A link that goes in a circle, or ends outside LABELS and OUT, is reported with its label.
      if e.reason is :invalid | :denied { continue }
      fail e
    }

    if found is some(file) {
      inputs.ids.add((file.device, file.inode))
    } else if in_folder.has(name) {
      inputs.broken_links.add(name)
    }
  }

  inputs
}

fn refuse_to_replace_an_input(out_path: Path, job: Job, artwork_path: Path, inputs: Inputs) {
  if [job.photo, job.bottle, artwork_path].any(input => io.is_same_file(input, out_path))
      or io.stat(out_path) is some(file) and inputs.ids.has((file.device, file.inode)) {
    fail refusal(out_path, "the picture would replace an input")
  }
}
