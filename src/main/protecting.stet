// Keeps a picture from replacing one of the run's inputs, or other artwork.
part of main

// A picture has no boxes, so a file in OUT that does is taken for artwork. LABELS and OUT may have
// been swapped.
fn refuse_to_replace_artwork(job: Job, labels: [Label]) {
  // If OUT is a file, or is LABELS itself, it gets a refusal of its own later.
  if io.stat(job.out)?.kind != :folder or io.is_same_file(job.labels, job.out) { return }

  for in_out in with_boxes(labels.map(label => label.name), io.list_names(job.out)) {
    has_boxes = in_out.boxes_to_try().any(name => {
      boxes_path: Path = "{job.out}/{name}"
      io.exists(boxes_path) and not is_bottle(job, boxes_path)
    })

    out_path: Path = "{job.out}/{in_out.name}"
    if has_boxes and io.exists(out_path) {
      fail refusal(out_path, "this looks like artwork, since it has a file of boxes")
    }
  }
}

fn refuse_to_save_in_labels(job: Job) {
  if io.is_same_file(job.labels, job.out) {
    fail refusal(job.out, "the pictures would replace the artwork")
  }
}

// The labels' files before any picture is saved. Some may be links to where a picture would go.
type Inputs {
  ids: Set<(Int, Int)> = Set(),  // Each one's device and inode, by whatever link it's reached.
  missing: Set<Text> = Set(),    // The names that lead to no file.
}

fn find_inputs(job: Job, listing: Listing) -> Inputs {
  var inputs = Inputs {}
  artworks = listing.labels.map(label => label.name)
  for name in artworks + listing.strays + listing.labels.flat_map(label => label.boxes_to_try()) {
    // A link may leave LABELS and come back. The limits still decide where it may end.
    path: Path = "{job.labels}/{name}"
    found = io.stat(path.any_links()) catch e {
      // A link that goes in a circle, or ends outside LABELS and OUT, is reported with its label.
      if e.reason is :invalid | :denied { continue }
      fail e
    }

    if found is some(file) {
      inputs.ids.add((file.device, file.inode))
    } else {
      inputs.missing.add(name)
    }
  }

  inputs
}

fn refuse_to_replace_an_input(out_path: Path, job: Job, artwork_path: Path, inputs: Inputs) {
  if [job.photo, job.bottle, artwork_path].any(input => io.is_same_file(input, out_path))
      or io.stat(out_path) is some(file) and inputs.ids.has((file.device, file.inode)) {
    fail refusal(out_path, "the picture would replace an input")
  }
}

// By now, a link that was broken may lead to another label's picture.
fn refuse_broken_links(job: Job, label: Label, inputs: Inputs) {
  for name in [label.name] + label.boxes {
    if inputs.missing.has(name) { fail io.error("{job.labels}/{name}", :missing) }
  }
}
