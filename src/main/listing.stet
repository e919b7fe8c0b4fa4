// Matches the artwork in LABELS with its files of boxes, by their names.
part of main

// What's in LABELS. The strays are the files of boxes that belong to no artwork.
data Listing { labels: List<Label>, strays: List<Text> }

// The names of some artwork, and of the files of boxes that are listed beside it.
data Label { name: Text, boxes: List<Text> }

// If none is listed it's still worth trying NAME.txt, which some disks find in another spelling.
fn Label.boxes_to_try(self) -> List<Text> {
  if @boxes.is_empty() { ["{stem_of(@name)}.txt"] } else { @boxes }
}

fn list_labels(job: Job) -> Listing {
  listed = io.list_names(job.labels)
  names = names_ending(".png", listed)
  stems = Set.of(names.map(stem_of))
  strays = names_ending(".txt", listed).filter(name => {
    // If the disk can't say, it's safer to report the file.
    has_artwork = stems.has(stem_of(name)) or (finds_artwork(job, name) catch _ { false })
    not has_artwork and not (is_bottle(job, "{job.labels}/{name}") catch _ { false })
  })

  Listing { labels: with_boxes(names, listed), strays }
}

fn stray_refusal(job: Job, name: Str) -> Refusal {
  Refusal { message: "{job.labels}/{name}: there is no {stem_of(name)}.png for these boxes" }
}

// Gives each name the files of boxes that it has among those that are listed in a folder.
fn with_boxes(names: [Text], listed: [Text]) -> List<Label> {
  by_stem = names_ending(".txt", listed).group_by(stem_of)
  names.map(name => Label { name, boxes: by_stem.get(stem_of(name)) else [] })
}

// Leaves out hidden files, such as the ._NAME.png that a Mac adds.
fn names_ending(ending: Str, listed: [Text]) -> List<Text> {
  listed.filter(name => has_ending(name, ending) and not name.starts_with("."))
}

// A disk that ignores case finds de.png as De.png, and so reads De.txt for it too.
fn finds_artwork(job: Job, name: Str) -> Bool { io.exists("{job.labels}/{stem_of(name)}.png") }

// The path isn't followed if it's a link, since one that leads outside would have the runtime print
// a line ahead of ours.
fn is_bottle(job: Job, path: Path) -> Bool {
  file = io.stat_no_follow(path) else return false
  [io.stat_no_follow(job.bottle), io.stat(job.bottle)].any(found => {
    found is some(given) and given.is_same_file(file)
  })
}

fn has_ending(name: Str, ending: Str) -> Bool { name.bytes.ends_with_no_case_ascii(ending) }

fn stem_of(name: Str) -> Text { name.cut_last('.').0 }
