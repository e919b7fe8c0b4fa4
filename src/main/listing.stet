// Matches the artwork in LABELS with its files of boxes, by their names.
part of main

// Leaves out hidden files, such as the ._NAME.png that a Mac adds.
fn names_ending(ending: Str, listed: [Text]) -> List<Text> {
  listed.filter(name => has_ending(name, ending) and not name.starts_with("."))
}

fn artwork_names(job: Job, listed: [Text]) -> List<Text> {
  names = names_ending(".png", listed)
  if names.is_empty() {
    fail refusal(job.labels, "there are no .png files in this folder")
  }

  names
}

// The files of boxes that belong to no artwork.
fn stray_boxes(job: Job, listed: [Text]) -> List<Text> {
  stems = Set.of(names_ending(".png", listed).map(stem_of))
  names_ending(".txt", listed).filter(name => {
    // If the disk can't say, it's safer to report the file.
    has_artwork = stems.has(stem_of(name)) or (finds_artwork(job, name) catch _ { false })
    not has_artwork and not (is_bottle(job, "{job.labels}/{name}") catch _ { false })
  })
}

// A disk that ignores case finds de.png as De.png, and so reads De.txt for it too.
fn finds_artwork(job: Job, name: Str) -> Bool { io.exists("{job.labels}/{stem_of(name)}.png") }

// The path isn't followed if it's a link, since one that leads outside would have the runtime print
// a line ahead of ours.
fn is_bottle(job: Job, path: Path) -> Bool {
  file = io.stat_no_follow(path) else return false
  [io.stat_no_follow(job.bottle), io.stat(job.bottle)].any(found => {
    found is some(given) and given.is_same_file(file)
  })
}

fn has_ending(name: Str, ending: Str) -> Bool { name.bytes.ends_with_no_case_ascii(ending) }

fn stem_of(name: Str) -> Text { name.cut_last('.').0 }

// The names in a folder that end in .txt.
type Texts { by_stem: Map<Text, List<Text>> }

fn Texts.new(listed: [Text]) -> Texts {
  Texts { by_stem: listed.filter(name => has_ending(name, ".txt")).group_by(stem_of) }
}

// If none is listed it's still worth trying NAME.txt, which some disks find in another spelling.
fn Texts.marks_names(self, artwork_name: Str) -> List<Text> {
  stem = stem_of(artwork_name)
  @by_stem.get(stem) else ["{stem}.txt"]
}
