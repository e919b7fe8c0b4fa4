// labelwrap PHOTO BOTTLE LABELS OUT
//
// Only this module reads and writes files. `run` has the steps, and each part has one job.
part main/listing, main/protecting, main/planning, main/setting_up, main/batch, main/label

import cli
import cores
import file_changes
import io
import semaphore
import tasks
import unix { Process }
import ./artwork { Artwork, Bleed }
import ./bottle
import ./front { Front }
import ./lines
import ./png/chunks { Problem }
import ./png/pieces { Pieces }
import ./png/reader { Png }
import ./readability { Percent }
import ./report { Outcome, Refusal, refusal, refusal_for }
import ./studio { Studio, Wrapped }
import ./wording

// Wraps each PNG in the folder LABELS around a bottle, and saves the pictures in the folder OUT.
data Options {
  photo: cli.File,  // a PNG of the blank bottle
  // its measurements: lines of `axis X`, `radius Y RADIUS` and `label TOP BOTTOM`, and
  // `tilt DEGREES` if the camera looks down (up to 45) or up (to -45)
  bottle: cli.File,
  // NAME.png is artwork, and NAME.txt marks its wording: `LEFT TOP WIDTH HEIGHT NAME`
  labels: cli.File,
  out: cli.File,        // where NAME.png is saved
  limit: Percent = 50,  // report wording that's squeezed to less than this share of its size
  // cut this many pixels off each side of all artwork (boxes are still measured in the whole file)
  bleed: Bleed = 0,
}

Options is cli.Cli {
  photo as "PHOTO",
  bottle as "BOTTLE",
  labels as "LABELS",
  out as "OUT",
  limit as "--limit PERCENT",
  bleed as "--bleed PIXELS"
}

data Job { photo: Path, bottle: Path, labels: Path, out: Path, limit: Percent, bleed: Bleed }

fn main() -> u8 {
  options = cli.read<Options>("labelwrap") catch e { return cli.report(e) }
  job = Job {
    photo: options.photo.path(),
    bottle: options.bottle.path(),
    labels: options.labels.path(),
    out: options.out.path(),
    limit: options.limit,
    bleed: options.bleed,
  }

  run(job) catch e {
    report.complain(match e {
      Refusal(refused) => refused
      io.Error(error) => refusal_for(error)
    })

    report.some_not_made
  }
}

fn run(job: Job) -> u8 {
  // Until OUT has been checked for artwork, the photo isn't read and no file is changed.
  claim before set_up(_, _) { refuse_to_replace_artwork returned _ }
  claim before io.make_folders(_, _) { refuse_to_replace_artwork returned _ }
  claim before make_pictures(_, _, _, made, _) {
    refuse_to_replace_artwork(labels: made) returned _
  }

  claim never uses files except [files.read, io.make_folders, make_pictures]

  listing = list_labels(job)
  for name in listing.strays { report.complain(stray_refusal(job, name)) }
  if listing.labels.is_empty() {
    fail refusal(job.labels, "there are no .png files in this folder")
  }

  refuse_to_replace_artwork(job, listing.labels)

  plan = plan_work(job, listing.labels.size)
  studio = set_up(job, plan)

  refuse_to_save_in_labels(job)
  io.make_folders(job.out)
  inputs = find_inputs(job, listing)
  outcomes = make_pictures(job, plan, studio, listing.labels, inputs)

  var exit_code = if listing.strays.is_empty() { report.all_readable } else { report.some_not_made }
  for i, label in listing.labels {
    exit_code = max(exit_code, report.print(label.name, outcomes[i], job.limit))
  }

  exit_code
}
