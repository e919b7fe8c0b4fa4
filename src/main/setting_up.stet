// Reads BOTTLE and PHOTO, once for the whole batch.
part of main

fn set_up(job: Job, plan: Plan) -> Studio {
  measured = bottle.parse(io.read_text(job.bottle)) catch lines.Mistake(mistake) {
    fail refusal(job.bottle, "{mistake}")
  }

  {
    photo = Png(read_in_pieces(job.photo, plan))
    if photo.layout.depth == 16 {
      photo.check()
      fail refusal(job.photo, "its pixels can't be kept exactly: save it with 8 bits per channel")
    }

    Studio(take photo, measured) catch lines.Mistake(mistake) {
      fail refusal(job.bottle, "{mistake}")
    }
  } catch Problem(problem) {
    fail refusal(job.photo, "{problem}")
  }
}

const piece_size = 1 << 21

// `io.read` deals with whatever else it may be, such as a pipe, or a file that changes meanwhile.
fn read_in_pieces(path: Path, plan: Plan) -> Pieces {
  pieces = {
    if plan.may_start_all_cores
        and io.stat(path) is some(found)
        and found.kind is :file
        and found.size > piece_size {
      read_on_all_cores(io.open(path))
    } else {
      none
    }
  } catch _ {
    none
  }

  Pieces(take pieces else [io.read(path)])
}

fn read_on_all_cores(file: io.File) -> List<List<u8>> {
  file.fail_if_changed(() => {
    size = file.size()
    cores.map(List.filled_by(size / piece_size + 1, i => i * piece_size), at => {
      file.read_exact(at, min(piece_size, size - at)) else fail file.error(:changed)
    })
  })
}
