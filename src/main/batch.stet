// Shares the labels out among the cores.
part of main

// Which label is next, and how each one that's finished came out.
type Progress { next: Size = 0, outcomes: List<Outcome?> }

locked port Labels = Progress { has_next, take_next, record, outcomes_so_far }

fn Progress.has_next(self) -> Bool { @next < @outcomes.size }

fn Progress.take_next(edit self) -> Size? {
  if not @has_next() { return none }
  @next += 1
  @next - 1
}

fn Progress.record(edit self, index: Size, take outcome: Outcome) { @outcomes[index] = outcome }
fn Progress.outcomes_so_far(self) -> List<Outcome?> { @outcomes }

// A core reads one label's artwork at a time, since that may take a lot of memory.
shared port Reading = semaphore.Semaphore

// Each of a core's lanes is a task, which makes one label after another.
fn make_pictures(
  job: Job,
  plan: Plan,
  studio: Studio,
  labels: [Label],
  inputs: Inputs,
) -> List<Outcome> {
  with Labels = Progress { outcomes: labels.map(_ => none) } {
    cores.each(plan.core_count, _ => {
      with Reading = semaphore.Semaphore.new(1) {
        tasks.each_index(plan.lane_count, _ => {
          while Labels.has_next() { make_next(job, studio, labels, inputs) }
        })
      }
    })

    Labels.outcomes_so_far().map(outcome => outcome else panic("every label was taken"))
  }
}

// A front with more runs than this is saved before its core reads another label, so that a core
// never has several of them waiting.
const most_runs_waiting = 1 << 19

// Reads a label and saves its picture, unless other lanes take the last one first.
fn make_next(job: Job, studio: Studio, labels: [Label], inputs: Inputs) {
  // No picture is saved until its path has been checked against the inputs.
  claim before save_picture(path, _, _) { refuse_to_replace_an_input(out_path: path) returned _ }

  waiting = semaphore.with_permit(Reading, () => {
    index = try Labels.take_next()
    draft = read_label(job, studio, labels[index], inputs) catch e {
      Labels.record(index, :refused(match e {
        Refusal(refused) => refused
        io.Error(error) => refusal_for(error)
      }))

      return none
    }

    if draft.front.run_count() <= most_runs_waiting { return some((index, draft)) }
    Labels.record(index, save_label(job, studio, labels[index], take draft))
    none
  }) catch _ {
    panic("nothing cancels a batch")
  }

  if take waiting is some((index, draft)) {
    Labels.record(index, save_label(job, studio, labels[index], take draft))
  }
}
