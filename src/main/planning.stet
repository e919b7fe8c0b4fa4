// Decides how much is done at once, from how many files may be open.
part of main

// The disk takes longer to sync a picture than a core takes to paint it. So a core starts on
// another label while it waits, until about this many are under way.
const most_under_way = 32

// The most files that each holds open. A core keeps its own until the program ends.
const files_per_core = 2
const files_per_label = 3
const files_for_runtime = 4  // It opens these partway through a long run.

// How much is done at once, so that the files it needs can all be open.
data Plan {
  may_start_all_cores: Bool,
  core_count: Int,  // How many make pictures.
  lane_count: Int,  // How many labels each of those may have under way.
}

fn plan_work(job: Job, label_count: Int) -> Plan {
  (all_cores, under_way) = (cores.count(), min(label_count, most_under_way))

  // That many labels are shared out among the cores, and rounding up may give each one more.
  wanted = all_cores * files_per_core + (under_way + all_cores) * files_per_label
  spare = count_spare_files(job, wanted + files_for_runtime) - files_for_runtime

  // A core is only started if it can have a label open too. One is tried however few files are
  // left.
  most_cores = (spare / (files_per_core + files_per_label)).clamp(1, all_cores)
  core_count = min(min(most_cores, label_count), cores.most_threads)

  // Reading the photo may start all of those cores, even if fewer make pictures. The lanes share
  // the files that they leave.
  most_labels = (spare - most_cores * files_per_core) / files_per_label
  lane_count = (most_labels / core_count).clamp(1, under_way.ceil_div(core_count))
  Plan { may_start_all_cores: most_cores == all_cores, core_count, lane_count }
}

// The runtime complains if the system's limit on open files is reached, so counting stops this far
// short of it.
const limit_margin = 8

// Returns how many more files may be open at once, up to `wanted`. It has to try, since any that
// the program inherited count toward the limit.
fn count_spare_files(job: Job, wanted: Int) -> Int {
  var most = wanted, held = List<io.Folder>()
  if Process.resource_limit(:files) is :ok(limit, _) { most = min(most, limit - limit_margin) }

  // Whatever the failure, having fewer labels under way does no harm.
  while held.size < most {
    held.push(io.Folder.open_to_read(job.labels) catch _ { break })
  }

  held.size
}
