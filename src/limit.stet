// The limit on open files, which counts every descriptor of the process.
import error
import io
import unix

// The folder, the state's lock, and the copy of standard output that the runtime writes through.
const lasting_descriptors = 3

// Saving a file takes three at once. Listing the folder and visiting a log take fewer, and no two
// of those happen at the same time.
const passing_descriptors = 3

// Has the kernel hold the process to the limit, or to its own if that's lower. Returns how many
// descriptors are spare for holding logs.
pub fn enforce(wanted: Int) -> Size {
  :ok(_, hard_limit) =
    Process.resource_limit(:files) else fail error.other("can't read the limit on open files")
  limit = min(wanted, hard_limit)

  // This counts what was inherited, the runtime's own, and the listing's, which is left as a
  // margin.
  needed = io.list_names("/proc/self/fd").size + lasting_descriptors + passing_descriptors
  spare = Size.of(limit - needed)
    else fail error.other("the limit of {limit} open files is too low: it takes {needed} to run")

  if ProcessControl.set_resource_limit(:files, limit, limit) is :failed(reason) {
    fail error.other("can't set the limit on open files: {reason}")
  }

  spare
}
