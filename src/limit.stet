// The limit on open files, which counts every descriptor of the process.
import error
import io
import unix

// The folder, the state's lock, and the copy of standard output that the runtime writes through.
const lasting_descriptors = 3

// Saving a file takes three at once. Listing the folder and visiting a log take fewer, and no two
// of those happen at the same time.
const passing_descriptors = 3

// The runtime's second thread opens these as it starts, which may be just after the count.
const late_descriptors = 2

// Has the kernel hold the process to the limit, or to its own if that's lower. Returns how many
// descriptors are spare for holding logs.
pub fn enforce(wanted: Int) -> Size {
  claim if succeeds {
    last ProcessControl.set_resource_limit(resource, soft, hard) returned answer
      and resource is :files
      and soft == hard
      and hard <= wanted
      and answer is not :failed(_)
      and last ceiling_for(limit, _) returned ceiling
      and limit <= wanted
      and hard == ceiling
  }

  :ok(_, hard_limit) =
    Process.resource_limit(:files) else fail error.other("can't read the limit on open files")
  limit = min(wanted, hard_limit)

  // These include the listing's own descriptor, which is left as a margin.
  in_use = io.list_names("/proc/self/fd").filter_map(name => name.to_int())
  needed = in_use.size + late_descriptors + lasting_descriptors + passing_descriptors
  spare = Size.of(limit - needed)
    else fail error.other("the limit of {limit} open files is too low: it takes {needed} to run")

  ceiling = ceiling_for(limit, in_use)
  if ProcessControl.set_resource_limit(:files, ceiling, ceiling) is :failed(reason) {
    fail error.other("can't set the limit on open files: {reason}")
  }

  spare
}

// The kernel only limits the numbers of new descriptors, so each inherited one whose number is
// beyond its limit has to come off that limit.
fn ceiling_for(limit: Int, in_use: [Int]) -> Int {
  // Even if every number below the ceiling gets used, the total is within the limit.
  claim result + in_use.count(number => number >= result) <= limit

  var ceiling = limit
  while ceiling + in_use.count(number => number >= ceiling) > limit { ceiling -= 1 }
  ceiling
}

expect ceiling_for(32, [0, 1, 2]) == 32
expect ceiling_for(32, [0, 1, 2, 30, 100, 101]) == 29
