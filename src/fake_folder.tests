// A folder in memory. Unlike std's fake disk, it reuses inode numbers at once, as ext4 does, and
// lets a writer act in the middle of what the follower is doing.
import io
import random
import system { FileTime }
import ./folder { Excerpt, Folder, Handle, Identity, Status, opening_size }

// One system call by the writer or by the program that rotates the logs.
pub type Step =
  | create(Text)
  | append(Text, Text)
  | rename(Text, Text)
  | remove(Text)
  | copy_file(Text, Text)
  | truncate(Text)

data Node { bytes: List<u8> = [], born: Int, changed: FileTime, modified: Moment }

pub shared type FakeFolder {
  pub has_birth_times: Bool = true,
  pub now: Moment = Moment.epoch(),
  pub denied: List<Text> = [],
  // These steps happen by themselves, a few at a time, during the follower's calls.
  pub pending: Deque<Step> = Deque(),
  pub step_chance: F64 = 0.3,
  pub rng: random.Rng = random.new(1),
  pub inodes: Map<Text, Int> = Map(),
  pub nodes: Map<Int, Node> = Map(),
  pub held: Map<Handle, Int> = Map(),
  pub last_handle: Int = 0,
  pub step_count: Int = 0,
}

pub fn FakeFolder.apply(edit self, step: Step) {
  @step_count += 1
  match step {
    :create(name) => _ = @inode_of(name)
    :append(name, text) => @rewrite(name, @contents(name) + text.bytes)
    :rename(from, to) => {
      inode = @inodes.swap_remove(from) else return
      @inodes[to] = inode
      @nodes[inode].changed = @change_time()
    }
    :remove(name) => @nodes[@inodes.swap_remove(name) else return].changed = @change_time()
    :copy_file(from, to) => @rewrite(to, @contents(from))
    :truncate(name) => @rewrite(name, [])
  }
}

pub fn FakeFolder.write(edit self, name: Str, text: Str) { @apply(:append(name, text)) }

// Returns the steps by which logrotate would rotate a log and keep that many old files.
pub fn rotation(label: Str, kept: Size) -> List<Step> {
  var steps: List<Step> = [:remove(numbered(label, kept))]
  for n in reverse 0..kept {
    steps.push(:rename(numbered(label, n), numbered(label, n + 1)))
  }

  steps + [:create(numbered(label, 0))]
}

fn numbered(label: Str, n: Int) -> Text {
  if n == 0 { "{label}.log" } else { "{label}.log.{n}" }
}

pub fn FakeFolder.rotate(edit self, label: Str, kept: Size) {
  for step in rotation(label, kept) { @apply(step) }
}

// Each step has a time of its own.
fn FakeFolder.change_time(self) -> FileTime { FileTime.from_seconds(@now.seconds(), @step_count) }

// Makes the file if it's missing, with the lowest inode number that's free.
fn FakeFolder.inode_of(edit self, name: Str) -> Int {
  if not @inodes.has(name) {
    in_use = Set.of(@inodes.values() + @held.values())
    var inode = 1
    while in_use.has(inode) { inode += 1 }
    @inodes[name] = inode
    @nodes[inode] = Node { born: @step_count, changed: @change_time(), modified: @now }
  }

  @inodes[name]
}

fn FakeFolder.contents(edit self, name: Str) -> List<u8> {
  inode = @inode_of(name)
  @nodes[inode].bytes
}

fn FakeFolder.rewrite(edit self, name: Str, take bytes: List<u8>) {
  inode = @inode_of(name)
  @nodes[inode] = Node { bytes, born: @nodes[inode].born, changed: @change_time(), modified: @now }
}

fn FakeFolder.let_writer_act(edit self) {
  while not @pending.is_empty() and @rng.chance(@step_chance) {
    @apply(@pending.pop_front() else break)
  }
}

fn FakeFolder.excerpt_of(self, inode: Int, start: Size, end: Size) -> Excerpt {
  node = @nodes[inode]
  size = node.bytes.size
  Excerpt {
    status: Status {
      identity: Identity { device: 0, inode },
      size,
      modified: node.modified,
      changed: node.changed,
    },
    born: if @has_birth_times { node.born } else { none },
    opening: copy node.bytes.first_items(opening_size),
    bytes: copy node.bytes[min(start, size)..min(end, size)],
  }
}

pub FakeFolder is Folder {
  // A name that's added or removed during the listing is left out.
  fn names(edit self) -> Folder.names {
    before = @inodes.keys()
    @let_writer_act()
    :listed(before.filter(name => @inodes.has(name)).sorted())
  }

  fn status(edit self, name: Str) -> Status? fails io.Error {
    @let_writer_act()
    @excerpt_of(try @inodes.get(name), 0, 0).status
  }

  fn excerpt(edit self, name: Str, start: Size, end: Size) -> Excerpt? fails io.Error {
    @let_writer_act()
    if @denied.has(name) { fail io.Error { path: name, reason: :denied } }
    @excerpt_of(try @inodes.get(name), start, end)
  }

  fn hold(edit self, name: Str) -> Handle? fails io.Error {
    @let_writer_act()
    @last_handle += 1
    @held[Handle(@last_handle)] = try @inodes.get(name)
    Handle(@last_handle)
  }

  fn held_excerpt(edit self, handle: Handle, start: Size, end: Size) -> Excerpt? fails io.Error {
    @let_writer_act()
    @excerpt_of(@held[handle], start, end)
  }

  fn keep_only(edit self, handles: Set<Handle>) { @held.retain((handle, _) => handles.has(handle)) }
}
