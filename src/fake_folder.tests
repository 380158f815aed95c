// A folder in memory. Unlike std's fake disk, it reuses inode numbers at once, as ext4 does, and
// lets a writer act in the middle of what the follower is doing.
import gzip
import io
import random
import system { FileTime }
import ./folder { Excerpt, Folder, Handle, Identity, Status, opening_size }

// One system call by the writer or by the program that rotates the logs.
pub type Step =
  | create(Text)
  | append(Text, Text)
  | rename(Text, Text)
  | remove(Text)
  | copy_file(Text, Text)
  | truncate(Text)
  | pack(Text, Text)  // It writes the first file, gzipped, to the second, with the first's time.
  | pack_half(Text, Text)

// Where and when a run of bytes was begun. It stays with them when they're renamed or copied, and a
// file that's truncated gets a new one.
pub data Origin { name: Text, step: Int }

// A log's files at one moment. Those that are neither named nor held have gone.
pub data Truth { step: Int, written: Map<Origin, Text>, named: Set<Origin>, held: Set<Origin> }

pub fn Truth.can_reach(self, origin: Origin) -> Bool { @named.has(origin) or @held.has(origin) }

pub data Node {
  bytes: List<u8> = [],
  origin: Origin,
  born: Int,
  changed: FileTime,
  modified: Moment,
}

pub shared type FakeFolder {
  pub has_birth_times: Bool = true,
  pub now: Moment = Moment.epoch(),
  pub step_time: Duration = 0s,  // how far each step moves the clock
  pub denied: List<Text> = [],
  // These steps happen by themselves, a few at a time, during the follower's calls.
  pub pending: Deque<Step> = Deque(),
  pub step_chance: F64 = 0.3,
  pub rng: random.Rng = random.new(1),
  pub inodes: Map<Text, Int> = Map(),
  pub nodes: Map<Int, Node> = Map(),
  pub held: Map<Handle, Int> = Map(),
  pub last_handle: Int = 0,
  pub step_count: Int = 0,
  pub written: Map<Origin, Text> = Map(),  // all that was ever appended, from the oldest
}

pub fn FakeFolder.apply(edit self, step: Step) {
  @step_count += 1
  @now += @step_time
  match step {
    :create(name) => _ = @inode_of(name)
    :append(name, text) => {
      node = @node_of(name)
      @written[node.origin].add(text)
      @rewrite(name, node.bytes + text.bytes, node.origin)
    }
    :rename(from, to) => {
      inode = @inodes.swap_remove(from) else return
      @inodes[to] = inode
      @nodes[inode].changed = @change_time()
    }
    :remove(name) => @nodes[@inodes.swap_remove(name) else return].changed = @change_time()
    :copy_file(from, to) => {
      node = @node_of(from)
      @rewrite(to, node.bytes, node.origin)
    }
    :pack(from, to) => {
      node = @node_of(from)
      @rewrite(to, gzip.compress(node.bytes), node.origin)
      @nodes[@inodes[to]].modified = node.modified
    }
    :pack_half(from, to) => {
      node = @node_of(from)
      packed = gzip.compress(node.bytes)
      @rewrite(to, copy packed[..packed.size / 2], node.origin)
    }
    :truncate(name) => @rewrite(name, [], @begin(name))
  }
}

pub fn FakeFolder.write(edit self, name: Str, text: Str) { @apply(:append(name, text)) }

// Adds bytes that needn't be text, and that the log's truth leaves out.
pub fn FakeFolder.write_bytes(edit self, name: Str, bytes: [u8]) {
  @step_count += 1
  node = @node_of(name)
  @rewrite(name, node.bytes + bytes, node.origin)
}

// Returns the steps by which logrotate would rotate a log and keep that many old files.
pub fn rotation(label: Str, kept: Size) -> List<Step> {
  var steps: List<Step> = [:remove(numbered(label, kept))]
  for n in reverse 0..kept {
    steps.push(:rename(numbered(label, n), numbered(label, n + 1)))
  }

  steps + [:create(numbered(label, 0))]
}

fn numbered(label: Str, n: Int) -> Text {
  if n == 0 { "{label}.log" } else { "{label}.log.{n}" }
}

pub fn FakeFolder.rotate(edit self, label: Str, kept: Size) {
  for step in rotation(label, kept) { @apply(step) }
}

// Each step has a time of its own.
fn FakeFolder.change_time(self) -> FileTime { FileTime.from_seconds(@now.seconds(), @step_count) }

// Makes the file if it's missing, with the lowest inode number that's free.
fn FakeFolder.inode_of(edit self, name: Str) -> Int {
  if not @inodes.has(name) {
    in_use = Set.of(@inodes.values() + @held.values())
    var inode = 1
    while in_use.has(inode) { inode += 1 }
    @inodes[name] = inode
    origin = @begin(name)
    changed = @change_time()
    born = changed.to_nanos() else panic("it's before 2262")
    @nodes[inode] = Node { origin, born, changed, modified: @now }
  }

  @inodes[name]
}

fn FakeFolder.node_of(edit self, name: Str) -> Node {
  inode = @inode_of(name)
  @nodes[inode]
}

fn FakeFolder.rewrite(edit self, name: Str, take bytes: List<u8>, take origin: Origin) {
  inode = @inode_of(name)
  @nodes[inode] = Node {
    bytes,
    origin,
    born: @nodes[inode].born,
    changed: @change_time(),
    modified: @now,
  }
}

fn FakeFolder.begin(edit self, name: Str) -> Origin {
  origin = Origin { name, step: @step_count }
  @written[origin] = ""
  origin
}

// Returns what there is to know of the files that were begun under this name. Only `handles` count
// as held, since one that was opened on the wrong file stays open for a while too.
pub fn FakeFolder.truth(self, name: Str, handles: [Handle]) -> Truth {
  var written = copy @written
  written.retain((origin, _) => origin.name == name)
  Truth {
    step: @step_count,
    written,
    named: @origins_of(@inodes.values(), name),
    held: @origins_of(handles.map(handle => @held[handle]), name),
  }
}

pub fn FakeFolder.origin_of(self, name: Str) -> Origin { @nodes[@inodes[name]].origin }

fn FakeFolder.origins_of(self, inodes: [Int], name: Str) -> Set<Origin> {
  Set.of(inodes.map(inode => copy @nodes[inode].origin).filter(origin => origin.name == name))
}

fn FakeFolder.let_writer_act(edit self) {
  while not @pending.is_empty() and @rng.chance(@step_chance) {
    @apply(@pending.pop_front() else break)
  }
}

fn FakeFolder.excerpt_of(self, inode: Int, start: Size, end: Size) -> Excerpt {
  node = @nodes[inode]
  size = node.bytes.size
  Excerpt {
    status: Status {
      identity: Identity { device: 0, inode },
      size,
      modified: node.modified,
      changed: node.changed,
    },
    born: if @has_birth_times { node.born } else { none },
    opening: copy node.bytes.first_items(opening_size),
    bytes: copy node.bytes[min(start, size)..min(end, size)],
  }
}

pub FakeFolder is Folder {
  // A name that's added or removed during the listing is left out.
  fn names(edit self) -> Folder.names {
    before = @inodes.keys()
    @let_writer_act()
    :listed(before.filter(name => @inodes.has(name)).sorted())
  }

  fn status(edit self, name: Str) -> Status? fails io.Error {
    @let_writer_act()
    @excerpt_of(try @inodes.get(name), 0, 0).status
  }

  fn excerpt(edit self, name: Str, start: Size, end: Size) -> Excerpt? fails io.Error {
    @let_writer_act()
    if @denied.has(name) { fail io.Error { path: name, reason: :denied } }
    @excerpt_of(try @inodes.get(name), start, end)
  }

  fn hold(edit self, name: Str) -> Handle? fails io.Error {
    @let_writer_act()
    @last_handle += 1
    @held[Handle(@last_handle)] = try @inodes.get(name)
    Handle(@last_handle)
  }

  fn held_excerpt(edit self, handle: Handle, start: Size, end: Size) -> Excerpt? fails io.Error {
    @let_writer_act()
    @excerpt_of(@held[handle], start, end)
  }

  fn keep_only(edit self, handles: Set<Handle>) { @held.retain((handle, _) => handles.has(handle)) }
}
