// The real folder of logs. Every log file is opened here.
import file_details
import io
import unix
import ./folder { Excerpt, Folder, Handle, Identity, Status, opening_size }

pub type LogFolder {
  path: Path,
  opened: io.Folder,
  device: Int,
  max_held: Size,
  held: Map<Handle, io.File> = Map(),
  last_handle: Int = 0,
}
  claim @held.size <= @max_held

pub fn LogFolder.open(path: Path, max_held: Size) -> LogFolder {
  opened = io.Folder.open_to_read(path)
  device = file_details.metadata_of(opened).device
  LogFolder { path, opened, device, max_held }
}

pub LogFolder is Folder {
  fn names(edit self) -> Folder.names {
    @follow_path() catch e { return :failed(e) }
    :listed(@opened.list_names() catch e {
      return if e.reason is :missing { :listed([]) } else { :failed(e) }
    })
  }

  fn status(self, name: Str) -> Status? fails io.Error {
    // The name that a rotation would give next may be too long for any file to have.
    found = file_details.metadata_in(@opened, name) catch io.Error { reason: :invalid, .. } { none }
    metadata = try found
    if metadata.kind is :file { @status_of(metadata) } else { none }
  }

  fn excerpt(self, name: Str, start: Size, end: Size) -> Excerpt? fails io.Error {
    @excerpt_of(try @open_file(name), start, end)
  }

  fn hold(edit self, name: Str) -> Handle? fails io.Error {
    if @held.size >= @max_held { return none }
    file = try @open_file(name)
    @last_handle += 1
    @held[Handle(@last_handle)] = file
    Handle(@last_handle)
  }

  fn held_excerpt(self, handle: Handle, start: Size, end: Size) -> Excerpt? fails io.Error {
    @excerpt_of(@held.get(handle) else panic("a handle was used after it was closed"), start, end)
  }

  fn keep_only(edit self, handles: Set<Handle>) {
    claim every handle: Handle {
      @held.has(handle) == ((old @held).has(handle) and handles.has(handle))
    }

    @held.retain((handle, _) => handles.has(handle))
  }
}

// Moves to a folder that has replaced this one. While there's none, the old one is still followed.
fn LogFolder.follow_path(edit self) {
  @opened = io.Folder.open_to_read(@path) catch io.Error { reason: :missing, .. } { return }
}

fn LogFolder.open_file(self, name: Str) -> io.File? {
  @opened.open(name) catch io.Error { reason: :missing | :link | :not_file | :is_folder, .. } {
    none
  }
}

fn LogFolder.status_of(self, metadata: unix.Metadata) -> Status {
  Status {
    // A reboot can renumber the devices, so the folder's own is always called 0.
    identity: Identity { device: metadata.device ^ @device, inode: metadata.inode },
    size: metadata.size,
    modified: metadata.modified.moment(),
    changed: metadata.changed,
  }
}

fn LogFolder.excerpt_of(self, file: io.File, start: Size, end: Size) -> Excerpt? {
  metadata = file_details.metadata_of(file)
  if metadata.kind is not :file { return none }
  status = @status_of(metadata)

  // The opening is read last, so that it shows if the file was rewritten before the range was read.
  bytes = try file.read_exact(start, max(min(end, status.size) - start, 0))
  opening = try file.read_exact(0, min(status.size, opening_size))
  Excerpt { status, born: birth_time(file), opening, bytes }
}

fn birth_time(file: io.File) -> Int? {
  match FileInfo.id_of(file.handle) {
    :ok(identity) => identity.created
    :unsupported => none
    :failed(reason) => fail file.error(reason)
  }
}
