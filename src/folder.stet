// A database's folder, held open. Its path may come to lead to another database at any moment, as
// when a backup is moved in, so its files are only reached through the open folder.
import file_details
import io
import system

pub type Folder { pub readonly path: Path, opened: io.Folder }

pub fn Folder.open_or_create(path: Path) -> Folder {
  Folder { path, opened: io.Folder.open_or_create(path) }
}

pub fn Folder.open_to_read(path: Path) -> Folder {
  Folder { path, opened: io.Folder.open_to_read(path) }
}

// Its path still leads to it.
pub fn Folder.is_in_place(self) -> Bool {
  found = io.stat(@path) else return false
  @opened.stat() is some(own) and own.is_same_file(found)
}

pub fn Folder.lock_whole(self, shared: Bool = false) -> io.Lock { @opened.lock(shared: shared) }

// Returns none if there's no such file.
pub fn Folder.file(self, name: Str) -> io.File? {
  @opened.open(@follow(name)) catch io.Error { reason: :missing, .. } { return none }
}

pub fn Folder.save(self, name: Str, contents: [u8]) { @opened.save(name, contents) }

// An open folder follows no links, but a file may be a link to another one below the folder.
fn Folder.follow(self, name: Str) -> Text {
  target = file_details.link_target_in(@opened, name) catch _ { return name }
  system.decode_file_name(target)
}

// The log only takes a path. Under `with Disk = folder`, that path leads to the open folder.
pub Folder is Disk {
  forward open_like,
    open_to_change,
    open_above,
    save_target,
    draft,
    draft_in_turn,
    draft_like,
    create_to_replace,
    publish,
    copy_range,
    read_at,
    read_at_yielding,
    write_at,
    sync,
    sync_yielding,
    resize,
    reserve,
    truncate_and_reopen,
    size,
    stat_file,
    lock,
    is_locked,
    sync_parent,
    unlink,
    keep_open,
    free_space,
    close,
    real_path

  fn open(self, at: system.At, mode: system.OpenMode, access: system.FileAccess) -> Disk.open {
    :path(path) = at else return Disk.open(at, mode, access)
    name = path.display().strip_prefix(@path.display()) else return :failed(:denied)
    Disk.open(@opened.handle.below(@follow(name.trim_chars("/"))), mode, access)
  }
}
