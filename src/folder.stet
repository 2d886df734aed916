// A database's folder, held open. Its path may come to lead to another database at any moment, as
// when a backup is moved in, so its files are only reached through the open folder.
import cli
import file_details
import io
import system

// The files of a database. The log library adds the numbers to the name that it's given.
pub const log_name = "database"
pub const log_files: List<Text> = ["{log_name}.0", "{log_name}.1"]
pub const count_file = "commit-count"

// In a Path, a final `/.` turns into a marker once a name is added to it. With a slash after it
// here, it's dropped instead.
pub fn folder_path(database: cli.File) -> Path {
  given = database.setting()
  if given.ends_with("/.") { "{given}/" } else { database.path() }
}

pub type Folder { pub readonly path: Path, opened: io.Folder }

pub fn Folder.open_or_create(path: Path) -> Folder {
  Folder { path, opened: io.Folder.open_or_create(path) }
}

pub fn Folder.open_to_read(path: Path) -> Folder {
  Folder { path, opened: io.Folder.open_to_read(path) }
}

// Its path still leads to it.
pub fn Folder.is_in_place(self) -> Bool {
  found = io.stat(@path) else return false
  @opened.stat() is some(own) and own.is_same_file(found)
}

pub fn Folder.lock_whole(self, shared: Bool = false) -> io.Lock { @opened.lock(shared: shared) }

// Returns none if there's no such file.
pub fn Folder.file(self, name: Str) -> io.File? {
  @opened.open(@follow(name)) catch io.Error { reason: :missing, .. } { return none }
}

pub fn Folder.has_no_database_files(self) -> Bool {
  log_files.all(name => @file(name) is none) and @file(count_file) is none
}

pub fn Folder.save(self, name: Str, contents: [u8]) { @opened.save(name, contents) }

// An open folder follows no links, so this returns the target if `name` is one. That only works for
// a plain relative name, such as `log` or `old/log`. Opening fails if the target is absolute, has
// `.` or `..` in it, or goes through another link.
fn Folder.follow(self, name: Str) -> Text {
  target = file_details.link_target_in(@opened, name) catch _ { return name }
  system.decode_file_name(target)
}

// The log only takes a path. Under `with Disk = folder`, that path leads to the open folder.
pub Folder is Disk {
  forward open_like,
    open_to_change,
    open_above,
    save_target,
    draft,
    draft_in_turn,
    draft_like,
    create_to_replace,
    publish,
    copy_range,
    read_at,
    read_at_yielding,
    write_at,
    sync,
    sync_yielding,
    resize,
    reserve,
    truncate_and_reopen,
    size,
    stat_file,
    lock,
    is_locked,
    sync_parent,
    unlink,
    keep_open,
    free_space,
    close,
    real_path

  fn open(self, at: system.At, mode: system.OpenMode, access: system.FileAccess) -> Disk.open {
    :path(path) = at else return Disk.open(at, mode, access)
    name = path.display().strip_prefix(@path.display()) else return :failed(:denied)
    Disk.open(@opened.handle.below(@follow(name.trim_chars("/"))), mode, access)
  }
}
