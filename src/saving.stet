// An all-or-nothing save that several cores can write to, and that goes to the disk as it's
// written. `io.save_with` only syncs at the end, and that takes the disk as long as all the rest of
// a run.
import file_changes
import file_details
import io
import system
import tasks

// The hidden file that takes the output's name once it's complete. Only the draft chooses where a
// piece goes, so a caller can't leave a hole or write over one.
pub locked type Draft {
  file: system.FileId,
  name: Text,
  size: Size = 0,
  lost_a_piece: Bool = false,
}

// A draft provides this to the cores that write it.
pub port Output {
  add(bytes: [u8]) fails io.Error
}

pub Draft is Output {
  fn add(edit self, bytes: [u8]) fails io.Error { @append(bytes) }
}

// It's true of an ordinary file or a free name. `io.save_with` knows how to follow a link, and
// what to do with a device or a name among them.
pub fn can_draft(path: Path) -> Bool {
  text = path.display()
  is_among_devices =
    text.starts_with("/sys/") or (text.starts_with("/dev/") and not text.starts_with("/dev/shm/"))
  if is_among_devices or text.ends_with("/") { return false }
  stat = io.stat_no_follow(path) catch _ { return false }
  (stat?.kind else :file) is :file
}

// Whether saves to these two paths would go to one file, which needn't exist yet.
pub fn would_collide(first: Path, second: Path) -> Bool {
  // It only looks, though `with_parent` counts as editing.
  claim never uses files except [files.read, file_details.with_parent]

  match (io.stat(first), io.stat(second)) {
    (some(one), some(other)) => one.kind is :file and one.is_same_file(other)
    (none, none) => place_of(first) is some(place) and place_of(second) == place
    else => false
  }
}

// A name in the folder that `device` and `inode` identify.
type Place { device: Int, inode: Int, name: Text }

// Where a save would create its file. It's none if the save couldn't get there, and would say so.
fn place_of(path: Path) -> Place? {
  file_details.with_parent(file_details.resolve_link(path), (folder, name) => {
    stat = folder.stat() else return none
    Place { device: stat.device, inode: stat.inode, name }
  }) catch e {
    if e.reason is not :missing | :not_folder | :denied { fail io.error(path, e.reason) }
    none
  }
}

// Saves the pieces that `fill` adds to the draft. The file keeps its old contents unless `fill`
// succeeds, and is durable when this returns.
pub fn save<T: Owned, E>(path: Path, fill: fn(edit Draft) -> T fails E | io.Error) -> T {
  claim if succeeds { file_changes.PendingFile.commit returned _ }

  // It only commits once `fill` and the early syncs have succeeded, and no piece was lost.
  claim before file_changes.PendingFile.commit(_) {
    fill_while_syncing returned _ and last Draft.finish(draft) returned _ and not draft.lost_a_piece
  }

  options = file_changes.SaveOptions { mode: 0o666 }  // That's any new file's, before the umask.
  file_details.with_parent(path, (folder, name) => {
    file_changes.with_uncommitted_file_in(folder, name, options, pending => {
      var draft = Draft { file: pending.file, name: path.display() }
      result = fill_while_syncing(edit draft, fill)
      draft.finish()
      pending.commit()
      result
    })
  })
}

fn fill_while_syncing<T: Owned, E>(
  edit draft: Draft,
  fill: fn(edit Draft) -> T fails E | io.Error,
) -> T {
  claim if succeeds { sync_until_canceled returned _ }

  (file, name) = (draft.file, copy draft.name)
  (result, _) = tasks.all(
    () => {
      filled = fill(edit draft)
      tasks.cancel_siblings()
      filled
    },
    () => sync_until_canceled(file, name),
  )
  result
}

// Writes are quicker where the disk has room set aside, so the draft grows this much at a time.
const growth_bytes = 8 << 20

fn Draft.append(edit self, bytes: [u8]) fails io.Error {
  // A piece is written straight after the one before, or else the draft remembers losing it.
  claim before Disk.write_at(file, at, data) {
    file == old @file and at == old @size and data == bytes
  }

  claim if succeeds {
    Disk.write_at returned :done and @size == old @size + bytes.size
  }

  claim @lost_a_piece == (fails or old @lost_a_piece) and @file == old @file

  // The room that's set aside is past all that has been written.
  claim before Disk.reserve(_, from, _) { from == old @size + bytes.size }

  at = @size
  if Disk.write_at(@file, at, bytes) is :failed(reason) {
    @lost_a_piece = true
    fail io.Error { path: @name, reason }
  }

  // The room may not be needed, so it's no failure if there isn't any.
  @size += bytes.size
  if at / growth_bytes < @size / growth_bytes {
    _ = Disk.reserve(@file, @size, growth_bytes - @size % growth_bytes)
  }
}

// Gives back the room that wasn't needed.
fn Draft.finish(self) fails io.Error {
  claim if succeeds {
    not @lost_a_piece and Disk.resize(@file, @size) returned :done
  }

  if @lost_a_piece { fail io.Error { path: @name, reason: :other } }
  if Disk.resize(@file, @size) is :failed(reason) { fail io.Error { path: @name, reason } }
}

fn sync_until_canceled(file: system.FileId, name: Str) {
  // No failed sync is passed over, since a later one wouldn't report it again.
  claim if succeeds {
    every Disk.sync_yielding(_, _) returned answer { answer is :done }
  }

  while tasks.sleep(2ms) is :woke {
    // A sync that was left running could hide its failure, or be mistaken for the last one.
    match tasks.uncanceled(forever, () => Disk.sync_yielding(file, false)) {
      :done => {}
      :failed(reason) => fail io.Error { path: name, reason }
      else => fail io.Error { path: name, reason: :other }
    }
  }
}
