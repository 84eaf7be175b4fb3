// An all-or-nothing save that several cores can write to, and that goes to the disk as it's
// written. `io.save_with` only syncs at the end, and that takes the disk as long as all the rest of
// a run.
import file_changes
import file_details
import io
import system
import tasks

// The hidden file that takes the output's name once it's complete.
pub type Draft { file: system.FileId, name: Text }

// It's true of an ordinary file or a free name. `io.save_with` knows how to follow a link, and
// what to do with a device or a name among them.
pub fn can_draft(path: Path) -> Bool {
  text = path.display()
  is_among_devices =
    text.starts_with("/sys/") or (text.starts_with("/dev/") and not text.starts_with("/dev/shm/"))
  if is_among_devices or text.ends_with("/") { return false }
  stat = io.stat_no_follow(path) catch _ { return false }
  (stat?.kind else :file) is :file
}

// `fill` also returns the size of what it wrote.
// The file keeps its old contents unless `fill` succeeds, and is durable when this returns.
pub fn save<T: Owned, E>(path: Path, fill: fn(Draft) -> (T, Size) fails E | io.Error) -> T {
  claim if succeeds { file_changes.PendingFile.commit returned _ }

  options = file_changes.SaveOptions { mode: 0o666 }  // That's any new file's, before the umask.
  file_details.with_parent(path, (folder, name) => {
    file_changes.with_uncommitted_file_in(folder, name, options, pending => {
      draft = Draft { file: pending.file, name: path.display() }
      ((result, size), _) = tasks.all(
        () => {
          filled = fill(draft)
          tasks.cancel_siblings()
          filled
        },
        () => draft.sync_until_canceled(),
      )
      draft.cut_to(size)
      pending.commit()
      result
    })
  })
}

// Writes are quicker where the disk has room set aside, so the draft grows this much at a time.
const growth_bytes = 8 << 20

pub fn Draft.write_at(self, at: Size, bytes: [u8]) {
  if Disk.write_at(@file, at, bytes) is :failed(reason) { fail io.Error { path: @name, reason } }

  // The room may not be needed, so it's no failure if there isn't any.
  end = at + bytes.size
  if at / growth_bytes < end / growth_bytes {
    _ = Disk.reserve(@file, end, growth_bytes - end % growth_bytes)
  }
}

fn Draft.cut_to(self, size: Size) {
  if Disk.resize(@file, size) is :failed(reason) { fail io.Error { path: @name, reason } }
}

fn Draft.sync_until_canceled(self) {
  while tasks.sleep(2ms) is :woke {
    // A sync that was left running could hide its failure, or be mistaken for the last one.
    match tasks.uncanceled(forever, () => Disk.sync_yielding(@file, false)) {
      :done => {}
      :failed(reason) => fail io.Error { path: @name, reason }
      else => fail io.Error { path: @name, reason: :other }
    }
  }
}
