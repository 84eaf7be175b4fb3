import cores
import system { FakeDisk }

with Fs, Disk, FileInfo, FileControl = FakeDisk.new()

test "only an ordinary file or a free name gets a draft" {
  io.save("file", "old")
  io.make_folders("folder")
  file_details.make_symlink("file", "link")
  expect can_draft("file") and can_draft("free") and can_draft("/dev/shm/free")
  expect not can_draft("link") and not can_draft("folder") and not can_draft("free/")
  expect not can_draft("/dev/null") and not can_draft("/dev/nul")
}

test "a sync that fails while the draft is written fails the save" {
  io.save("out", "old")
  Disk.sync_yielding.answer_next(:failed(:other))
  expect save("out", (edit draft) => {
    draft.append("new")
    _ = tasks.sleep(1s)
    true
  }) fails io.Error { reason: :other, .. }

  expect io.read("out") == "old".bytes
}

test "what's written during and after the early syncs survives a power failure" {
  _ = save("out", (edit draft) => {
    draft.append("ear")
    _ = tasks.sleep(10ms)
    draft.append("ly")
    true
  })

  Disk.restart(each(0..10))
  expect io.read("out") == "early".bytes
}

test "a draft that lost a piece isn't saved, even if its caller carries on" {
  io.save("out", "old")
  expect save("out", (edit draft) => {
    draft.append("one ")
    Disk.write_at.answer_next(:failed(:full))
    draft.append("two ") catch _ {}
    draft.append("three")
    true
  }) fails io.Error { .. }

  expect io.read("out") == "old".bytes and io.list_names(".") == ["out"]
}

test "pieces that several cores add at once are each saved whole" {
  simulate(only: [], () => {
    _ = save("out", (edit draft) => {
      with Output = edit draft {
        cores.map(["aaa", "bb", "c"], piece => {
          Output.add(piece)
          true
        })
      }
    })
  })

  saved = io.read("out")
  expect saved.size == 6 and saved.contains("aaa") and saved.contains("bb") and saved.contains("c")
}

test "the room that was set aside isn't part of the saved file" {
  piece = "x".repeat(growth_bytes / 2 + 1)
  _ = save("out", (edit draft) => {
    for _ in 0..2 { draft.append(piece) }
    true
  })

  expect Disk.reserve called
  expect io.read("out") == (piece + piece).bytes
}
