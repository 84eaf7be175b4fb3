import system { FakeDisk }

with Fs, Disk, FileInfo, FileControl = FakeDisk.new()

test "only an ordinary file or a free name gets a draft" {
  io.save("file", "old")
  io.make_folders("folder")
  file_details.make_symlink("file", "link")
  expect can_draft("file") and can_draft("free") and can_draft("/dev/shm/free")
  expect not can_draft("link") and not can_draft("folder") and not can_draft("free/")
  expect not can_draft("/dev/null") and not can_draft("/dev/nul")
}

test "a sync that fails while the draft is written fails the save" {
  io.save("out", "old")
  Disk.sync_yielding.answer_next(:failed(:other))
  expect save("out", draft => {
    draft.write_at(0, "new")
    _ = tasks.sleep(1s)
    (true, 3)
  }) fails io.Error { reason: :other, .. }

  expect io.read("out") == "old".bytes
}

test "what's written during and after the early syncs survives a power failure" {
  _ = save("out", draft => {
    draft.write_at(0, "ear")
    _ = tasks.sleep(10ms)
    draft.write_at(3, "ly")
    (true, 5)
  })

  Disk.restart(each(0..10))
  expect io.read("out") == "early".bytes
}
