import system { FakeDisk }

with Fs, Disk, FileInfo, FileControl = FakeDisk.new()

const note = Place { parent: "parent", name: "note" }

fn staged_note() -> Writer {
  writer = create("books", note)
  writer.begin()
  writer.stage(note, "hello")
  writer
}

test "a staged file joins the books only at the commit" {
  writer = staged_note()
  expect writer.store.entry_count() == 0
  expect writer.store.read_staged(note) == "hello".bytes

  writer.stage(Place { ..note, name: "leftover" }, "")
  writer.commit(1, ["note"])
  expect writer.store.entry_count() == 1
  expect writer.store.read(1, note) == "hello".bytes
  expect writer.store.read_staged(note) is none
  expect io.list_names("books/000001") == ["note"]
}

test "a commit never replaces an entry" {
  writer = staged_note()
  writer.commit(1, ["note"])
  writer.begin()
  writer.stage(note, "changed")
  expect writer.commit(1, ["note"]) fails io.Error { reason: :exists, .. }
  expect writer.store.read(1, note) == "hello".bytes
}

test "a file that's changed or cut short is noticed" {
  writer = staged_note()
  var file = copy Fs.files["books/staged-entry/note"]
  at = each(0..file.size)
  if each(true, false) { file[at] ^= 1 } else { file.truncate(at) }
  Fs.files["books/staged-entry/note"] = file
  expect writer.store.read_staged(note) fails Damaged { .. }
}

test "a file that belongs to another entry is noticed" {
  expect staged_note().store.read_staged(Place { ..note, parent: "other" }) fails Damaged { .. }
}

test "new books aren't made among other files" {
  Fs.files["books/letter.txt"] = []
  expect create("books", note) fails Refused { .. }
}
