// The books on disk: a numbered folder for each entry, which never changes once it has its number.
//
// An entry is built in a staging folder, and then one rename gives it its number. So it appears
// whole, and a reader needs no lock: the entries that it has counted stay as they are.
import codec
import file_trees
import io
import sha256
import ./failures { Damaged, Refused }

// Its contents may be removed, so it has a name that a folder of the user's own wouldn't.
const staging = "staged-entry"
const read_only = 0o444

// A Folder refuses a path with `..` in it, so these can't lead to a numbered entry.
pub spec fn is_staged(path: Str) -> Bool {
  path == "staged-entry" or path.starts_with("staged-entry/")
}

pub type Store { folder: io.Folder }

// Only one process at a time has a Writer. The kernel drops its lock if that process dies.
pub type Writer { pub readonly store: Store, lock: io.Lock }

// A file ends with a line that holds its checksum. That also covers its name and the checksum of
// its parent, so a file that's moved, or is left from another entry, doesn't pass.
pub data Place { parent: Text, name: Text }

pub fn Place.checksum(self, body: [u8]) -> Text {
  var hash = sha256.Sha256.new()
  hash.add("{@parent}\n{@name}\n")
  hash.add(body)
  codec.hex(hash.digest())
}

fn seal_line(checksum: Str) -> Text { "\n\{\"sha256\":\"{checksum}\"}\n" }

fn Place.seal(self, body: [u8]) -> Text { seal_line(@checksum(body)) }

const seal_size = Place { parent: "", name: "" }.seal([]).size

// A file as it was found. Nothing counts as wrong with it until it's unsealed.
pub type SealedFile { path: Text, contents: Contents }

type Contents = missing | unreadable(io.Error) | bytes(List<u8>)

fn Store.sealed_file(self, entry: Str, name: Str) -> SealedFile {
  path = "{entry}/{name}"
  contents = Contents.bytes(@folder.read(path)) catch e {
    if e.reason is :missing { Contents.missing } else { Contents.unreadable(e) }
  }

  SealedFile { path, contents }
}

// The file without its last line, which has to have the right checksum for this place. It's none if
// the file is missing.
pub fn SealedFile.unseal(take self, place: Place) -> List<u8>? {
  var body = match take @contents {
    :missing => return none
    :unreadable(e) => fail e
    :bytes(bytes) => bytes
  }

  seal = body.split_off(body.size - min(seal_size, body.size))
  if seal != place.seal(body).bytes {
    fail Damaged { message: "{@path} doesn't match its checksum" }
  }

  body
}

// Whether its last line has one of these checksums, whatever comes before that.
pub fn SealedFile.has_checksum_among(self, checksums: [Text]) -> Bool {
  @contents is :bytes(bytes) and checksums.any(checksum => bytes.ends_with(seal_line(checksum)))
}

fn entry_name(number: Int) -> Text { number.zero_pad(6) }

fn entry_number(name: Str) -> Int? {
  number = try name.to_int()
  if number >= 1 and entry_name(number) == name { number } else { none }
}

// An init that fails may leave an empty folder, which counts the same as none.
pub fn no_books() -> Refused {
  Refused { message: "there are no books in this folder: start with init" }
}

pub fn open_to_read(path: Path) -> Store {
  folder = io.Folder.open_to_read(path) catch io.Error { reason: :missing, .. } { fail no_books() }
  Store { folder }
}

// Waits for any other writer to finish.
pub fn open_to_write(path: Path) -> Writer {
  folder = io.Folder.open_to_edit(path) catch io.Error { reason: :missing, .. } { fail no_books() }
  lock = folder.lock()
  Writer { store: Store { folder }, lock }
}

// Makes the folder, for its owner alone, unless it's there already. `first` is where the first
// entry's file goes.
pub fn create(path: Path, first: Place) -> Writer {
  io.make_private_folders(path)
  writer = open_to_write(path)
  if writer.store.has_other_files(first) {
    fail Refused { message: "new books need an empty folder" }
  }

  writer
}

fn Store.has_other_files(self, first: Place) -> Bool {
  names = @folder.list_names()
  if names == [staging] { return not @is_interrupted_init(first) }
  not names.all(name => name == staging or entry_number(name) is not none)
}

// With no entry beside it, the staging folder's name doesn't show that this program made it.
fn Store.is_interrupted_init(self, first: Place) -> Bool {
  if @folder.stat(staging)?.kind != :folder { return false }
  for file in @folder.list(staging) {
    is_expected = file.name == first.name or file_trees.is_unfinished(file.name)
    if file.stat.kind != :file or not is_expected { return false }
  }

  _ = @read_staged(first) catch Damaged(_) { return false }
  true
}

pub fn Store.entry_count(self) -> Int {
  count = @folder.list_names().filter_map(name => entry_number(name)).max() else 0

  // A writer may have been killed between its rename and its sync, and a power cut mustn't take
  // back an entry that someone has been shown.
  @folder.sync()
  count
}

pub fn Store.read(self, number: Int, place: Place) -> List<u8> {
  @sealed_file(entry_name(number), place.name).unseal(place)
    else fail Damaged { message: "{entry_name(number)}/{place.name} is missing" }
}

pub fn Store.staged_file(self, name: Str) -> SealedFile { @sealed_file(staging, name) }

pub fn Store.read_staged(self, place: Place) -> List<u8>? { @staged_file(place.name).unseal(place) }

// Even an empty or damaged staging folder counts.
pub fn Store.has_staging_folder(self) -> Bool { @folder.exists(staging) }

pub fn Writer.discard(self) { @store.folder.remove_tree(staging) }

// Starts an entry with nothing staged.
pub fn Writer.begin(self) {
  @discard()
  @store.folder.make_folders(staging)
}

// The file is durable when this returns, and is never seen half written.
pub fn Writer.stage(self, place: Place, body: [u8]) {
  path = "{staging}/{place.name}"
  @store.folder.remove(path, durable: false)
  @store.folder.save_new(path, concat([body, place.seal(body)]), mode: read_only)
}

// Adds the staged files with these names to the books, all at once.
pub fn Writer.commit(self, number: Int, names: [Text]) {
  // A run that was killed during a save leaves its temporary file.
  for name in @store.folder.list_names(staging) {
    if not names.has(name) {
      @store.folder.remove_tree("{staging}/{name}", durable: false)
    }
  }

  @store.folder.sync(staging)
  @store.folder.rename_new(staging, entry_name(number))
}
