// Helpers that write the books' files by hand, as an older version or a bug may have.
import json
import server/scenarios { read_file, write_file }
import ./bureau { payroll }
import ./samples { entry_of }
import ./store { Place }

// Each path is relative to the books' folder.
pub fn put(path: Str, body: Str, checksum: Str) {
  write_file("books/{path}", "{body}\n\{\"sha256\":\"{checksum}\"}\n")
}

pub data Parts { body: Text, checksum: Text }

pub fn parts_of(path: Str) -> Parts {
  file = read_file("books/{path}") else panic("the books have {path}")
  lines = file.lines()
  Parts { body: lines[0], checksum: json.parse(lines[1]).at("sha256").text() }
}

// Writes a file with a good checksum, which builds on that of the entry in `parent_folder`.
fn put_sealed(folder: Str, name: Str, body: Str, parent_folder: Str) {
  place = Place { parent: parts_of("{parent_folder}/entry.jsonl").checksum, name }
  put("{folder}/{name}", body, place.checksum(body))
}

// Changes a month's file or the payslips in an entry, and gives it a good checksum.
pub fn rewrite(entry: Str, name: Str, from: Str, to: Str) {
  original = parts_of("{entry}/{name}").body
  expect original.contains(from)
  put_sealed(entry, name, original.replace(from, to), parent_folder: entry)
}

// Stages this as the next entry.
pub fn stage_json(body: Str) {
  latest = payroll("history").lines().count(line => line.starts_with("Entry "))
  put_sealed("staged-entry", "entry.jsonl", body, parent_folder: latest.zero_pad(6))
}

// Stages the changes with none of today's checks.
pub fn stage_unchecked(label: Str, changes: Str) {
  stage_json(json.encode(entry_of(label, changes)))
}
