// The files in a production's folder. No other module reads or writes any.
import codec
import error
import file_changes
import io
import json
import sha256
import ./cue { Cue }
import ./profile { Profile }
import ./rig { Rig }
import ./show { CueName, Show }

const rig_file: Path = "rig.json"
const show_file: Path = "show.json"
const drafts_folder: Path = "drafts"
pub const page_extension: Literal = ".txt"

// A file's name can have 255 bytes, and .cue or .tmp takes four.
const max_stem_bytes = 251

// Whatever follows the marker /./ in a path has to stay inside the folder before it. A path that
// isn't valid names no file at all.
pub spec fn is_in_drafts(path: Path) -> Bool {
  opaque
  path.bytes == "drafts"
    or path.bytes == "drafts/"
    or path.bytes.starts_with("drafts/./")
    or not path.is_valid()
}

pub fn load_rig() -> Rig {
  claim if succeeds {
    any io.read(path, _) returned contents {
      path.bytes == rig_file.bytes and json.means_strictly(json.unmarked(contents), result)
    }
  }

  json.decode_strict<Rig>(io.read(rig_file)) catch json.Error(e) {
    fail error.other("rig.json: {e}")
  }
}

pub fn load_show() -> Show {
  // A file that can't be read is never taken for an empty show.
  claim before io.read(path, _) { path.bytes == show_file.bytes }
  claim if succeeds {
    (any io.read(_, _) returned contents { show.is_in_file(result, contents) })
      or (io.read failed io.Error { reason: :missing, .. } and result.cues.is_empty())
  }

  contents = io.read(show_file) catch io.Error { reason: :missing, .. } { return read_show(none) }
  read_show(contents)
}

// This reads the show again, to keep what else has changed in it while the editor was open.
pub fn save_cue(name: CueName, passed: Cue) {
  // It writes the show file and no other, and doesn't succeed unless that's been done.
  claim never uses files except [io.update]
  claim before io.update(path) { path.bytes == show_file.bytes }
  claim io.update.calls.size <= 1
  claim if succeeds { io.update returned _ }

  io.update(show_file, contents => {
    // The new file has this cue under this name, and every other cue as it was in the old one.
    claim if succeeds {
      any was: Show, now: Show {
        show.is_in_file(was, contents)
          and show.is_in_file(now, result)
          and show.has_only_changed(was, now, name, passed)
      }
    }

    var saved = read_show(contents)
    saved.put(name, passed)
    saved.file_text().into_bytes()
  })
}

fn read_show(contents: [u8]?) -> Show {
  Show.read(contents) catch e { fail error.other("show.json: {e}") }
}

// Keeps out other sittings for as long as the result is held, so that two can't share a draft.
pub fn lock_drafts() -> io.Lock {
  io.make_folders(drafts_folder)
  io.lock("drafts/", 0s) catch io.Error { reason: :busy, .. } {
    fail error.other("another cue is being edited in this folder")
  }
}

// The name is encoded, since a cue's may have a slash in it. If that's too long for a file, it's
// cut short, and a digest after a + keeps it apart from every other name.
fn file_stem(name: CueName) -> Text {
  encoded = name.percent_encode()
  if encoded.size <= max_stem_bytes { return encoded }
  digest = "+{codec.hex(sha256.sha256(name))}"
  encoded.first_bytes(max_stem_bytes - digest.size) + digest
}

pub fn draft_file(name: CueName) -> Path {
  claim is_in_drafts(result)

  "{drafts_folder}/{file_stem(name)}.cue"
}

// Fails if this disk ignores case, and would give the cue a draft or a folder that's another cue's.
pub fn check_files_are_own(name: CueName) {
  entries = io.list_names(drafts_folder)
  for ending in [".cue", ".tmp"] {
    own = file_stem(name) + ending
    other = entries.first_where(entry => entry.equals_no_case_ascii(own)) else continue
    if not entries.has(own) and io.exists("{drafts_folder}/{own}") {
      fail error.other(
        "this disk takes {own} for {other}, so first finish that cue, or move it out of drafts/"
      )
    }
  }
}

pub fn load_draft(name: CueName) -> Profile? {
  contents = io.read(draft_file(name)) catch io.Error { reason: :missing, .. } { return none }
  Profile.read(contents.utf8_lossy())
}

pub fn save_draft(name: CueName, draft: Profile) { io.save(draft_file(name), draft.text()) }

pub fn remove_draft(name: CueName) { io.remove(draft_file(name)) }

// The page that's open in the editor has a random name. So each cue has a folder for it, which says
// whose it was if the program is killed.
pub fn editor_folder(name: CueName) -> Path {
  claim is_in_drafts(result)

  "{drafts_folder}/{file_stem(name)}.tmp"
}

fn page_file(name: CueName, page: Str) -> Path {
  claim is_in_drafts(result)

  "{drafts_folder}/{file_stem(name)}.tmp/{page}"
}

pub fn make_editor_folder(name: CueName) { io.make_folders(editor_folder(name)) }

// The folder stays if it has a page in it, or a file of the editor's own, such as vim's swap file.
pub fn tidy_editor_folder(name: CueName) {
  _ = file_changes.remove_temps(editor_folder(name))
  _ = io.remove_folder_if_empty(editor_folder(name))
}

// Returns the names of the pages that are still in the cue's folder, oldest first.
pub fn left_pages(name: CueName) -> List<Text> {
  entries = io.list(editor_folder(name)) catch io.Error { reason: :missing, .. } { return [] }

  // This is how `user.any_editor` names a page. Other files are the editor's or the operator's.
  entries
    .filter(
      entry => entry.name.starts_with("tmp-") and entry.name.ends_with("-draft{page_extension}")
    )
    .sorted_by(entry => entry.stat.modified)
    .map(entry => entry.name)
}

pub fn load_page(name: CueName, page: Str) -> Profile {
  Profile.read(io.read(page_file(name, page)).utf8_lossy())
}

// Makes a draft of a page that an editor has left behind. If the draft is the newer of the two,
// either may have work that the other lacks, so this fails and leaves both.
pub fn adopt_page(name: CueName, page: Str) {
  (from, to) = (page_file(name, page), draft_file(name))
  if io.stat(from) is some(left) and io.stat(to) is some(draft) and draft.modified > left.modified {
    fail error.other(
      "{to.display()} was changed after {from.display()}, so delete the one that you don't want"
    )
  }

  io.rename(from, to)
}

pub fn remove_page(name: CueName, page: Str) { io.remove(page_file(name, page)) }
