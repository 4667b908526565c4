// The cues that have passed, as show.json holds them.
import json { Json }
import ./cue { Cue }

pub type CueName = Text
  where is_cue_name(it), "can't be blank, or have a space at either end or a control character"

pub type Show { pub readonly cues: Map<CueName, Cue> }

pub Show is Json { is_saved = true }

fn is_cue_name(name: Str) -> Bool {
  not name.is_empty()
    and name == name.trim()
    and not name.chars.any(char => char.is_unsafe_to_print())
}

// Whether this is the show that the file holds. A missing file holds no cues.
pub spec fn is_in_file(saved: Show, contents: [u8]?) -> Bool {
  if contents is some(text) {
    json.means_as_saved(json.unmarked(text), saved)
  } else {
    saved.cues.is_empty()
  }
}

// Whether `now` has this cue under this name, and is otherwise the same as `was`.
pub spec fn has_only_changed(was: Show, now: Show, name: CueName, passed: Cue) -> Bool {
  now.cues.get(name) == passed
    and every other: CueName { other == name or now.cues.get(other) == was.cues.get(other) }
}

// Reads the show file's contents, which are none until the first cue is saved.
pub fn Show.read(contents: [u8]?) -> Show fails json.Error {
  claim if succeeds { is_in_file(result, contents) }

  if contents is some(saved) { json.decode_saved<Show>(saved) } else { Show { cues: Map() } }
}

pub fn Show.put(edit self, name: CueName, passed: Cue) {
  claim has_only_changed(old self, self, name, passed)

  @cues[name] = passed
}

pub fn Show.file_text(self) -> Text {
  // What's written reads back as this very show.
  claim Show.read(result.bytes) returns again and again.cues == @cues
  claim is_in_file(self, result.bytes)

  json.pretty(json.encode(self)) + "\n"
}
