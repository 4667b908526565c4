// The cues that have passed, as show.json holds them.
import json { Json }
import ./cue { Cue }

pub type CueName = Text
  where is_cue_name(it), "can't be blank, or have a space at either end or a control character"

pub type Show { pub readonly cues: Map<CueName, Cue> }

pub Show is Json { is_saved = true }

fn is_cue_name(name: Str) -> Bool {
  not name.is_empty()
    and name == name.trim()
    and not name.chars.any(char => char.is_unsafe_to_print())
}

// Reads the show file's contents, which are none until the first cue is saved.
pub fn Show.read(contents: [u8]?) -> Show fails json.Error {
  if contents is some(saved) { json.decode_saved<Show>(saved) } else { Show { cues: Map() } }
}

pub fn Show.put(edit self, name: CueName, passed: Cue) {
  claim @cues.get(name) == passed
  claim every other: CueName { other == name or @cues.get(other) == (old @cues).get(other) }

  @cues[name] = passed
}

pub fn Show.file_text(self) -> Text { json.pretty(json.encode(self)) + "\n" }
