// The files in a production's folder. No other module reads or writes any.
import error
import io
import json
import ./cue { Cue }
import ./rig { Rig }
import ./show { CueName, Show }

const rig_file: Path = "rig.json"
const show_file: Path = "show.json"

pub fn load_rig() -> Rig {
  json.decode_strict<Rig>(io.read(rig_file)) catch json.Error(e) {
    fail error.other("rig.json: {e}")
  }
}

pub fn load_show() -> Show {
  contents = io.read(show_file) catch io.Error { reason: :missing, .. } { return read_show(none) }
  read_show(contents)
}

// This reads the show again, to keep what else has changed in it while the editor was open.
pub fn save_cue(name: CueName, passed: Cue) {
  io.update(show_file, contents => {
    var saved = read_show(contents)
    saved.put(name, passed)
    saved.file_text().into_bytes()
  })
}

fn read_show(contents: [u8]?) -> Show {
  Show.read(contents) catch e { fail error.other("show.json: {e}") }
}
