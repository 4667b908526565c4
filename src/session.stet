// One sitting at the editor, which lasts until the cue passes or the operator gives up.
import error
import io
import user
import ./cue { Cue }
import ./page
import ./profile { Profile }
import ./review { Review }
import ./show { CueName }
import ./storage

pub type Outcome = saved(Cue) | gave_up

pub fn edit_cue(name: CueName, line_set: Text?) -> Outcome {
  var draft = starting_profile(name, line_set)
  var shown = page.render(name, draft, Review.of(draft, storage.load_rig()))
  loop {
    draft = Profile.read(run_editor(shown) else return :gave_up)

    // The rig is read again, since the arbor may have been reloaded while the editor was open.
    checked = Review.of(draft, storage.load_rig())
    if checked.cue is some(passed) {
      storage.save_cue(name, passed)
      return :saved(passed)
    }

    // The operator has seen these very problems, and has left them as they were.
    next = page.render(name, draft, checked)
    if next == shown { return :gave_up }
    shown = next
  }
}

fn starting_profile(name: CueName, line_set: Text?) -> Profile {
  if storage.load_show().cues.get(name) is some(saved) {
    return Profile.of(saved.line_set, saved.points)
  }

  Profile.of(
    line_set else fail error.other("cue {name} is new, so name its line set with --line"),
    [],
  )
}

// Returns none if the editor ends with an error.
fn run_editor(text: Str) -> Text? {
  match user.any_editor(text, io.temp_folder(), ".txt") {
    :saved(edited) => edited
    :no_editor => fail error.other("set VISUAL or EDITOR to name your editor")
    :failed(_) | :draft_left(_, _) => none
  }
}
