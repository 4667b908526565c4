// One sitting at the editor, which lasts until the cue passes or the operator gives up.
import error
import io
import sockets
import system
import user
import ./cue { Cue }
import ./page { Origin }
import ./profile { Profile }
import ./review { Review }
import ./rig { Rig }
import ./show { CueName }
import ./storage

pub type Outcome = saved(Cue) | gave_up

pub fn edit_cue(name: CueName, line_set: Text?) -> Outcome {
  // Giving up saves nothing, and a cue that's reported as saved has been.
  claim if succeeds and result is :gave_up { storage.save_cue never called }
  claim if succeeds and result is :saved(passed) { storage.save_cue(name, passed) returned _ }

  // A cue that passes is never given up on, unless its editor ended with an error.
  claim if succeeds and result is :gave_up {
    last user.any_editor returned closed
      and if closed is :saved(text) {
        last storage.load_rig returned stage_now
          and Review.of(Profile.read(text), stage_now).cue is none
      }
  }

  // A draft is only removed once its cue is in the show.
  claim before storage.remove_draft(removed) { storage.save_cue(removed, _) returned _ }
  claim never uses io.remove except [storage.remove_draft, storage.remove_page, user.any_editor]

  // The editor is only opened in the way that keeps the typing.
  claim never uses user.any_editor except [edit_draft]

  stage = storage.load_rig()
  _lock = storage.lock_drafts()
  storage.check_files_are_own(name)
  recover_draft(name)
  (origin, first) = starting_profile(name, line_set, stage)

  storage.make_editor_folder(name)
  outcome = edit_until_done(name, origin, first, stage) catch e {
    tidy_up(name)
    fail e
  }

  tidy_up(name)
  outcome
}

fn edit_until_done(name: CueName, origin: Origin, first: Profile, stage: Rig) -> Outcome {
  var draft = first
  var shown = page.render(name, origin, draft, Review.of(draft, stage))
  loop {
    // The draft is saved first, so that nothing that goes wrong from here on loses the typing.
    draft = edit_draft(name, shown, draft) else return :gave_up

    // The rig is read again, since the arbor may have been reloaded while the editor was open.
    checked = Review.of(draft, storage.load_rig())
    if checked.cue is some(passed) {
      storage.save_cue(name, passed)
      storage.remove_draft(name) catch e {
        Log.line("flycue: the cue is saved, but its draft couldn't be removed: {e}")
      }

      return :saved(passed)
    }

    // The operator has seen these very problems, and has left them as they were.
    next = page.render(name, origin, draft, checked)
    if next == shown { return :gave_up }
    shown = next
  }
}

// A folder that's left over does no harm, so a failure here mustn't hide how the sitting ended.
fn tidy_up(name: CueName) {
  as_cleanup(() => storage.tidy_editor_folder(name)) catch _ {}
}

// If the cue's last sitting was killed, what its editor had saved becomes the draft.
fn recover_draft(name: CueName) {
  for left in storage.left_pages(name) {
    settle_page(name, left, earlier_profile(name).map(found => found.1))
  }
}

// A page that an editor has left behind becomes the draft, if anything was typed in it.
fn settle_page(name: CueName, left: Str, opened: Profile?) {
  if storage.load_page(name, left).has_typing_since(opened) {
    storage.adopt_page(name, left)
  } else {
    storage.remove_page(name, left)
  }
}

fn starting_profile(name: CueName, line_set: Text?, stage: Rig) -> (Origin, Profile) {
  if earlier_profile(name) is some((origin, earlier)) {
    // A table that was written for one arbor mustn't be taken for another's.
    if line_set is some(chosen) and not earlier.names_line_set(chosen) {
      fail error.other(
        "cue {name} isn't on line set {chosen}, so leave out --line and change that in the editor"
      )
    }

    return (origin, earlier)
  }

  chosen = line_set else fail error.other("cue {name} is new, so name its line set with --line")
  _ = stage.limits(chosen) catch reason {
    fail error.other(system.unquoted_line(review.why_unusable(chosen, reason)))
  }

  (:new_cue, Profile.of(chosen, []))
}

// Returns the cue's draft, or else its saved version.
fn earlier_profile(name: CueName) -> (Origin, Profile)? {
  // The show is read even if there's a draft, to report any damage before the operator starts.
  saved = storage.load_show()
  if storage.load_draft(name) is some(draft) { return (:earlier_draft, draft) }
  passed = try saved.cues.get(name)
  (:saved_cue, Profile.of(passed.line_set, passed.points))
}

// Opens the editor once, and keeps what was typed. Returns none if the editor ends with an error.
fn edit_draft(name: CueName, shown: Str, draft: Profile) -> Profile? {
  // What comes back is what the editor saved, and any typing is in the cue's draft by then.
  claim if succeeds and result is some(kept) {
    last user.any_editor returned :saved(text)
      and kept == Profile.read(text)
      and (kept == draft or kept.is_blank() or storage.save_draft(name, kept) returned _)
  }

  // Ctrl-C is the editor's. One that comes just after it has closed mustn't lose the typing.
  sockets.ignore_signals([:int, :quit], () => {
    edited = Profile.read(try run_editor(name, shown, draft))
    if edited.has_typing_since(draft) { keep_draft(name, edited) }
    some(edited)
  })
}

// The editor's own file is gone by now, so if the disk fails, the terminal gets the only copy.
fn keep_draft(name: CueName, draft: Profile) {
  as_cleanup(() => storage.save_draft(name, draft)) catch e {
    io.print_error(draft.text())
    fail error.other("the profile above couldn't be kept as a draft: {e}")
  }
}

// Returns none if the editor ends with an error. What it had saved by then becomes the draft.
fn run_editor(name: CueName, shown: Str, draft: Profile) -> Text? {
  match user.any_editor(shown, storage.editor_folder(name), storage.page_extension) {
    :saved(edited) => edited
    :no_editor => fail error.other("set VISUAL or EDITOR to name your editor")
    // The shell exits with 126 or 127 if it can't run a command.
    :failed(:exited(126 | 127) | :not_runnable | :failed(_)) =>
      fail error.other("your editor couldn't be started, so check VISUAL or EDITOR")
    :failed(_) => none
    :draft_left(file, _) => {
      left = file.name() else panic("the editor was given a file")
      as_cleanup(() => settle_page(name, "{left}", draft)) catch e {
        fail error.other("the draft couldn't be kept ({e}), so look for it in {file.display()}")
      }

      none
    }
  }
}
