// The command line, and what each command prints.
import cli
import error
import file_changes
import io
import sockets
import user
import ./cue { Cue }
import ./listing
import ./profile { Profile }
import ./safety
import ./session
import ./show { CueName }
import ./storage { is_in_drafts }

// A cue is saved only if it's safe under its line set's limits, in the rig as it was last read.
claim before storage.save_cue(_, passed) {
  safety.is_safe(passed.points, passed.limits)
    and last storage.load_rig returned stage
    and stage.has_limits(passed.line_set, passed.limits)
}

// It's the cue that was in the editor when that last closed, and it closed normally.
claim before storage.save_cue(_, passed) {
  last user.any_editor returned :saved(text)
    and Profile.read(text).says(passed.line_set, passed.points)
}

// It's saved under the name that was given to `edit`, and no run saves a second cue.
claim before storage.save_cue(name, _) {
  not storage.save_cue called
    and any cli.read<Command>(_, _, _, _, _) returned :edit_cue(asked, _) { asked == name }
}

// The rig is read again after the editor closes, since a load may have changed while it was open.
claim before storage.save_cue {
  after user.any_editor returned _ { storage.load_rig returned _ }
}

// These are the only ways in which a file changes, and only `save_cue` reaches outside drafts/.
claim never uses files except [
  files.read,
  storage.save_cue,
  io.save,
  io.rename,
  io.remove,
  io.make_folders,
  io.remove_folder_if_empty,
  io.lock,
  file_changes.remove_temps,
  user.any_editor,
]

claim before io.save(path) { is_in_drafts(path) } except [user.any_editor]
claim before io.rename(from, to) { is_in_drafts(from) and is_in_drafts(to) }
claim before io.remove(path) { is_in_drafts(path) } except [user.any_editor]
claim before io.make_folders(path) { is_in_drafts(path) }
claim before io.remove_folder_if_empty(path) { is_in_drafts(path) }
claim before io.lock(path) { is_in_drafts(path) }
claim before file_changes.remove_temps(path) { is_in_drafts(path) }
claim before user.any_editor(_, folder) { is_in_drafts(folder) }
claim never uses programs except [user.any_editor]

// A draft is only ever replaced by a profile that has something in it.
claim never uses io.save except [storage.save_draft, storage.save_cue, user.any_editor]
claim never uses io.rename except [storage.adopt_page, user.any_editor]
claim before storage.save_draft(_, kept) { not kept.is_blank() }

claim before storage.adopt_page(name, page) {
  last storage.load_page(name, page) returned kept and not kept.is_blank()
}

// Edits the flying cues in show.json, and checks them against the line sets in rig.json. Run it in
// the folder that has those files.
type Command =
  | edit_cue(cue: CueName, EditOptions)  // open a cue in your editor, and save it once it passes
  | list  // list the saved cues, and check them against the rig as it is now

data EditOptions {
  line: Text?,  // the line set of a new cue
}

Command is cli.Cli { edit_cue as "edit" }
EditOptions is cli.Cli { line as "-l --line LINE_SET" }

const exit_not_passed: u8 = 1
const exit_trouble: u8 = 2

fn edit_command(name: CueName, line_set: Text?) -> u8 {
  match session.edit_cue(name, line_set) {
    :saved(passed) => {
      as_cleanup(() => io.write_stdout("Saved cue {name}: {summary(passed)}.\n")) catch e {
        fail error.other("the cue is saved, but its figures couldn't be printed: {e}")
      }

      0
    }
    :gave_up => {
      io.print_error("Cue {name} wasn't saved.")
      if as_cleanup(() => storage.load_draft(name)) is not none {
        io.print_error(
          "Its draft is in {storage.draft_file(name).display()}, and opens when you next edit it."
        )
      }

      exit_not_passed
    }
  }
}

fn summary(passed: Cue) -> Text {
  peak = "peak speed {passed.peak_speed_mm_per_s} mm/s"
  margin = passed.smallest_margin_mm else return "{peak}, no descent"
  "{peak}, smallest stopping margin {margin} mm"
}

fn list_command() -> u8 {
  // A script can trust the exit code, which is 0 just if no cue in the show fails.
  claim if succeeds {
    last storage.load_rig returned stage
      and last storage.load_show returned saved
      and (result == 0)
        == every _, passed in saved.cues { listing.standing(passed, stage) is not :failing }
  }

  stage = storage.load_rig()
  saved = storage.load_show()
  io.write_stdout(listing.render(saved, stage))
  any_fails = saved.cues.any((_, passed) => listing.standing(passed, stage) is :failing)
  if any_fails { exit_not_passed } else { 0 }
}

fn main() -> u8 {
  command = cli.read<Command>("flycue") catch e { return cli.report(e) }

  // If the terminal closes while the editor is open, what the editor has saved is kept as the
  // draft.
  (exit_code, received) = sockets.until_signal([:hup, :term], 5s, () => {
    run(command) catch e { io.report(exit_trouble, "flycue: {e}") }
  })

  if received is some(signal) { Signals.exit_with_signal(signal) }
  exit_code
}

fn run(command: Command) -> u8 {
  match command {
    :edit_cue(name, options) => edit_command(name, options.line)
    :list => list_command()
  }
}
