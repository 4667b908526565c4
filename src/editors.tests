// Stand-ins for an operator at an editor. A scenario test chooses one by its name, in EDITOR.
import io
import tasks

pub const safe = "line set: heavy\n0 5600\n10000 600\n"
pub const rising = "line set: light\n0 0\n1000 1200\n"
pub const overrunning = "line set: heavy\n0 5600\n5000 600  # on the blackout\n"

type Editor =
  | safe         // types a descent that passes
  | rising       // types another cue that passes
  | overrunning  // types a descent that overruns, and then leaves it
  | learning     // types that descent, and slows it once the page says why
  | idle         // prints the page, and changes nothing
  | looking      // prints the page, and quits with an error
  | broken       // fails without saving
  | aborting     // saves a cue that would pass, and then quits with an error
  | staring      // changes nothing for a minute
  | slow         // takes a minute to type the safe descent

// Acts on the file that the program has opened, and returns the editor's exit code.
pub fn play() -> u8 {
  editor = Editor.from_name(Env.get("EDITOR") else "") else panic("no such editor")
  file: Path = "{Env.get("APP_FILE") else panic("no file was opened")}"
  edit_file(editor, file) catch _ { 1 }
}

fn edit_file(editor: Editor, file: Path) -> u8 {
  page = io.read_text(file)

  // Those that type the safe descent leave TYPED in the file instead, if it's set.
  typed = Env.get("TYPED").map(text => "{text}") else safe
  match editor {
    :safe | :aborting => io.save(file, typed)
    :rising => io.save(file, rising)
    :overrunning => io.save(file, overrunning)
    :learning if page.contains("takes 1000 mm to stop") => {
      io.save(file, page.replace("5000 600", "10000 600"))
    }
    :learning => io.save(file, overrunning)
    :idle | :looking => Console.print(page)
    :broken => {}
    :staring => if tasks.sleep(1m) is not :woke { return 1 }
    :slow => {
      io.save(file, typed)
      if tasks.sleep(1m) is not :woke { return 1 }
    }
  }

  if editor is :looking | :broken | :aborting { 1 } else { 0 }
}
