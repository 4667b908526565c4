// These tests run the real main on a simulated machine.
import file_details
import io
import sim
import tasks
import unix
import server/scenarios {
  CommandResult, check_all_or_nothing, check_concurrent, main_host, read_file, run_command,
  start_command, write_file,
}
import ./editors
import ./samples { rig_json }

fn on_stage(scene: fn()) {
  rig = rig_json()
  scenarios.run(
    main,
    autostart: false,
    files: [("rig.json", rig.bytes)],
    other_programs: _ => editors.play(),
    scene,
  )
}

// Saves cue 1, and returns the show file.
fn save_first_cue() -> Text {
  expect run_command("EDITOR=rising edit 1 --line light")
    == CommandResult { stdout: "Saved cue 1: peak speed 1200 mm/s, no descent.\n" }
  read_file("show.json") else panic("the show wasn't saved")
}

fn trouble(message: Str) -> CommandResult {
  CommandResult { exit_code: 2, stderr: "flycue: {message}\n" }
}

test "the editor reopens until the cue passes, and then it's saved" with scenarios {
  on_stage(() => {
    expect run_command("EDITOR=learning edit 12 --line heavy") == CommandResult {
      stdout: "Saved cue 12: peak speed 500 mm/s, smallest stopping margin 350 mm.\n",
    }

    expect read_file("show.json")?.words().list().join("")
      == `{"cues":{"12":{"line_set":"heavy",`
        + `"limits":{"travel_mm":10000,"max_speed_mm_per_s":1500,"load_kg":400,"braking_mm_per_s2":500},`
        + `"peak_speed_mm_per_s":500,"smallest_margin_mm":350,`
        + `"points":[{"time_ms":0,"position_mm":5600},{"time_ms":10000,"position_mm":600}]}}}`
  })
}

test "saving a cue leaves the others in the file exactly as they were" with scenarios {
  on_stage(() => {
    expect run_command(`EDITOR=safe edit 'Act 1 "é"' --line heavy`).exit_code == 0
    expect run_command("EDITOR=rising edit 2 --line light").exit_code == 0
    saved = save_first_cue()

    expect run_command("EDITOR=safe edit 2").exit_code == 0
    expect read_file("show.json") != saved
    expect run_command("EDITOR=rising edit 2").exit_code == 0
    expect read_file("show.json") == saved
  })
}

test "a show that a save would lose part of is refused" with scenarios {
  (before, after) = each((`"2": {`, `"1": {`), (`"line_set"`, `"note": "mine", "line_set"`))
  on_stage(() => {
    _ = save_first_cue()
    expect run_command("EDITOR=safe edit 2 --line heavy").exit_code == 0
    by_hand = (read_file("show.json") else panic("the show wasn't saved")).replace(before, after)
    write_file("show.json", by_hand)
    expect run_command("EDITOR=safe edit 3 --line heavy").exit_code == 2
    expect read_file("show.json") == by_hand
  })
}

test "a saved cue opens with its table" with scenarios {
  on_stage(() => {
    saved = save_first_cue()
    expect run_command("EDITOR=idle edit 1").stdout.contains("1000           1200  #> up 1200 mm/s")
    expect read_file("show.json") == saved
  })
}

test "giving up leaves the show as it was" with scenarios {
  editor = each("overrunning", "broken", "aborting")
  on_stage(() => {
    expect run_command("EDITOR={editor} edit 1 --line light").exit_code == 1
    expect read_file("show.json") is none

    write_file("drafts/1.cue", editors.rising)
    saved = save_first_cue()
    expect run_command("EDITOR={editor} edit 1").exit_code == 1
    expect read_file("show.json") == saved
  })
}

test "a cue that's given up is kept as a draft, which opens next time" with scenarios {
  on_stage(() => {
    _ = save_first_cue()
    expect run_command("EDITOR=overrunning edit 1") == CommandResult {
      exit_code: 1,
      stderr: "Cue 1 wasn't saved.\nIts draft is in drafts/1.cue, and opens when you next edit it.\n",
    }

    expect read_file("drafts/1.cue") == editors.overrunning

    page = run_command("EDITOR=idle edit 1").stdout
    expect page.contains("1 problem to fix") and page.contains("5000 600  # on the blackout")
    expect run_command("EDITOR=broken edit 1").exit_code == 1
    expect read_file("drafts/1.cue") == editors.overrunning

    expect run_command("EDITOR=learning edit 1").exit_code == 0
    expect read_file("drafts/1.cue") is none
  })
}

test "what an editor saved before it quit with an error is the draft" with scenarios {
  on_stage(() => {
    expect run_command("EDITOR=aborting edit 1 --line heavy").exit_code == 1
    expect read_file("drafts/1.cue") == editors.safe
  })
}

test "an emptied page doesn't wipe the draft, however the sitting ends" with scenarios {
  left = each("", "\n \n", "#> Cue 1. Close the ed")
  (editor, signal) = each<(Str, unix.SignalKind?)>(
    ("safe", none),
    ("aborting", none),
    ("slow", :hup),
    ("slow", :kill),
  )

  on_stage(() => {
    expect run_command("EDITOR=overrunning edit 1 --line heavy").exit_code == 1
    process = start_command("TYPED='{left}' EDITOR={editor} edit 1")
    _ = tasks.sleep(10s)
    if signal is some(kind) { process.signal(kind) }
    expect process.wait_for_exit(10s) is not none

    _ = look_at("1")
    expect read_file("drafts/1.cue") == editors.overrunning
    expect in_drafts() == ["1.cue"]
  })
}

test "the page says when it's a draft, and not the saved cue" with scenarios {
  on_stage(() => {
    _ = save_first_cue()
    expect not run_command("EDITOR=idle edit 1").stdout.contains("DRAFT")
    expect run_command("EDITOR=aborting edit 1").exit_code == 1
    expect run_command("EDITOR=idle edit 1").stdout.contains("This is the DRAFT")
  })
}

test "there's no draft if nothing was typed" with scenarios {
  on_stage(() => {
    expect run_command("EDITOR=idle edit 1 --line heavy").stderr == "Cue 1 wasn't saved.\n"
    expect read_file("drafts/1.cue") is none
  })
}

test "a cue's name can't lead its draft out of the folder" with scenarios {
  on_stage(() => {
    expect run_command("EDITOR=overrunning edit '../Act 1' --line heavy").exit_code == 1
    expect read_file("drafts/..%2FAct%201.cue") == editors.overrunning
  })
}

test "a cue can have a title in Russian" with scenarios {
  title = "Акт второй, сцена третья: луна спускается над садом"
  on_stage(() => {
    expect run_command("EDITOR=rising edit '{title}' --line light")
      == CommandResult { stdout: "Saved cue {title}: peak speed 1200 mm/s, no descent.\n" }
  })
}

test "a name of any length has a draft of its own, and can be saved" with scenarios {
  start = each("a", "/", "月").repeat(each(27, 28, 83, 84, 250, 251, 1000))
  on_stage(() => {
    kill_while_editing("EDITOR=slow edit {start}1 --line heavy")
    expect run_command("EDITOR=overrunning edit {start}2 --line heavy").exit_code == 1
    expect look_at("{start}1").contains(safe_row)
    expect look_at("{start}2").contains("on the blackout")

    // A draft is named after its cue whenever a disk allows that.
    plain = "{start}2".percent_encode() + ".cue"
    expect in_drafts().has(plain) == (plain.size <= 255)

    expect run_command("EDITOR=idle edit {start}1").exit_code == 0
    expect run_command("EDITOR=learning edit {start}2").exit_code == 0
    expect in_drafts() == []
  })
}

test "on a disk that ignores case, cue 12A doesn't take the draft of cue 12a" with scenarios {
  on_stage(() => {
    main_host().edit_disk(disk => { disk.ignores_case = true })
    expect run_command("EDITOR=overrunning edit 12a --line heavy").exit_code == 1
    refusal = run_command("EDITOR=safe edit 12A --line heavy")
    expect read_file("drafts/12a.cue") == editors.overrunning
    expect refusal == trouble(
      "this disk takes 12A.cue for 12a.cue, so first finish that cue, or move it out of drafts/"
    )

    expect run_command("EDITOR=learning edit 12a").exit_code == 0
    expect run_command("EDITOR=rising edit 12A --line light").exit_code == 0
  })
}

test "a link in the drafts folder can't lead a write to the show" with scenarios {
  (link, target) = each<(Str, Path)>(("1.cue", "../show.json"), ("1.tmp", ".."))
  on_stage(() => {
    saved = save_first_cue()
    main_host().run_function(() => file_details.make_symlink(target, "drafts/{link}"))
    expect run_command("EDITOR=overrunning edit 1").exit_code == 2
    expect read_file("show.json") == saved
  })
}

test "the typing is kept if the rig or the show is damaged while the editor is open"
    with scenarios {
  file = each("rig.json", "show.json")
  on_stage(() => {
    process = start_command("EDITOR=slow edit 1 --line heavy")
    _ = tasks.sleep(10s)
    write_file(file, "oops")
    expect process.wait_for_exit(10m) == 2
    expect read_file(file) == "oops"
    expect read_file("drafts/1.cue") == editors.safe
  })
}

test "one cue is edited at a time" with scenarios {
  on_stage(() => {
    process = start_command("EDITOR=slow edit 1 --line heavy")
    _ = tasks.sleep(10s)
    expect run_command("EDITOR=rising edit 1 --line light")
      == trouble("another cue is being edited in this folder")
    expect process.wait_for_exit(10m) == 0
  })
}

test "a cue is checked against the load that's there when the editor closes" with scenarios {
  on_stage(() => {
    process = start_command("EDITOR=slow edit 1 --line heavy")
    _ = tasks.sleep(10s)
    write_file("rig.json", rig_json(heavy_kg: 501))
    expect process.wait_for_exit(10m) == 1
    expect read_file("show.json") is none
  })
}

test "a new cue's line set has to be one that can be used" with scenarios {
  on_stage(() => {
    expect run_command("EDITOR=safe edit 1 --line 9") == trouble(`the rig has no line set "9"`)
    expect run_command("EDITOR=safe edit 1 --line overloaded")
      == trouble("line set overloaded has no braking rate for its load of 600 kg")
  })
}

test "--line has to agree with a cue that's already there" with scenarios {
  on_stage(() => {
    _ = save_first_cue()
    expect run_command("EDITOR=idle edit 1 --line light").exit_code == 0
    expect run_command("EDITOR=idle edit 1 --line heavy")
      == trouble("cue 1 isn't on line set heavy, so leave out --line and change that in the editor")
  })
}

test "a show file that's damaged isn't replaced" with scenarios {
  on_stage(() => {
    damaged = save_first_cue().replace(`"position_mm": 1200`, `"position_mm": 12000`)
    write_file("show.json", damaged)
    expect run_command("EDITOR=safe edit 2 --line heavy")
      == trouble(`show.json: "cues.*, line 24": it doesn't pass its own limits`)
    expect read_file("show.json") == damaged
  })
}

test "a command that can't start says why" with scenarios {
  on_stage(() => {
    expect run_command("edit 1 --line heavy") == trouble("set VISUAL or EDITOR to name your editor")
    expect run_command("EDITOR=safe edit 1")
      == trouble("cue 1 is new, so name its line set with --line")
    expect run_command("EDITOR=safe edit 'a\nb' --line heavy").exit_code == 2

    write_file("rig.json", rig_json().replace("10000", "-1"))
    expect run_command("EDITOR=safe edit 1 --line heavy")
      == trouble(`rig.json: "line_sets.*.travel_mm, line 2": must be 0 to 1000000000`)
    scenarios.remove_file("rig.json")
    expect run_command("EDITOR=safe edit 1 --line heavy")
      == trouble(`"rig.json": no such file or folder`)
  })
}

test "the list has each cue once, in the order that they were first saved" with scenarios {
  on_stage(() => {
    expect run_command("list").stdout == "cue  line set  peak mm/s  margin mm  status\n"
    expect run_command("EDITOR=rising edit 2 --line light").exit_code == 0
    _ = save_first_cue()
    expect run_command("EDITOR=safe edit 2").exit_code == 0
    expect run_command("list") == CommandResult {
      stdout: """
        cue  line set  peak mm/s  margin mm  status
        2    heavy           500        350  passes
        1    light          1200          -  passes

        """,
    }
  })
}

test "the list shows what a change of load has done to a saved cue" with scenarios {
  on_stage(() => {
    write_file("rig.json", rig_json(heavy_kg: 100))
    expect run_command("EDITOR=overrunning edit 1 --line heavy").exit_code == 0

    write_file("rig.json", rig_json(heavy_kg: 150))
    expect run_command("list").stdout.ends_with("its figures are from before the rig changed\n")
    expect run_command("EDITOR=idle edit 1").exit_code == 0
    expect run_command("list").stdout.ends_with("  passes\n")

    for heavy_kg in [201, 501] {
      write_file("rig.json", rig_json(heavy_kg))
      listed = run_command("list")
      expect listed.exit_code == 1 and listed.stdout.ends_with("FAILS with the rig as it is now\n")
    }
  })
}

test "a signal while the editor is open keeps the draft, and leaves the show alone" with scenarios {
  (signal, exit_code) = each<(unix.SignalKind, Int)>((:hup, 129), (:term, 143))
  on_stage(() => {
    saved = save_first_cue()
    process = start_command("EDITOR=slow edit 1")
    _ = tasks.sleep(10s)
    process.signal(signal)
    expect process.wait_for_exit(10s) == exit_code
    expect read_file("drafts/1.cue") == editors.safe
    expect read_file("show.json") == saved
  })
}

test "Ctrl-C is the editor's, and a cue is still saved if the editor carries on" with scenarios {
  signal = each<unix.SignalKind>(:int, :quit)
  on_stage(() => {
    process = start_command("EDITOR=slow edit 1 --line heavy")
    _ = tasks.sleep(10s)
    process.signal(signal)
    expect process.wait_for_exit(10s) is none
    expect read_file("show.json") is none
    expect process.wait_for_exit(10m) == 0
  })
}

test "no signal that can be caught loses the typing, whenever it comes" with scenarios {
  signal = each<unix.SignalKind>(:int, :quit, :hup, :term)
  operation = each(1..=100)
  on_stage(() => {
    process = start_command("EDITOR=slow edit 1 --line heavy")
    _ = tasks.sleep(10s)
    (_, signaled) = sim.pause_at_file_operation(
      operation,
      1m,
      () => process.wait_for_exit(10m),
      _ => process.signal(signal),
    )

    if operation == 100 { expect signaled is none }  // So no operation was left out.
    expect look_at("1 --line heavy").contains(safe_row)
  })
}

// Starts a command whose editor stays open, and kills it.
fn kill_while_editing(arguments: Str) {
  process = start_command(arguments)
  _ = tasks.sleep(10s)
  process.signal(:kill)
  expect process.wait_for_exit(10s) == 137
}

// Returns the page that a cue opens with, and gives up.
fn look_at(cue: Str) -> Text { run_command("EDITOR=looking edit {cue}").stdout }

// This is the page's note on the last row of `editors.safe`.
const safe_row = "#> down 500 mm/s, stopping margin 350 mm"

fn in_drafts() -> List<Text> { main_host().run_function(() => io.list_names("drafts")) }

// Returns the name of the page that a killed sitting has left for cue 1.
fn left_page() -> Text {
  files = main_host().run_function(() => io.list_names("drafts/1.tmp"))
  files.first_where(file => file.ends_with(".txt")) else panic("no page was left")
}

test "after a kill, what the editor had saved is the cue's draft" with scenarios {
  has_draft = each(false, true)
  on_stage(() => {
    saved = save_first_cue()
    if has_draft {
      expect run_command("EDITOR=overrunning edit 1").exit_code == 1
    }

    kill_while_editing("EDITOR=slow edit 1")

    page = look_at("1")
    expect page.contains("This is the DRAFT") and page.contains(safe_row)
    expect read_file("drafts/1.cue") == editors.safe
    expect read_file("show.json") == saved
    expect in_drafts() == ["1.cue"]
  })
}

test "after a power cut, what the editor had saved is the cue's draft" with scenarios {
  on_stage(() => {
    _ = start_command("EDITOR=slow edit 1 --line heavy")
    _ = tasks.sleep(10s)
    scenarios.power_loss()
    expect look_at("1").contains(safe_row)
    expect read_file("show.json") is none
  })
}

test "a killed sitting's typing goes to no other cue" with scenarios {
  on_stage(() => {
    kill_while_editing("EDITOR=slow edit 1 --line heavy")
    expect not look_at("2 --line heavy").contains(safe_row)
    expect look_at("1").contains(safe_row)
  })
}

test "a kill makes no draft if nothing was typed, and keeps one that was there" with scenarios {
  on_stage(() => {
    kill_while_editing("EDITOR=staring edit 1 --line heavy")
    _ = save_first_cue()
    kill_while_editing("EDITOR=staring edit 1")
    expect not look_at("1").contains("DRAFT")
    expect in_drafts() == []

    expect run_command("EDITOR=overrunning edit 1").exit_code == 1
    kill_while_editing("EDITOR=staring edit 1")
    _ = look_at("1")
    expect read_file("drafts/1.cue") == editors.overrunning
  })
}

test "neither an empty page nor an editor's own file replaces a draft" with scenarios {
  on_stage(() => {
    expect run_command("EDITOR=overrunning edit 1 --line heavy").exit_code == 1
    page = "tmp-1-2-3-4-draft.txt"
    write_file("drafts/1.tmp/{page}", "")
    own_files = [".{page}.swp", ".#{page}", "{page}~"]
    for file in own_files { write_file("drafts/1.tmp/{file}", "the editor's") }

    _ = look_at("1")
    expect read_file("drafts/1.cue") == editors.overrunning
    expect own_files.all(file => read_file("drafts/1.tmp/{file}") == "the editor's")
  })
}

test "a note that was saved beside the page doesn't become the draft" with scenarios {
  on_stage(() => {
    expect run_command("EDITOR=overrunning edit 1 --line heavy").exit_code == 1
    write_file("drafts/1.tmp/notes.txt", "ask Sam")
    _ = look_at("1")
    expect read_file("drafts/1.cue") == editors.overrunning
    expect read_file("drafts/1.tmp/notes.txt") == "ask Sam"
  })
}

// Files that an operator, an editor or a syncing service may put beside the page.
type Neighbour = notes | copy_before | copy_after | backup | swap_file | lock_file
type Neighbours = List<Neighbour> where it.size <= 4

table neighbour_name(neighbour: Neighbour, page: Str) -> Text {
  :notes       | _ => "notes.txt"
  :copy_before | _ => "Copy of {page}"
  :copy_after  | _ => page.replace(".txt", " (conflicted copy).txt")
  :backup      | _ => "{page}~"
  :swap_file   | _ => ".{page}.swp"
  :lock_file   | _ => ".#{page}"
}

test "after a kill, the page is recovered and every other file is left alone" (
  neighbours: Neighbours,
  is_empty: Bool,
) with scenarios {
  contents = if is_empty { "" } else { editors.rising }
  on_stage(() => {
    kill_while_editing("EDITOR=slow edit 1 --line heavy")
    page = left_page()
    files = neighbours.map(neighbour => "drafts/1.tmp/{neighbour_name(neighbour, page)}")
    for file in files { write_file(file, contents) }

    _ = look_at("1")
    expect read_file("drafts/1.cue") == editors.safe
    expect files.all(file => read_file(file) == contents)
  })
}

test "a page that a kill left doesn't replace a draft that was changed since" with scenarios {
  on_stage(() => {
    expect run_command("EDITOR=overrunning edit 1 --line heavy").exit_code == 1
    kill_while_editing("EDITOR=staring edit 1")
    _ = tasks.sleep(1m)
    write_file("drafts/1.cue", editors.rising)
    _ = look_at("1")
    expect read_file("drafts/1.cue") == editors.rising
  })
}

test "if a page and a newer draft differ, both are kept until the operator chooses" with scenarios {
  (is_saved, has_draft, keeps_page) = (each(false, true), each(false, true), each(false, true))
  on_stage(() => {
    if is_saved { _ = save_first_cue() }
    if has_draft { write_file("drafts/1.cue", editors.overrunning) }
    kill_while_editing("EDITOR=slow edit 1{if is_saved or has_draft { "" } else { " -l heavy" }}")
    page = "drafts/1.tmp/{left_page()}"
    _ = tasks.sleep(1m)
    write_file("drafts/1.cue", editors.rising)

    refusal = run_command("EDITOR=idle edit 1")
    expect read_file(page) == editors.safe and read_file("drafts/1.cue") == editors.rising
    expect refusal == trouble(
      "\"drafts/1.cue\" was changed after \"{page}\", so delete the one that you don't want"
    )

    scenarios.remove_file(if keeps_page { "drafts/1.cue" } else { page })
    _ = look_at("1")
    expect read_file("drafts/1.cue") == if keeps_page { editors.safe } else { editors.rising }
  })
}

test "whatever fails as a killed sitting's typing is recovered, it isn't lost" with scenarios {
  on_stage(() => {
    saved = save_first_cue()
    kill_while_editing("EDITOR=slow edit 1")
    simulate(() => { _ = run_command("EDITOR=broken edit 1") })
    expect look_at("1").contains(safe_row)
    expect read_file("show.json") == saved
  })
}

test "the typing is printed if the disk is too full for a draft" with scenarios {
  on_stage(() => {
    process = start_command("EDITOR=slow edit 1 --line heavy")
    _ = tasks.sleep(10s)
    scenarios.set_disk_fault(:full)
    expect process.wait_for_exit(10m) == 2
    expect process.stderr().contains(editors.safe)
    expect read_file("show.json") is none
  })
}

test "whatever fails, the show has the old cue or the new one" with scenarios {
  on_stage(() => {
    _ = save_first_cue()
    check_all_or_nothing("EDITOR=safe edit 1", reads: ["list"])
  })
}

test "whatever fails as a cue is given up, its draft is the old one or the new" with scenarios {
  on_stage(() => {
    saved = save_first_cue()
    expect run_command("EDITOR=aborting edit 1").exit_code == 1
    simulate(() => { _ = run_command("EDITOR=overrunning edit 1") })
    _ = look_at("1")
    expect read_file("drafts/1.cue") == editors.safe
      or read_file("drafts/1.cue") == editors.overrunning
    expect read_file("show.json") == saved
  })
}

table Typing  | text: Str           | listed: Str? {
  safe        | editors.safe        | "heavy 500 350 passes"
  rising      | editors.rising      | "light 1200 - passes"
  overrunning | editors.overrunning | none
}

// Aborted and killed sittings both type the safe descent. An untouched one closes normally.
type Sitting = typed(Typing) | aborted | killed | untouched
type ModelCue = a | b
type Sittings = List<(ModelCue, Sitting)> where it.size <= 8

test "any run of sittings leaves the show and the drafts as a model does" (sittings: Sittings)
    with scenarios {
  on_stage(() => {
    var saved = Map<ModelCue, Typing>(), drafts = Map<ModelCue, Typing>()
    for (cue, sitting) in sittings {
      earlier = drafts.get(cue) else saved.get(cue)
      command = "edit {cue.name}{if earlier is none { " --line heavy" } else { "" }}"
      match sitting {
        :typed(typing) => {
          _ = run_command("EDITOR={typing.name} {command}")
          drafts[cue] = typing
        }
        :aborted => {
          _ = run_command("EDITOR=aborting {command}")
          drafts[cue] = :safe
        }
        :killed => {
          kill_while_editing("EDITOR=slow {command}")
          drafts[cue] = :safe
        }
        :untouched => _ = run_command("EDITOR=idle {command}")
      }

      if sitting is :typed(_) | :untouched
          and drafts.get(cue) is some(draft)
          and draft.listed is not none {
        saved[cue] = draft
        _ = drafts.swap_remove(cue)
      }

      rows = run_command("list").stdout.lines()[1..].map(row => row.words().list().join(" "))
      expect rows == saved.map((name, typing) => "{name.name} {typing.listed else "refused"}")
    }

    // Looking at a cue recovers what a kill has left.
    for cue in ModelCue.all {
      _ = look_at(cue.name)
      expect read_file("drafts/{cue.name}.cue") == drafts.get(cue).map(typing => "{typing.text}")
    }
  })
}

// A part of a cue's name, and another that a disk or an encoding might take for it.
table NamePart | text: Str | twin: Str {
  letter       | "a"       | "A"
  accent       | "é"       | "É"
  slash        | "/"       | "%2F"
  ending       | ".cue"    | ".tmp"
  dot          | "."       | ".."
}

// The Bool says whether the second name has the part's twin.
type NameParts = List<(NamePart, Bool)> where 1 <= it.size <= 3

test "editing one cue neither shows nor loses another's typing" (
  parts: NameParts,
  ignores_case: Bool,
  is_killed: Bool,
) with scenarios {
  first = parts.map(((part, _)) => "{part.text}").join("")
  second = parts.map(((part, differs)) => "{if differs { part.twin } else { part.text }}").join("")
  if first == second { return }

  on_stage(() => {
    main_host().edit_disk(disk => { disk.ignores_case = ignores_case })
    if is_killed {
      kill_while_editing("EDITOR=slow edit '{first}' --line heavy")
    } else {
      expect run_command("EDITOR=aborting edit '{first}' --line heavy").exit_code == 1
    }

    expect not look_at("'{second}' --line heavy").contains(safe_row)
    is_confusable = ignores_case and first.equals_no_case_ascii(second)
    expect run_command("EDITOR=rising edit '{second}' --line heavy").exit_code
      == if is_confusable { 2 } else { 0 }
    expect look_at("'{first}'").contains(safe_row)
  })
}

table Concurrent  | arguments: Str {
  first_cue       | "EDITOR=safe edit 1"
  first_cue_again | "EDITOR=rising edit 1"
  second_cue      | "EDITOR=rising edit 2 --line light"
  list            | "list"
}

test "two commands at once act as if one ran after the other" (
  first: Concurrent,
  second: Concurrent,
) with scenarios {
  on_stage(() => {
    _ = save_first_cue()
    check_concurrent(first.arguments, second.arguments, reads: ["list"], busy: ["being edited"])
  })
}

test "one failing cue fails the list, and each cue has its own status" with scenarios {
  on_stage(() => {
    write_file("rig.json", rig_json(heavy_kg: 100))
    expect run_command("EDITOR=overrunning edit 2 --line heavy").exit_code == 0
    expect run_command("EDITOR=safe edit 3 --line heavy").exit_code == 0
    _ = save_first_cue()

    write_file("rig.json", rig_json())
    expect run_command("list") == CommandResult {
      exit_code: 1,
      stdout: """
        cue  line set  peak mm/s  margin mm  status
        2    heavy          1000        350  FAILS with the rig as it is now
        3    heavy           500        537  passes, but its figures are from before the rig changed
        1    light          1200          -  passes

        """,
    }
  })
}
