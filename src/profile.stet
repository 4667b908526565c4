// A cue's profile, which is the plain text that the operator edits:
//
//     line set: 7
//
//     # time (ms)  position (mm)
//               0           9000
//            4000           5000  # the operator's own comment
import ./motion { Milliseconds }
import ./safety { Point, Position }

// This starts a comment of the program's, which is written afresh each time that the editor opens.
pub const marker = "#>"

const line_set_label = "line set:"

// The operator's own lines, without the program's comments.
pub type Profile { pub readonly lines: List<Text> }

pub type Line = blank | line_set(Text) | point(Point) | unreadable(Mistake)

pub table Mistake | message: Str {
  not_a_row       | "expected a time and a position, with a space between them"
  bad_time        | "the time has to be a whole number of ms, from 0 to 1000000000"
  bad_position    | "the position has to be a whole number of mm, within the arbor's travel"
}

pub fn Profile.of(line_set: Str, points: [Point]) -> Profile {
  heading: List<Text> = ["{line_set_label} {line_set}", "", "# time (ms)  position (mm)"]
  Profile { lines: heading + points.map(point => row(point)) }
}

fn row(point: Point) -> Text {
  "{point.time_ms}".pad_start(11) + "{point.position_mm}".pad_start(15)
}

// What the operator typed on a line, which is none if the program wrote all of it.
spec fn own_part(line: Str) -> Text? {
  (own, comment) = line.cut_text("#>")
  if comment is not none and own.is_blank() { none } else { some(own.trim_end()) }
}

pub fn Profile.read(text: Str) -> Profile {
  // Every line is kept, in order, apart from those that have only a comment of the program's.
  claim result.lines == text.trim_prefix("\u{feff}").lines().filter_map(line => own_part(line))

  var lines = List<Text>()

  // Some editors put a byte-order mark at the start of what they save.
  for line in text.trim_prefix("\u{feff}").lines() {
    (own, comment) = line.cut_text(marker)
    if comment is none or not own.is_blank() { lines.push(own.trim_end()) }
  }

  Profile { lines }
}

pub fn Profile.text(self) -> Text { @lines.map(line => "{line}\n").join("") }

pub fn Profile.is_blank(self) -> Bool { @lines.all(line => line.is_blank()) }

// The point of each line that's a row, in the order that they were typed.
pub spec fn points_in(lines: [Text]) -> [Point] {
  lines.filter_map(line => if parse_line(line) is :point(point) { some(point) } else { none })
}

// The name on each line that gives a line set.
pub spec fn line_sets_in(lines: [Text]) -> [Text] {
  lines.filter_map(line => if parse_line(line) is :line_set(name) { some(name) } else { none })
}

pub spec fn are_readable(lines: [Text]) -> Bool {
  every line in lines { parse_line(line) is not :unreadable(_) }
}

// Whether the profile gives just this line set and these points, and nothing else but comments.
pub spec fn Profile.says(self, line_set: Text, points: [Point]) -> Bool {
  are_readable(@lines) and line_sets_in(@lines) == [line_set] and points_in(@lines) == points
}

pub fn Profile.names_line_set(self, name: Str) -> Bool {
  @lines.any(line => parse_line(line) is :line_set(named) and named == name)
}

// Whether this differs from what the editor opened with, which for a new cue is an empty table.
pub fn Profile.has_typing_since(self, earlier: Profile?) -> Bool {
  // An editor that's killed as it saves, or meets a full disk, may leave an empty file.
  if @is_blank() { return false }
  if earlier is some(opened) { return self != opened }
  not (parse_line(@lines[0]) is :line_set(name) and self == Profile.of(name, []))
}

// A line without its comment, or the space around it.
spec fn content_of(line: [u8]) -> [u8] { line.cut('#').0.trim() }

spec fn is_row(content: [u8], point: Point) -> Bool {
  words = content.word_list()
  words.size == 2
    and parsed_int(words[0]) == point.time_ms
    and parsed_int(words[1]) == point.position_mm
}

pub fn parse_line(line: Str) -> Line {
  // Nothing but a comment is passed over.
  claim (result is :blank) == content_of(line).is_empty()

  // A row is two whole numbers, the time and then the position, which are taken as they're written.
  claim every point: Point { (result == :point(point)) == is_row(content_of(line), point) }

  // A line gives a line set just if it has that label, and the name is all that follows.
  claim if content_of(line).strip_prefix("line set:") is some(rest) {
    result is :line_set(name) and name == rest.trim()
  } else {
    result is not :line_set(_)
  }

  content = line.cut('#').0.trim()
  if content.is_empty() { return :blank }
  if content.strip_prefix(line_set_label) is some(name) { return :line_set(name.trim()) }

  [time, position] = content.words().list() else return :unreadable(:not_a_row)
  time_ms = parse_time(time) else return :unreadable(:bad_time)
  position_mm = parse_position(position) else return :unreadable(:bad_position)
  :point(Point { time_ms, position_mm })
}

fn parse_time(word: Str) -> Milliseconds? { Milliseconds.of(try word.to_int()) }
fn parse_position(word: Str) -> Position? { Position.of(try word.to_int()) }
