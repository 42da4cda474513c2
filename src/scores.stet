// Reads a file of judges, routines and scores.
import csv
import unicode

// The range keeps every variance, which is in squared units, well inside what a float can hold.
pub type Points = F64 where it == 0.0 or 1e-100 <= it.abs() <= 1e100

// Who scored what. Judges, routines and events are each numbered from 0, as they first appear. A
// routine belongs to one event, and a meet that's read without events is all event 0.
pub data Assignment { judge: Size, routine: Size, event: Size = 0 }

pub data Score { assignment: Assignment, points: Points, line: Size }

pub data Meet {
  judge_count: Size,
  routine_count: Size,
  event_names: List<Text>?,  // as they first appear, or none if the meet was read without events
  scores: List<Score>,
  doubtful_lines: List<Size>,  // where a row starts that could be several, joined by stray quotes
}

pub table Problem | message: Str {
  not_utf8        | "the file isn't UTF-8 text"
  bad_header      | "the first row must name the columns judge, routine and score"
  joined_rows     | "a quote here joins several rows into one. Write out any ditto marks"
  ditto_mark      | "a ditto mark stands for a name. Write the name out"
  no_judge        | "the judge is blank"
  no_routine      | "the routine is blank"
  no_event        | "the event is blank"
  no_score        | "the score is blank. If none was given, leave the row out"
  not_a_number    | "the score isn't a number"
  out_of_range    | "the size of a score must be 0, or from 1e-100 to 1e100"
}

pub data BadLine { line: Size, problem: Problem }

// The header doesn't have the events' heading, or has it more than once.
pub data BadEventColumn { line: Size, heading: Text, is_repeated: Bool }

pub fn Meet.event_count(self) -> Size { @event_names?.size else 1 }

pub fn Meet.assignments(self) -> List<Assignment> {
  claim result.size == @scores.size
  claim every at, score in @scores { result[at] == score.assignment }

  @scores.map(score => score.assignment)
}

pub fn decode(bytes: [u8]) -> Str {
  claim succeeds == (bytes.utf8() is not none)
  claim if succeeds { result.bytes == bytes }

  if bytes.utf8() is some(text) { return text }
  at = bytes.split('\n').list().find_where(line => line.utf8() is none)
    else panic("lines of UTF-8 join into UTF-8")
  fail BadLine { line: at + 1, problem: :not_utf8 }
}

spec fn is_empty_row(cells: [List<u8>]) -> Bool {
  every cell in cells {
    every code in utf8_chars(cell) { is_blank_char(code) }
  }
}

// The cells of each row of some CSV text, apart from the rows that have nothing in them.
spec fn filled_rows(text: [u8], separator: u8) -> List<List<List<u8>>> {
  opaque
  csv.table_of(text, separator).filter(cells => not is_empty_row(cells))
}

pub fn parse(text: Str, event_heading: Str? = none) -> Meet {
  // Every row that isn't empty is a score, apart from the header.
  claim if succeeds {
    result.scores.size + 1 == filled_rows(csv.without_bom(text, true), separator_of(text)).size
  }

  // The claims on `read_header` and `read_scores` say what's in those scores.
  claim before read_scores(_, layout, _) {
    last read_header(_, _, event_heading, _) returned layout
  }

  claim if succeeds {
    any read_scores returned meet { identical(result, meet) }
  }

  separator = separator_of(text)
  var rows = csv.reader(text, separator), doubtful_lines = List<Size>()
  layout = read_header(edit rows, separator, event_heading, edit doubtful_lines)
  read_scores(edit rows, layout, doubtful_lines)
}

const separators: List<csv.Separator> = [',', ';', '\t', '|']

// The separator is the one that gives a good header. If none does, a guess serves to say why.
fn separator_of(text: Str) -> csv.Separator {
  for separator in separators {
    var rows = csv.reader(text, separator), doubtful_lines = List<Size>()
    _ = read_header(edit rows, separator, none, edit doubtful_lines) catch _ { continue }
    return separator
  }

  csv.guess_separator(text)
}

// The positions of the columns that are read, how many columns there are, and what separates them.
data Layout {
  judge: Size,
  routine: Size,
  score: Size,
  event: Size?,
  width: Size,
  separator: csv.Separator,
}

fn read_header(
  edit rows: csv.Reader,
  separator: csv.Separator,
  event_heading: Str?,
  edit doubtful_lines: List<Size>,
) -> Layout {
  proved require rows.separator_byte() == separator and not rows.is_exact()
  spec filled = filled_rows((old rows).remaining(), separator)
  claim rows.separator_byte() == separator and not rows.is_exact()

  // The header is the first row that isn't empty.
  claim if succeeds {
    not filled.is_empty() and filled_rows(rows.remaining(), separator) == filled[1..]
  }

  claim if succeeds {
    rows.row.size == filled[0].size and every at, cell in rows.row { cell.bytes == filled[0][at] }
  }

  // Each of the three columns is the one with that heading.
  claim if succeeds {
    unicode.name_key(rows.row[result.judge]) == "judge"
      and unicode.name_key(rows.row[result.routine]) == "routine"
      and unicode.name_key(rows.row[result.score]) == "score"
  }

  // So is the events' column, which is read only if it was asked for.
  claim if succeeds {
    result.event.map(column => unicode.name_key(rows.row[column]))
      == event_heading.map(heading => unicode.name_key(heading))
  }

  if not next_filled_row(edit rows) { fail BadLine { line: 1, problem: :bad_header } }
  layout = Layout {
    judge: find_column(rows, "judge"),
    routine: find_column(rows, "routine"),
    score: find_column(rows, "score"),
    event: if event_heading is some(heading) { find_event_column(rows, heading) } else { none },
    width: rows.row.size,
    separator,
  }

  // A header holds no score, so any line of it that reads as one is a row that was swallowed.
  check_quotes(rows, layout, own_scores: 0, edit doubtful_lines)
  layout
}

// A proof's lists have no limit, but code's do. So these spec functions test a cell's size before
// they pass it to code.
spec fn has_points(cells: [List<u8>], layout: Layout, points: Points) -> Bool {
  layout.score < cells.size
    and cells[layout.score].size <= 1 << 48
    and cells[layout.score].utf8() is some(cell)
    and parse_points(cell, layout.separator) returns written
    and written == points
}

spec fn name_in(cells: [List<u8>], column: Size) -> Text? {
  cell = try cells.get(column)
  if cell.size > 1 << 48 { return none }
  unicode.name_key(try cell.utf8())
}

spec fn event_in(cells: [List<u8>], layout: Layout) -> Text? { name_in(cells, try layout.event) }

spec fn has_letter_or_numeral(cells: [List<u8>], column: Size) -> Bool {
  column < cells.size
    and cells[column].size <= 1 << 48
    and cells[column].utf8() is some(cell)
    and any char in cell.char_list() { is_letter_or_numeral(char) }
}

spec fn has_names(cells: [List<u8>], layout: Layout) -> Bool {
  has_letter_or_numeral(cells, layout.judge)
    and has_letter_or_numeral(cells, layout.routine)
    and if layout.event is some(column) { has_letter_or_numeral(cells, column) }
}

spec fn is_ditto_mark(cell: Str) -> Bool {
  not cell.chars.any(is_letter_or_numeral) and not unicode.name_key(cell).is_empty()
}

spec fn has_problem(cells: [Text], layout: Layout, problem: Problem) -> Bool {
  match problem {
    :not_utf8 | :bad_header => false
    :joined_rows => cells.any(cell => cell.has('\n'))
    :ditto_mark => (cells.get(layout.judge) is some(judge) and is_ditto_mark(judge))
      or (cells.get(layout.routine) is some(routine) and is_ditto_mark(routine))
      or (layout.event is some(column)
        and cells.get(column) is some(event)
        and is_ditto_mark(event))
    :no_judge => cells.get(layout.judge) is some(name) and unicode.name_key(name).is_empty()
    :no_routine => cells.get(layout.routine) is some(name) and unicode.name_key(name).is_empty()
    :no_event => layout.event is some(column)
      and cells.get(column) is some(name)
      and unicode.name_key(name).is_empty()
    :no_score | :not_a_number | :out_of_range => cells.get(layout.score) is some(cell)
      and parse_points(cell, layout.separator) fails found
      and found == problem
  }
}

fn read_scores(edit rows: csv.Reader, layout: Layout, take doubtful_lines: List<Size>) -> Meet {
  proved require rows.separator_byte() == layout.separator and not rows.is_exact()
  spec filled = filled_rows((old rows).remaining(), layout.separator)
  claim if succeeds { result.scores.size == filled.size }

  // Each score has the number that's in its row.
  claim if succeeds {
    every at, score in result.scores { has_points(filled[at], layout, score.points) }
  }

  // No score is counted unless its judge, its routine and any event each have a letter or a
  // numeral.
  claim if succeeds {
    every at in 0..result.scores.size { has_names(filled[at], layout) }
  }

  // Two scores have the same judge exactly if their rows name the same one. So too for events,
  // and for routines within an event.
  claim if succeeds {
    every k, later in result.scores {
      every i, earlier in result.scores[..k] {
        (earlier.assignment.judge == later.assignment.judge)
            == (name_in(filled[i], layout.judge) == name_in(filled[k], layout.judge))
          and (earlier.assignment.event == later.assignment.event)
            == (event_in(filled[i], layout) == event_in(filled[k], layout))
          and (earlier.assignment.routine == later.assignment.routine)
            == (earlier.assignment.event == later.assignment.event
              and name_in(filled[i], layout.routine) == name_in(filled[k], layout.routine))
      }
    }
  }

  // A refusal names the line of the row that was just read, and what it says of that row is true.
  claim if fails BadLine(bad) {
    bad.line == rows.line and has_problem(rows.row, layout, bad.problem)
  }

  var judges = Numbers(), routines = Numbers(), events = Numbers()
  var scores = List<Score>(), event_names = List<Text>()

  while next_filled_row(edit rows) {
    invariant rows.separator_byte() == layout.separator and not rows.is_exact()
    invariant filled[scores.size..] == filled_rows(rows.remaining(), layout.separator)
    invariant every at, score in scores { has_points(filled[at], layout, score.points) }
    invariant every at in 0..scores.size { has_names(filled[at], layout) }
    invariant is_numbering(judges) and is_numbering(routines) and is_numbering(events)
    invariant every at, score in scores {
      name_in(filled[at], layout.judge) is some(name)
        and judges.get((0, name)) == score.assignment.judge
    }

    invariant every at, score in scores {
      name_in(filled[at], layout.routine) is some(name)
        and routines.get((score.assignment.event, name)) == score.assignment.routine
    }

    invariant every at, score in scores {
      if layout.event is none {
        score.assignment.event == 0
      } else {
        event_in(filled[at], layout) is some(name)
          and events.get((0, name)) == score.assignment.event
      }
    }

    line = rows.line
    if rows.row.size != layout.width { fail csv.ParseError { line, kind: :wrong_cell_count } }
    check_quotes(rows, layout, own_scores: 1, edit doubtful_lines)

    names = read_names(rows.row, layout) catch problem { fail BadLine { line, problem } }
    points = parse_points(rows.row[layout.score], layout.separator) catch problem {
      fail BadLine { line, problem }
    }

    var event: Size = 0
    if names.event is some(name) {
      event = number_of(edit events, name.key)
      if event == event_names.size { event_names.push(unicode.trim(name.written)) }
    }

    judge = number_of(edit judges, names.judge.key)
    routine = number_of(edit routines, names.routine.key, event)
    scores.push(Score { assignment: Assignment { judge, routine, event }, points, line })
  }

  Meet {
    judge_count: judges.size,
    routine_count: routines.size,
    event_names: if layout.event is none { none } else { event_names },
    scores,
    doubtful_lines,
  }
}

// A spreadsheet writes an empty row as a line of separators, which this skips.
fn next_filled_row(edit rows: csv.Reader) -> Bool {
  proved require not rows.is_exact()
  spec separator = (old rows).separator_byte()
  spec filled = filled_rows((old rows).remaining(), separator)
  claim rows.separator_byte() == separator and not rows.is_exact()
  claim if succeeds { result == not filled.is_empty() }
  claim if succeeds and result {
    rows.row.size == filled[0].size and every at, cell in rows.row { cell.bytes == filled[0][at] }
  }

  claim if succeeds and result { filled_rows(rows.remaining(), separator) == filled[1..] }

  while rows.next() {
    invariant rows.separator_byte() == separator and not rows.is_exact()
    invariant filled_rows(rows.remaining(), separator) == filled

    if not rows.row.all(cell => cell.is_blank()) { return true }
  }

  false
}

fn find_column(rows: csv.Reader, name: Str) -> Size {
  claim if succeeds {
    result < rows.row.size and unicode.name_key(rows.row[result]) == name
  }

  column = rows.row.find_where(heading => unicode.name_key(heading) == name)
    else fail BadLine { line: rows.line, problem: :bad_header }
  if rows.row[column + 1..].any(heading => unicode.name_key(heading) == name) {
    fail csv.ParseError { line: rows.line, kind: :duplicate_column }
  }

  column
}

fn find_event_column(rows: csv.Reader, heading: Str) -> Size {
  find_column(rows, unicode.name_key(heading)) catch e {
    fail BadEventColumn { line: rows.line, heading, is_repeated: e is csv.ParseError(_) }
  }
}

// Two stray quotes make one valid cell of everything between them, and the scores there would be
// lost. This refuses the row if that has plainly happened, and adds its line to `doubtful_lines` if
// it may have. `own_scores` is how many scores the row should hold.
inline fn check_quotes(
  rows: csv.Reader,
  layout: Layout,
  own_scores: Size,
  edit doubtful_lines: List<Size>,
) {
  if not rows.row.any(cell => could_hide_rows(cell, layout.separator)) { return }

  suspects = rows.row.filter(cell => could_hide_rows(cell, layout.separator))
  is_joined = suspects.any(cell => is_between_lone_quotes(cell, layout.separator))
    or lines_with_scores(rows.row, layout) > own_scores
  if is_joined { fail BadLine { line: rows.line, problem: :joined_rows } }
  doubtful_lines.push(rows.line)
}

// A cell that hides rows has a line break and a separator, but so may a long note.
fn could_hide_rows(cell: Str, separator: csv.Separator) -> Bool {
  cell.has('\n') and cell.has(separator)
}

// If each quote was meant as a whole cell, the text between them starts and ends at a cell's edge.
fn is_between_lone_quotes(cell: Str, separator: csv.Separator) -> Bool {
  edges: [u8; 3] = [separator, '\r', '\n']
  inside = cell.trim_chars(" ").bytes
  [inside.first(), inside.last()].all(end => end is some(byte) and edges.has(byte))
}

// Counts the lines of a row that would each read as a whole row with a score. A long name or note
// adds none to the row's own.
fn lines_with_scores(cells: [Text], layout: Layout) -> Size {
  between = "{Char(layout.separator)}"
  unquoted = cells.map(cell => if cell.has('\n') { copy cell } else { cell.replace(between, "") })
  unquoted.join(between).lines().count(line => {
    parts = line.split(layout.separator).list()
    if parts.size != cells.size { return false }
    _ = parse_points(parts[layout.score], layout.separator) catch _ { return false }
    true
  })
}

// A cell that should hold a name. Two names are the same if their keys are.
data Name { written: Str, key: Text }

fn Name.new(cell: Str) -> Name { Name { written: cell, key: unicode.name_key(cell) } }

type NameKind = proper | blank | ditto_mark

// There are too many ways to write a ditto mark to list, so it's whatever is left.
fn Name.kind(self) -> NameKind {
  if @key.is_empty() { return :blank }
  if @written.chars.any(is_letter_or_numeral) { :proper } else { :ditto_mark }
}

data Names { judge: Name, routine: Name, event: Name? }

// Fails unless each of the row's names is a proper one.
fn read_names(cells: [Text], layout: Layout) -> Names {
  (judge, routine) = (Name(cells[layout.judge]), Name(cells[layout.routine]))
  event: Name? = if layout.event is some(column) { Name(cells[column]) } else { none }
  if first_problem(judge.kind(), routine.kind(), event?.kind() else :proper) is some(problem) {
    fail problem
  }

  Names { judge, routine, event }
}

// If several names are wrong, the order of these lines decides which one is told.
table first_problem(judge: NameKind, routine: NameKind, event: NameKind) -> Problem? {
  :ditto_mark | _           | _           => :ditto_mark
  _           | :ditto_mark | _           => :ditto_mark
  :blank      | _           | _           => :no_judge
  _           | _           | :ditto_mark => :ditto_mark
  _           | _           | :blank      => :no_event
  _           | :blank      | _           => :no_routine
  :proper     | :proper     | :proper     => none
}

fn is_letter_or_numeral(char: Char) -> Bool {
  unicode.is_letter(char)
    or unicode.category(char) is :decimal_number | :letter_number | :other_number
}

// A name is looked up within a scope, which for a routine is its event, and otherwise is 0.
type Numbers = Map<(Size, Text), Size>

// Every name has its own number, and they run from 0 with no gaps.
spec fn is_numbering(numbers: Numbers) -> Bool {
  every name, number in numbers {
    number < numbers.size and every other, its in numbers { (its == number) == (other == name) }
  }
}

// Gives a new name the next number.
fn number_of(edit numbers: Numbers, take key: Text, scope: Size = 0) -> Size {
  claim if is_numbering(old numbers) { is_numbering(numbers) }

  next = numbers.size
  numbers.get_or_insert((scope, key), next)
}

fn parse_points(cell: Str, separator: csv.Separator) -> Points {
  // Where there's no decimal comma to allow for, a score is just the number that's written.
  claim if succeeds and separator != ';' { unicode.trim(cell).to_float() == F64(result) }

  written = unicode.trim(cell)
  if written.is_empty() { fail Problem.no_score }

  // Spreadsheets separate cells by semicolons in the countries that write a decimal comma.
  number = if separator == ';' { written.replace(",", ".").to_float() } else { written.to_float() }
  value = number else fail Problem.not_a_number

  // A number that's too small for a float is read as 0.
  if value == 0.0 and written.lower_ascii().cut('e').0.bytes.any(byte => byte is '1'..='9') {
    fail Problem.out_of_range
  }

  Points.of(value) else fail Problem.out_of_range
}
