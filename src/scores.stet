// Reads a file of judges, routines and scores.
import csv
import unicode

// The range keeps every variance, which is in squared units, well inside what a float can hold.
pub type Points = F64 where it == 0.0 or 1e-100 <= it.abs() <= 1e100

// Who scored what. Judges and routines are each numbered from 0, as they first appear.
pub data Assignment { judge: Size, routine: Size }

pub data Score { assignment: Assignment, points: Points, line: Size }

pub data Meet { judge_count: Size, routine_count: Size, scores: List<Score> }

pub table Problem | message: Str {
  not_utf8        | "the file isn't UTF-8 text"
  bad_header      | "the first row must name the columns judge, routine and score"
  joined_rows     | "a quote here joins several rows into one. Write out any ditto marks"
  no_judge        | "the judge is blank"
  no_routine      | "the routine is blank"
  no_score        | "the score is blank. If none was given, leave the row out"
  not_a_number    | "the score isn't a number"
  out_of_range    | "the size of a score must be 0, or from 1e-100 to 1e100"
}

pub data BadLine { line: Size, problem: Problem }

pub fn Meet.assignments(self) -> List<Assignment> {
  claim result.size == @scores.size
  claim every at, score in @scores { result[at] == score.assignment }

  @scores.map(score => score.assignment)
}

pub fn decode(bytes: [u8]) -> Str {
  claim succeeds == (bytes.utf8() is not none)
  claim if succeeds { result.bytes == bytes }

  if bytes.utf8() is some(text) { return text }
  at = bytes.split('\n').list().find_where(line => line.utf8() is none)
    else panic("lines of UTF-8 join into UTF-8")
  fail BadLine { line: at + 1, problem: :not_utf8 }
}

pub fn parse(text: Str) -> Meet {
  separator = csv.guess_separator(text)
  var rows = csv.named_reader(text, separator)
  header = rows.names
  rows.rename_columns(name => unicode.name_key(name))
  judge_column = find_column(rows, "judge")
  routine_column = find_column(rows, "routine")
  score_column = find_column(rows, "score")
  if lines_with_scores(header, score_column, separator) > 0 {
    fail BadLine { line: rows.line, problem: :joined_rows }
  }

  var judges = Map<Text, Size>(), routines = Map<Text, Size>(), scores = List<Score>()
  while rows.next() {
    // A spreadsheet writes an empty row as a line of separators.
    if rows.row.all(cell => cell.is_blank()) { continue }

    line = rows.line
    if lines_with_scores(rows.row, score_column, separator) > 1 {
      fail BadLine { line, problem: :joined_rows }
    }

    judge = number_of(edit judges, rows.row[judge_column])
      else fail BadLine { line, problem: :no_judge }
    routine = number_of(edit routines, rows.row[routine_column])
      else fail BadLine { line, problem: :no_routine }
    points = parse_points(rows.row[score_column], separator) catch problem {
      fail BadLine { line, problem }
    }

    scores.push(Score { assignment: Assignment { judge, routine }, points, line })
  }

  Meet { judge_count: judges.size, routine_count: routines.size, scores }
}

fn find_column(rows: csv.Reader, name: Str) -> Size {
  rows.names.find_where(heading => heading == name)
    else fail BadLine { line: rows.line, problem: :bad_header }
}

// Two stray quotes, such as ditto marks, make one valid cell of everything between them, and the
// scores there would be lost. If a row has several lines, this counts those that read as a whole
// row with a score. With a long name or note, that's at most one.
fn lines_with_scores(cells: [Text], score_column: Size, separator: csv.Separator) -> Size {
  if not cells.any(cell => cell.has('\n')) { return 0 }

  between = "{Char(separator)}"
  unquoted = cells.map(cell => if cell.has('\n') { copy cell } else { cell.replace(between, "") })
  unquoted.join(between).lines().count(line => {
    parts = line.split(separator).list()
    if parts.size != cells.size { return false }
    _ = parse_points(parts[score_column], separator) catch _ { return false }
    true
  })
}

// Gives a new name the next number. Returns none for a blank name.
fn number_of(edit numbers: Map<Text, Size>, name: Str) -> Size? {
  key = unicode.name_key(name)
  if key.is_empty() { return none }
  next = numbers.size
  numbers.get_or_insert(key, next)
}

fn parse_points(cell: Str, separator: csv.Separator) -> Points {
  written = unicode.trim(cell)
  if written.is_empty() { fail Problem.no_score }

  // Spreadsheets separate cells by semicolons in the countries that write a decimal comma.
  number = if separator == ';' { written.replace(",", ".").to_float() } else { written.to_float() }
  value = number else fail Problem.not_a_number

  // A number that's too small for a float is read as 0.
  if value == 0.0 and written.lower_ascii().cut('e').0.bytes.any(byte => byte is '1'..='9') {
    fail Problem.out_of_range
  }

  Points.of(value) else fail Problem.out_of_range
}
