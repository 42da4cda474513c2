fn rows_of(text: Str) -> List<(Size, Size, F64)> {
  parse(text).scores.map(score => (score.assignment.judge, score.assignment.routine, score.points))
}

test "columns are found by name, and others are ignored" {
  expect rows_of("Score, Routine ,note,JUDGE\n9.5,vault,,Ann\n 8 ,beam,fell,Ann\n-1e1,vault,,Bo\n")
    == [(0, 0, 9.5), (0, 1, 8.0), (1, 0, -10.0)]
}

test "case and the spaces around a name don't make a new judge or routine" {
  meet = parse("judge,routine,score\nZoë,\"Li, vault\",1\n ZOË ,\"li, Vault\",2\n")
  expect (meet.judge_count, meet.routine_count, meet.scores.size) == (1, 1, 2)
}

test "a spreadsheet's export is read" {
  expect rows_of("\u{feff}judge;routine;score\r\nAnn;1;13,466\r\n;;\r\n\r\nBo;1;9.5")
    == [(0, 0, 13.466), (1, 0, 9.5)]
  expect rows_of("judge\troutine\tscore\nAnn\t1\t9\n") == [(0, 0, 9.0)]
}

test "other columns are ignored, whatever their headings" {
  text = each(
    "judge,note,routine,score,Note\nAnn,a,vault,9,b\n",
    "judge;routine;score;D, E, penalty, bonus, total\nAnn;vault;9;1, 2, 3, 4, 5\n",
  )
  expect rows_of(text) == [(0, 0, 9.0)]
}

test "an empty row is skipped, wherever it is and however many cells it has" {
  empty = each(",,", " ", ",", ",,,,")
  expect rows_of("{empty}\njudge,routine,score\nAnn,vault,9\n") == [(0, 0, 9.0)]
  expect rows_of("judge,routine,score\nAnn,vault,9\n{empty}\n") == [(0, 0, 9.0)]
}

test "a good header isn't blamed for the rows under it" {
  text = "judge;routine;score\nA;1;9,5\nB;1;8,5;fell\nA;2;7,5;fell\nB;2;4,5\n"
  expect parse(text) fails csv.ParseError { line: 3, kind: :wrong_cell_count }
}

test "a file can't have two columns of scores" {
  expect parse(
    "judge,routine,score,{each("score", " Score")}\nAnn,vault,9,8\n"
  ) fails csv.ParseError { line: 1, kind: :duplicate_column }
}

test "a file needs its header" {
  expect parse(each("", "Ann,vault,9\n", "judge,routine\nAnn,vault\n")) fails BadLine {
    line: 1,
    problem: :bad_header,
  }
}

test "a bad row is refused with its line" {
  start = "judge,routine,score\nAnn,vault,9\n\n"
  expect parse("{start} ,vault,9") fails BadLine { line: 4, problem: :no_judge }
  expect parse("{start}Bo,,9") fails BadLine { line: 4, problem: :no_routine }
  expect parse("{start}Bo,vault, ") fails BadLine { line: 4, problem: :no_score }
  expect parse("{start}Bo,vault,9,5") fails csv.ParseError { line: 4, kind: :wrong_cell_count }
  expect parse("{start}Bo,vault,{each("nan", "inf", "1e999", "nine", "\"9,5\"")}") fails BadLine {
    line: 4,
    problem: :not_a_number,
  }

  expect parse("{start}Bo,vault,{each("2e100", "-1e-101", "1e-999", "0.05E-400")}") fails BadLine {
    line: 4,
    problem: :out_of_range,
  }
}

test "a row with several faults is refused for the one that ranks first" {
  [judge, routine, event] = [each("Bo", "", "?"), each("Mia", "", "?"), each("beam", "", "?")]
  (score, note) = (each("8", "high"), each("fell", "\",\n,\""))
  ranked = [
    (note != "fell", Problem.joined_rows),
    (judge == "?" or routine == "?", Problem.ditto_mark),
    (judge == "", Problem.no_judge),
    (event == "?", Problem.ditto_mark),
    (event == "", Problem.no_event),
    (routine == "", Problem.no_routine),
    (score == "high", Problem.not_a_number),
  ]
  (_, problem) = ranked.first_where(fault => fault.0) else return

  text = "judge,routine,event,score,note\n{judge},{routine},{event},{score},{note}"
  expect parse(text, "event") fails BadLine { line: 2, problem }
  expect parse("{text},extra", "event") fails csv.ParseError { line: 2, kind: :wrong_cell_count }
}

test "zero and the ends of the range are scores" {
  (written, points) =
    each(("0", 0.0), ("-0.00", 0.0), ("0E-15", 0.0), ("1e-100", 1e-100), ("-1e100", -1e100))
  expect rows_of("judge,routine,score\nAnn,vault,{written}") == [(0, 0, points)]
}

test "stray quotes can't hide a row" {
  rows = each(
    "\",beam,8,\n\",floor,7,",
    "Bo,\",8,\r\n\r\nCy,\",7,\"fell, twice\"",
    "Bo,beam,8,\"fell\nCy,beam,7,\nDi,beam,6,step of 6\"",
  )
  expect parse("judge,routine,score,note\nAnn,vault,9,\n{rows}\n") fails BadLine {
    line: 3,
    problem: :joined_rows,
  }

  expect parse("judge,routine,score,\"\nAnn,vault,9,\"\n") fails BadLine {
    line: 1,
    problem: :joined_rows,
  }
}

test "lone quotes can't hide a row, even one that's too short, too long or unscored" {
  rows = each(
    "\",beam,8\n\",floor,7,",
    "\",beam,8,fell, twice\n\",floor,7,",
    "\",beam,DNS,\n\",floor,7,",
    "Bo,\" ,8\r\nCy, \",7,",
  )
  expect parse("judge,routine,score,note\nAnn,vault,9,\n{rows}\n") fails BadLine {
    line: 3,
    problem: :joined_rows,
  }
}

test "a ditto mark is never a name, however it's typed, though a name or a note may have one" {
  mark = each("\"", "''", "“", "”", "„", "\u{2033}", "\u{3003}")
  padding = each("", " ")
  [alone, in_name] = [mark, "O{mark}Neil"].map(cell => {
    "\"{padding}{cell.replace("\"", "\"\"")}{padding}\""
  }) else panic("there are two cells")

  start = "judge,routine,score,note\nAnn,vault,9,\n"
  expect parse("{start}{each("{alone},beam", "Bo,{alone}")},8,") fails BadLine { line: 3, .. }
  expect rows_of("{start}{in_name},{in_name},8,{alone}") == [(0, 0, 9.0), (1, 1, 8.0)]
}

test "a name or a note may have several lines" {
  text = "note,judge,routine,score\n\"fell\non 1, 2, 3\",Ann,\"Li,\nvault\",9\n\"a\nb\",Bo,beam,8\n,Bo,bars,7"
  expect parse(text).scores.map(score => (score.line, score.points))
    == [(2, 9.0), (5, 8.0), (7, 7.0)]
}

test "a name in another encoding is refused with its line" {
  input =
    concat(["judge,routine,score\r\nZoë,vault,9\r\n\r\nZo", [u8(0xeb)], each("", ",beam,8\n")])
  expect decode(input) fails BadLine { line: 4, problem: :not_utf8 }
}

type Few = Int where 0 <= it <= 3

test "every row that's written is read back" (rows: List<(Few, Few, i16)>) {
  var text = "judge,routine,score\n"
  for (judge, routine, points) in rows { text.add("J{judge},R{routine},{points}\n") }

  scores = parse(text).scores
  expect scores.map(score => score.points) == rows.map(row => F64(row.2))
  for i, score in scores {
    for k, other in scores {
      expect (score.assignment.judge == other.assignment.judge) == (rows[i].0 == rows[k].0)
      expect (score.assignment.routine == other.assignment.routine) == (rows[i].1 == rows[k].1)
    }
  }
}

type Line = score(judge: Few, routine: Few, points: i8) | empty | separators | unscored | unnamed

test "every score is counted on its line, or the first wrong line is named" (lines: List<Line>) {
  (between, ending) = each((",", "\n"), (";", "\r\n"), ("\t", "\n"), ("|", "\n"))
  var written: List<Text> = [["score", "note", "judge", "routine"].join(between)]
  var expected = List<(Int, F64)>(), wrong = List<BadLine>()
  for entry in lines {
    line = written.size + 1
    cells: List<Text> = match entry {
      :score(judge, routine, points) => {
        expected.push((line, F64(points)))
        ["{points}", "", "J{judge}", "R{routine}"]
      }
      :empty => []
      :separators => ["", " ", "", ""]
      :unscored => {
        wrong.push(BadLine { line, problem: :no_score })
        ["", "", "J0", "R0"]
      }
      :unnamed => {
        wrong.push(BadLine { line, problem: :no_judge })
        ["9", "", "", ""]
      }
    }

    written.push(cells.join(between))
  }

  meet = parse(written.join(ending)) catch BadLine(bad) {
    expect wrong.first() == bad
    return
  }

  expect wrong.is_empty()
  expect meet.scores.map(score => (Int(score.line), F64(score.points))) == expected
}

table Extra  | text: Str {
  blank      | ""
  note       | "Note"
  commas     | "1,2,3,4,5,6"
  semicolons | "a;b;c;d;e;f"
  bars       | "a|b|c|d|e|f"
}

type Width = Int where 1 <= it <= 6

test "no extra columns or empty rows change what's read, or which line is blamed" (
  extras: List<Extra>,
  empty_above: List<Width>,
  empty_below: List<Width>,
  has_bad_rows: Bool,
) {
  between = each(",", ";", "\t", "|")
  ignored = extras.first_items(3).map(extra => between + extra.text.replace(between, " ")).join("")
  var lines = empty_above.map(width => " " + between.repeat(width - 1))
  lines.push(["judge", "routine", "score"].join(between) + ignored)
  lines += empty_below.map(width => " " + between.repeat(width - 1))
  row = ["Ann", "vault", if between == ";" { "9,5" } else { "9.5" }].join(between) + ignored
  lines.push(row)

  if has_bad_rows {
    text = lines.join("\n") + "\n{row}{between}fell".repeat(3)
    expect parse(text) fails csv.ParseError { line: lines.size + 1, kind: :wrong_cell_count }
  } else {
    expect parse(lines.join("\n")).scores
      == [Score { assignment: Assignment { judge: 0, routine: 0 }, points: 9.5, line: lines.size }]
  }
}

test "damaged input is read or refused, and never panics" (position: u16, new_byte: u8?) {
  var input = copy "judge,routine,score\n\"A, B\",vault,9.5\r\nC,beam,-1e1\n".bytes
  index = Int(position) % input.size
  if new_byte is some(byte) { input[index] = byte } else { input.truncate(index) }
  meet = parse(input.utf8_lossy()) catch _ { return }
  expect meet.scores.all(score => score.assignment.judge < meet.judge_count)
}

test "an event has its own routines, but shares its judges" {
  text = "judge,routine,score, APPARATUS\nAnn,Mia,9, Beam \nAnn,Mia,8,floor\nBo,mia,7,BEAM\n"
  meet = parse(text, "Apparatus ")
  expect meet.event_names == ["Beam", "floor"]
  expect meet.assignments().map(each => (each.judge, each.routine, each.event))
    == [(0, 0, 0), (0, 1, 1), (1, 0, 0)]
}

test "a column of events is ignored unless it's asked for" {
  meet = parse("judge,routine,score,event,event\nAnn,Mia,9,beam,\nAnn,Mia,8,'',floor\n")
  expect meet.event_names is none and meet.event_count() == 1 and meet.routine_count == 1
}

test "the events' heading has to be in the header once" {
  (headings, is_repeated) = each(("a, b, c, d, e", false), ("event; Event", true))
  expect parse("\njudge;routine;score;{headings}\n", "event") fails BadEventColumn {
    line: 2,
    heading: "event",
    is_repeated,
  }
}

test "a blank or a ditto mark in place of an event is refused with its line" {
  (cell, problem) = each(("", Problem.no_event), (" ", :no_event), ("\"\"\"\"", :ditto_mark))
  text = "judge,routine,score,event\nAnn,Mia,9,beam\nBo,Mia,8,{cell}\n"
  expect parse(text, "event") fails BadLine { line: 3, problem }
}

test "every row's event is read back" (rows: List<(Few, Few)>) {
  var text = "event,judge,routine,score\n"
  for (event, routine) in rows { text.add("E{event},Ann,R{routine},9\n") }

  meet = parse(text, "event")
  names = meet.event_names else panic("events were asked for")
  expect names == Set.of(rows.map(row => "E{row.0}")).keys()
  for i, one in meet.assignments() {
    expect names[one.event] == "E{rows[i].0}"
    for k, other in meet.assignments() {
      expect (one.routine == other.routine) == (rows[i] == rows[k])
    }
  }
}

// Reads a file whose third line has this cell in one column, and returns the problem with it.
fn problem_with(cell: Str, column: Size) -> Problem? {
  var cells: List<Text> = ["Bo", "Mia", "beam", "fell"]
  cells[column] = "\"{cell.replace("\"", "\"\"")}\""
  text = "score,judge,routine,event,note\n9,Ann,Mia,beam,\n8,{cells.join(",")}\n"
  meet = parse(text, "event") catch BadLine(bad) {
    expect bad.line == 3
    return bad.problem
  }

  expect meet.scores.size == 2
  none
}

const marks = "?-/.\"'`’‘“»´\u{ff02}\u{3003}…—№★👍\u{301}\u{200b}\u{feff}\u{e000}\u{1}"
const letters_and_numerals = "aZ7ßЖ李あ한عकǅ٣Ⅲ½②𝟘"

test "a cell is a name exactly if it has a letter or a numeral" (picks: List<u8>, column: u8) {
  choices = marks.char_list() + [' ', '\u{a0}']
  cell = picks.first_items(4).map(pick => "{choices[Int(pick) % choices.size]}").join("")
  at = Int(column) % 4
  expected: Problem? = if at == 3 {
    none
  } else if unicode.trim(cell).is_empty() {
    [Problem.no_judge, :no_routine, :no_event][at]
  } else {
    :ditto_mark
  }

  expect problem_with(cell, at) == expected
  for char in letters_and_numerals.chars { expect problem_with("{cell}{char}{cell}", at) is none }
}
