// Writes an estimate out for an official to read.
import printf
import unicode
import unicode/wrapping
import ./estimate { Estimate, Variance, Variances }
import ./likelihood { Mean, Source }
import ./percents
import ./scores { Meet }
import ./separation

const page_width = 80.0

type Note =
  | boundary(Source)
  | exact_fit
  | tie(Variances)
  | groups(count: Size)
  | groups_in_events(count: Size)
  | repeat(line: Size)
  | doubtful(lines: List<Size>)

table label(source: Source) -> Str {
  :routine => "Routines"
  :judge   => "Judges"
  :noise   => "Noise"
}

pub fn text(meet: Meet, found: Estimate) -> Text {
  // The table and the notes are this estimate's.
  claim before rows(variances) { identical(variances, found.variances) }
  claim before unicode.format_table(cells, _) { rows returned cells }
  claim notes(meet, found) returned _

  var counts =
    "Scores: {meet.scores.size}   Routines: {meet.routine_count}   Judges: {meet.judge_count}"
  if meet.event_names is some(names) { counts.add("   Events: {names.size}") }
  table = unicode.format_table(rows(found.variances), [:left, :right, :right, :right])
  var page = "{counts}\n\n{table}\n"
  for event, mean in found.means {
    of_event = if meet.event_names is some(names) { " for {on_one_line(names[event])}" } else { "" }
    page.add("Mean score{of_event}: {mean_text(mean)}\n")
  }

  page.add("{fit_line(found)}\n")
  for note in notes(meet, found) {
    lines = wrapping.at_spaces(note.wording(), page_width, word => F64(word.size))
    page.add("\n{lines.join("\n")}\n")
  }

  page
}

// The result as a single line. Any note that the split can't be read without follows on that line.
pub fn summary(meet: Meet, found: Estimate) -> Text {
  // The percents and the notes are this estimate's.
  claim whole_percents(found.variances) returned _
  claim notes(meet, found) returned _

  var counts = "{meet.scores.size} scores"
  if meet.event_names is some(names) {
    counts.add(" within {names.size} {if names.size == 1 { "event" } else { "events" }}")
  }

  var line = if whole_percents(found.variances) is some([routine, judge, noise]) {
    "Of the variation in {counts}, {routine}% comes from routines, {judge}% from judges and "
      + "{noise}% from noise."
  } else {
    "There is no variation in {counts}, so there are no shares."
  }

  for note in notes(meet, found) {
    if note.brief_wording() is some(words) { line.add(" {words}") }
  }

  "{line}\n"
}

// Returns none if there's no variance to share out.
fn whole_percents(variances: Variances) -> [Int; 3]? {
  claim (result is none) == (variances[0] == 0.0 and variances[1] == 0.0 and variances[2] == 0.0)
  claim if result is some(whole) { whole[0] + whole[1] + whole[2] == 100 }
  claim if result is some(whole) {
    every source in 0..3 {
      F64(whole[source] - 1)
        < 100.0 * (variances[source] / (variances[0] + variances[1] + variances[2]))
        < F64(whole[source] + 1)
    }
  }

  total = variances[0] + variances[1] + variances[2]
  if total == 0.0 { return none }
  percents.rounded([
    percent_of(variances[0], total),
    percent_of(variances[1], total),
    percent_of(variances[2], total),
  ])
}

fn rows(variances: Variances) -> List<List<Text>> {
  // Each source's row has the words "boundary estimate" after it exactly if its variance is 0.
  claim every source in 0..3 {
    (result[source + 1].last() == "boundary estimate") == (variances[source] == 0.0)
  }

  // And the numbers beside its name are its own variance and standard deviation.
  claim result[1][0] == "Routines" and result[2][0] == "Judges" and result[3][0] == "Noise"
  claim every source in 0..3 {
    result[source + 1][1] == number(variances[source])
      and result[source + 1][2] == number(variances[source].sqrt())
  }

  total = variances[0] + variances[1] + variances[2]
  [
    ["Source", "Variance", "Std. dev.", "Share"],
    source_row(:routine, variances[0], total),
    source_row(:judge, variances[1], total),
    source_row(:noise, variances[2], total),
    ["Total", number(total), number(total.sqrt()), share(total, total)],
  ]
}

fn source_row(source: Source, variance: Variance, total: F64) -> List<Text> {
  flag = if variance == 0.0 { "boundary estimate" } else { "" }
  [label(source), number(variance), number(variance.sqrt()), share(variance, total), flag]
}

// Significant digits, so that a small variance never looks like 0.
fn number(value: F64) -> Text {
  tested claim if 0.0 <= value <= 1e300 {
    result.to_float() is some(shown) and (shown - value).abs() <= 5.1e-5 * value
  }

  printf.format_double(value, 'g', 5)
}

fn share(variance: F64, total: F64) -> Text {
  if total == 0.0 { return "-" }
  percent = percent_of(variance, total)
  if 0.0 < percent < 0.05 { "<0.1%" } else { "{percent.to_fixed(1)}%" }
}

fn percent_of(variance: F64, total: F64) -> F64 { 100.0 * (variance / total) }

fn on_one_line(name: Str) -> Text {
  var shown = ""
  for char in name.replace("\r\n", "\n").chars {
    shown.push_char(if char.is_unsafe_to_print() { ' ' } else { char })
  }

  shown
}

// Gives the mean to the third digit of its standard error.
fn mean_text(mean: Mean) -> Text {
  if mean.error == 0.0 { return "{mean.value}" }
  places = 2.0 - mean.error.log10().floor()
  (value, error) = (to_places(mean.value, places), to_places(mean.error, places))
  "{value} (standard error {error})"
}

// It takes an exponent to go beyond the 100 places that `to_fixed` can write.
fn to_places(value: F64, places: F64) -> Text {
  if places <= 100.0 { return value.to_fixed(places.to_int_clamped(0, 100)) }
  printf.format_double(value, 'e', (places + value.abs().log10().floor()).to_int_clamped(0, 16))
}

fn fit_line(found: Estimate) -> Text {
  if found.log_likelihood is some(value) {
    "The fit converged. Restricted log-likelihood: {value.to_fixed(4)}"
  } else {
    "The fit is exact, so the restricted likelihood has no upper limit."
  }
}

fn notes(meet: Meet, found: Estimate) -> List<Note> {
  claim every source: Source {
    result.has(:boundary(source)) == (found.variances[Int(source)] == 0.0)
  }

  // A tie is always pointed out, with the rival's variances, and never otherwise.
  claim result.any(note => note is :tie(_)) == (found.rival is not none)
  claim every note in result {
    if note is :tie(rival) { found.rival == rival }
  }

  // So is every row that could hide others.
  claim result.has(:doubtful(meet.doubtful_lines)) == not meet.doubtful_lines.is_empty()

  var all = List<Note>()
  for source in Source.all {
    if found.variances[Int(source)] == 0.0 { all.push(:boundary(source)) }
  }

  if found.log_likelihood is none { all.push(:exact_fit) }
  if found.rival is some(rival) { all.push(:tie(rival)) }
  if found.has_split_event {
    count = found.group_count
    all.push(if meet.event_names is none { :groups(count) } else { :groups_in_events(count) })
  }

  if separation.first_repeat(meet.assignments()) is some(at) {
    all.push(:repeat(meet.scores[at].line))
  }

  if not meet.doubtful_lines.is_empty() { all.push(:doubtful(meet.doubtful_lines)) }

  all
}

fn Note.wording(self) -> Text {
  match self {
    :boundary(source) =>
      "The {source.name} variance is a boundary estimate: the best fit puts it at zero, the "
        + "lowest value allowed. That doesn't show that the true variance is zero."
    :exact_fit =>
      "Routines and judges account for these scores with nothing left over, which is rare in "
        + "real judging. Check that no scores were copied or worked out from others. The estimates "
        + "are the limit of the fit as the noise goes to zero."
    :tie(rival) => "Warning: a different split fits these scores just as well, with variances of "
      + "{number(rival[0])} for routines, {number(rival[1])} for judges and {number(rival[2])} for "
      + "noise. It takes more scores to choose between them."
    :groups(count) => "The judges form {count} groups with no routine in common. The fit assumes "
      + "that every group has the same mean and the same variances."
    :groups_in_events(count) => "The judges form {count} groups with no routine in common. The fit "
      + "assumes that groups in the same event have the same mean."
    :repeat(line) => "Line {line} is the first on which a judge scores the same routine "
      + "again. Every such row was counted as a separate score."
    :doubtful(lines) => "Warning: a quoted cell that runs over several lines is read as one cell, "
      + "so if a quote is stray, the scores after it weren't counted. "
      + lines.map(line => "Line {line} has such a cell.").join(" ")
  }
}

// For the summary. Returns none for a note that's left to the full report.
fn Note.brief_wording(self) -> Text? {
  match self {
    :boundary(source) => "The {source.name} variance is a boundary estimate of zero."
    :exact_fit => "The fit is exact, and is the limit as the noise goes to zero."
    :tie(_) => "Warning: a different split fits these scores just as well."
    :doubtful(_) => @wording()
    :groups(_) | :groups_in_events(_) | :repeat(_) => none
  }
}
