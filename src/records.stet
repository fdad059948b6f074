// Reads the storms' records from CSV, with one row for each hour of each storm.
import csv
import unicode
import ./fractions { Fraction }
import ./net_rain { LossMethod }
import ./rules { is_rain }

const required_columns: List<Text> = ["storm", "hour", "rain", "flow"]

// How a missing reading may be written, in lower case.
const missing_marks: List<Text> = ["", "?", "-", "na", "n/a", "nan"]

// One storm, in the user's units. `background` and `loss` are none unless the storm has its own.
pub data Record {
  name: Text,
  background: Fraction? = none,
  loss: Fraction? = none,
  rain: List<Fraction> = [],
  flow: List<Fraction?> = [],
}

pub table Mistake     | message: Str {
  no_name             | "the storm has no name"
  bad_hour            | "the hour has to be a whole number"
  hour_out_of_step    | "a storm's hours have to go up by one; for a missing reading, keep the row and leave its flow blank"
  missing_rain        | "the rain can't be missing; write 0 for a dry hour"
  bad_rain            | "the rain has to be a number that's 0 or more"
  bad_flow            | "the flow has to be a number that's 0 or more, or blank if it's missing"
  bad_background      | "the background has to be a number that's 0 or more, or blank"
  unsteady_background | "the background has to stay the same throughout a storm"
  bad_loss            | "the loss has to be a number that's 0 or more, or blank"
  bad_share           | "a proportional loss is a share, so it can't be more than 1"
  unsteady_loss       | "the loss has to stay the same throughout a storm"
}

pub type RecordError = no_column(Text) | bad_row(line: Size, Mistake)

pub fn RecordError.message(self) -> Text {
  match self {
    :no_column(name) => "the header has no column called {name}"
    :bad_row(line, mistake) => "line {line}: {mistake.message}"
  }
}

data Row {
  storm: Text,
  hour: Int,
  rain: Fraction,
  flow: Fraction?,
  background: Fraction?,
  loss: Fraction?,
}

// A column that the file doesn't have is blank.
fn cell(reader: csv.Reader, column: Str) -> Text { unicode.trim(reader.get(column) else "") }

// Returns none if the cell is marked as missing.
fn parse_amount(text: Str, mistake: Mistake) -> Fraction? {
  // A missing reading never becomes a number, and a number never goes missing.
  claim if missing_marks.has(text.lower_ascii()) { succeeds and result is none }
  claim if succeeds and not missing_marks.has(text.lower_ascii()) {
    result is not none and result == Fraction.parse(text)
  }

  if missing_marks.has(text.lower_ascii()) { return none }
  some(Fraction.parse(text) else fail mistake)
}

fn parse_loss(text: Str, method: LossMethod) -> Fraction? {
  loss = try parse_amount(text, :bad_loss)
  if not method.allows(loss) { fail Mistake.bad_share }
  loss
}

fn parse_row(reader: csv.Reader, losses: LossMethod?) -> Row {
  claim if succeeds { result.rain.numerator.value() >= 0 }

  storm = cell(reader, "storm")
  if storm.is_empty() { fail Mistake.no_name }

  Row {
    storm,
    hour: cell(reader, "hour").to_int() else fail Mistake.bad_hour,
    rain: parse_amount(cell(reader, "rain"), :bad_rain) else fail Mistake.missing_rain,
    flow: parse_amount(cell(reader, "flow"), :bad_flow),
    background: parse_amount(cell(reader, "background"), :bad_background),
    loss: if losses is some(method) { parse_loss(cell(reader, "loss"), method) } else { none },
  }
}

// Reads on in a column that has one value for a storm, which may be on any of its rows.
fn steady(earlier: Fraction?, given: Fraction?, mistake: Mistake) -> Fraction? {
  value = given else return earlier
  if earlier is some(before) and before.compare(value) != 0 { fail mistake }
  value
}

// A storm whose rows are still being read.
type Draft { record: Record, last_hour: Int? = none }
  claim is_rain(@record.rain)

fn Draft.add(edit self, row: Row) {
  proved require row.rain.numerator.value() >= 0

  // Rain and flow stay in step, and a gap keeps its place.
  claim if succeeds {
    @record.rain == old @record.rain + [row.rain] and @record.flow == old @record.flow + [row.flow]
  }

  claim if succeeds and (old @last_hour) is some(last) { row.hour == last + 1 }
  claim if succeeds { @last_hour == row.hour }

  // A skipped row would shift every later reading by an hour.
  if @last_hour is some(last) and last.checked_add(1) != row.hour { fail Mistake.hour_out_of_step }

  @record.background = steady(@record.background, row.background, :unsteady_background)
  @record.loss = steady(@record.loss, row.loss, :unsteady_loss)
  @last_hour = row.hour
  @record.rain.push(row.rain)
  @record.flow.push(row.flow)
}

// Returns the storms in the order that they first appear. Their losses are only read if there's a
// method for them.
pub fn parse(text: Str, losses: LossMethod? = none) -> List<Record> {
  claim if succeeds {
    every record in result { is_rain(record.rain) }
  }

  var reader = csv.named_reader(text, ',')
  reader.rename_columns(name => unicode.trim(name).lower_ascii())
  for column in required_columns {
    if not reader.names.has(column) { fail RecordError.no_column(column) }
  }

  var drafts = Map<Text, Draft>()
  while reader.next() {
    // A spreadsheet saves an empty row as a line of commas.
    if reader.row.all(content => content.is_blank()) { continue }

    {
      row = parse_row(reader, losses)
      drafts.get_or_insert(row.storm, Draft { record: Record { name: row.storm } }).add(row)
    } catch mistake {
      fail RecordError.bad_row(reader.line, mistake)
    }
  }

  drafts.map((_, draft) => draft.record)
}
