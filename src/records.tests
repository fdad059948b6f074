import ./samples { listed, listed_with_gaps }

const header = "storm,hour,rain,flow\n"

test "rows are gathered by storm, whatever the order and case of the columns" {
  records = parse(
    "\u{feff}Flow, Rain,note,HOUR,storm\r\n1.5, 2,x,7,b\r\n,,,,\r\n3,0,,-1,a\r\n0,1/3,,8,b\r\n"
  )
  expect records.map(record => record.name) == ["b", "a"]
  expect listed(records[0].rain) == "2 1/3"
  expect listed_with_gaps(records[0].flow) == "3/2 0"
}

test "spaces of any kind around a cell are ignored" {
  space = each(" ", "\t", "\u{a0}", "\u{202f}", "\u{3000}")
  records =
    parse("storm,hour,rain,flow,background{space}\na,0,1,3,2\n{space},,,,\na{space},1,0,{space},\n")
  expect records.map(record => record.name) == ["a"]
  expect listed_with_gaps(records[0].flow) == "3 missing"
  expect listed_with_gaps([records[0].background]) == "2"
}

test "a missing reading isn't read as zero" {
  mark = each("", " ", "?", "-", "NA", "n/a", "NaN")
  expect listed_with_gaps(parse("{header}a,0,1,{mark}\na,1,0,0\n")[0].flow) == "missing 0"
}

test "a storm may give its own background, once or on every row" {
  start = "storm,hour,rain,flow,background\na,0,1,1,2.5\n"
  records = parse("{start}a,1,0,1,\na,2,0,1,2.50\nb,0,1,1,\n")
  expect listed_with_gaps(records.map(record => record.background)) == "5/2 missing"
  expect parse("{start}a,1,0,1,3\n") fails RecordError.bad_row(3, :unsteady_background)
  expect parse("{start}a,1,0,1,low\n") fails RecordError.bad_row(3, :bad_background)
}

const with_loss = "storm,hour,rain,flow,Loss\na,0,1,1,0.5\n"

test "a storm may give its loss, on any of its rows" {
  method = each(LossMethod.all)
  records = parse("{with_loss}a,1,0,1,NA\na,2,0,1,1/2\nb,0,1,1,\nb,1,0,1,1\nc,0,1,1,\n", method)
  expect listed_with_gaps(records.map(record => record.loss)) == "1/2 1 missing"
  expect parse("{with_loss}a,1,0,1,0.6", method) fails RecordError.bad_row(3, :unsteady_loss)
  expect parse("{with_loss}b,0,0,1,{each("heavy", "-1")}", method) fails RecordError.bad_row(
    3,
    :bad_loss,
  )
}

test "a loss over 1 is refused if it's a share" {
  text = "{with_loss}b,0,1,1,1.5"
  expect parse(text, :proportional) fails RecordError.bad_row(3, :bad_share)
  expect listed_with_gaps([parse(text, each(LossMethod.constant, :initial))[1].loss]) == "3/2"
}

test "without a method, the loss column is ignored" {
  expect parse("{with_loss}a,1,0,1,heavy\na,2,0,1,3")[0].loss is none
}

test "a mistake is reported with its line" {
  start = "{header}a,0,1,1\n"
  expect parse("{start},1,0,1") fails RecordError.bad_row(3, :no_name)
  expect parse("{start}a,0.5,0,1") fails RecordError.bad_row(3, :bad_hour)
  expect parse("{start}a,{each(-1, 0, 2)},0,1") fails RecordError.bad_row(3, :hour_out_of_step)
  expect parse("{start}a,1,,1") fails RecordError.bad_row(3, :missing_rain)
  expect parse("{start}a,1,-1,1") fails RecordError.bad_row(3, :bad_rain)
  expect parse("{start}a,1,0,-999") fails RecordError.bad_row(3, :bad_flow)
  expect parse("{start}a,1,0") fails csv.ParseError { line: 3, .. }
  expect parse("storm,hour,rain\n") fails RecordError.no_column("flow")
}

test "the last possible hour has no next" {
  expect parse("{header}a,{Int.max_value()},1,1\na,0,1,1") fails RecordError.bad_row(
    3,
    :hour_out_of_step,
  )
}

test "damaged input is read or refused, without a panic" (position: u16, patch: Text) {
  text = "storm,hour,rain,flow,background\na,0,1.5,2e1,1/2\na,1,0,NA,\n"
  at = Int(position) % text.size
  records = parse("{text[..at]}{patch}{text[at + 1..]}") catch _ { return }
  expect records.all(record => record.rain.size == record.flow.size)
}
