// The command: reads the options and the storms' records, and prints the report.
import big { Integer }
import cli
import csv
import io
import system
import unicode
import ./fractions { Fraction }
import ./losses { NoLastReading, take_out }
import ./net_rain { LossMethod }
import ./questions { Hours, Question, Refusal }
import ./ratios { Ratio, equals, ratio, times }
import ./records { RecordError }
import ./report { Notation, report }
import ./rules
import ./study { study }

type Positive = Fraction where it.sign() > 0, "has to be more than 0"

type RainPattern { depths: List<Fraction> }
  claim rules.is_rain(@depths)

RainPattern is Shown {
  fn text(self) -> Text { @depths.map(depth => depth.exact_text()).join(",") }
}

RainPattern is FromText {
  misfit = "has to be numbers that are 0 or more, with commas between them"

  fn read(text: Str) -> RainPattern? {
    var depths = List<Fraction>()
    for depth in text.split(',') { depths.push(try Fraction.parse(unicode.trim(depth))) }
    RainPattern { depths }
  }
}

// Recovers a river's response to one unit of rain. FILE is a CSV file with the columns storm, hour,
// rain and flow, or - for standard input. Leave a flow blank if the reading is missing.
data Options {
  file: cli.FileOrDash,
  background: Fraction,  // the river's steady flow when there's no rain
  area: Positive?,  // the catchment's area, for rain in mm and flow in m3/s
  volume: Positive?,  // or the sum of the hourly flows from one unit of rain (1 without either)
  hours: Hours?,  // how long the response lasts, if not as long as the records show
  predict: RainPattern?,  // predict the flow for this hourly rain, such as 2,0,1.5
  losses: LossMethod?,  // read rain as gauge rain, and take out losses by this method
  predict_loss: Fraction?,  // the loss of the rain in --predict, if not the storms' median
  smooth: Bool,  // also show a smoothed response, with its errors and its prediction
  fractions: Bool,  // print exact fractions in place of decimals
}
  where area is none or volume is none, "give --area or --volume, but not both",
    predict_loss is none or (losses is not none and predict is not none),
    "--predict-loss needs both --losses and --predict",
    if (losses, predict_loss) is (some(method), some(loss)) { method.allows(loss) } else { true },
    "--predict-loss can't be more than 1, since a proportional loss is a share"

Options is cli.Cli {
  file as "FILE",
  background as "-b --background FLOW",
  area as "--area KM2",
  volume as "--volume SUM",
  predict as "-p --predict RAIN",
  losses as "--losses METHOD",
  predict_loss as "--predict-loss X"
}

fn Options.unit_volume(self) -> Fraction {
  claim if @area is some(area) {
    equals(times(ratio(result), Ratio { above: 36, below: 10 }), ratio(area))
  } else if @volume is some(volume) {
    result == volume
  } else {
    result.numerator.value() == result.denominator.value()
  }

  // A millimeter of rain on a square kilometer is 1,000 m³, and an hour of 1 m³/s is 3,600 m³.
  if @area is some(area) {
    return area.times(Integer.from_int(1000)).over(Integer.from_int(3600))
  }

  @volume else Fraction.whole(1)
}

fn answer(options: Options, text: Str) -> Text {
  question = Question {
    background: options.background,
    volume: options.unit_volume(),
    hours: options.hours,
    new_rain: options.predict?.depths else [],
    smooth: options.smooth,
  }

  notation: Notation = if options.fractions { :fractions } else { :decimals }
  storms = records.parse(text, options.losses)
  method = options.losses else return report(study(storms, question), none, notation)

  losses = take_out(storms, question, method, options.predict_loss)
  report(study(losses.storms.map(storm => storm.record), losses.question), losses, notation)
}

fn complain(exit_code: u8, message: Str) -> u8 {
  io.report(exit_code, "hydrograph: {system.unquoted_line(message)}")
}

fn main() -> u8 {
  options = cli.read<Options>("hydrograph", reject_repeats: true) catch e { return cli.report(e) }
  bytes = io.reader_or_stdin(options.file.path()).read_all() catch e { return complain(2, "{e}") }
  text = bytes.utf8() else return complain(1, "the records aren't UTF-8")

  output = answer(options, text) catch e {
    return match e {
      csv.ParseError(error) => complain(1, "{error}")
      RecordError(error) => complain(1, error.message())
      NoLastReading(refusal) => complain(1, refusal.message())
      Refusal(refusal) => complain(1, refusal.message())
    }
  }

  io.with_stdout(add => add(output)) catch e { return complain(3, "the output was lost: {e}") }
  0
}
