// Writes the findings for a person to read.
import unicode
import ./division { Obstacle }
import ./fitting { Fit }
import ./fractions { Fraction }
import ./losses { Loss, Losses }
import ./series { Series }
import ./study { Findings }

pub type Notation = decimals | fractions

const units_hint = "Check the units, the background, and --area or --volume."

fn Notation.show(self, number: Fraction) -> Text {
  match self {
    :decimals => number.decimal_text()
    :fractions => number.exact_text()
  }
}

fn explanation(obstacle: Obstacle) -> Text {
  match obstacle {
    :too_few_readings => "no storm has enough readings in a row from its first rain"
    :remainder =>
      "it leaves a remainder, so the readings disagree or the response is too short (see --hours)"
    :flawed(:negative_flow) => "the quotient has a negative flow"
    :flawed(:wrong_volume(carried)) => "the quotient has the wrong volume, {carried.exact_text()}"
  }
}

fn verdict(fit: Fit) -> Text {
  quality = if fit.is_exact { "exact" } else { "approximate" }
  match fit.method {
    :division => "Fit: {quality}, by polynomial division.\n"
    :least_error(obstacle) => "Fit: {quality}, by least total absolute error.\n"
      + "Division didn't work: {explanation(obstacle)}.\n"
  }
}

// A name is written as a table would write it, so that it can't add a line to the report.
fn note_naming(names: [Text], remark: Str) -> Text {
  if names.is_empty() { return "" }
  unicode.format_table([["Note: these storms {remark}: {names.join(", ")}."]], [])
}

// Reasons not to trust the response as far as its error suggests.
fn warnings(findings: Findings) -> Text {
  var text = ""
  if findings.fit.rival is not none {
    text += "Note: several responses fit equally well. The earliest is chosen, and the latest is beside it.\n"
  }

  if not findings.unseen_hours.is_empty() {
    hours = findings.unseen_hours.map(hour => "{hour}").join(", ")
    text += "Note: no reading covers these hours of the response, which take any spare volume: {hours}.\n"
  }

  match findings.overall_runoff {
    :under_half =>
      text += "Note: the readings show under half of the modeled runoff. {units_hint}\n"
    :similar => text += note_naming(
      findings.off_by_a_tenth,
      "ran off over a tenth more or less than modeled, so check the background and --area or --volume",
    )
    :over_twice => text += "Note: the readings show over twice the modeled runoff. {units_hint}\n"
  }

  text
}

fn note_on(losses: Losses, applies: fn(Loss) -> Bool, remark: Str) -> Text {
  names = losses.storms.filter(storm => applies(storm.loss)).map(storm => storm.record.name)
  note_naming(names, remark)
}

fn loss_warnings(losses: Losses) -> Text {
  note_on(losses, loss => loss.exceeds_rain, "ran off more than their rain, so they have no loss")
    + note_on(
      losses,
      loss => loss.ends_high,
      "end with the river still high, so their losses may be too large",
    )
    + note_on(
      losses,
      loss => loss.falls_low,
      "fall well below their background, so their losses may be too large",
    )
}

fn loss_table(losses: Losses, notation: Notation) -> Text {
  var rows: List<List<Text>> = [["storm", "rain", "net", "loss", "bridged"]]
  for storm in losses.storms {
    rows.push([
      storm.record.name,
      notation.show(storm.gauge_total),
      notation.show(storm.net_total),
      notation.show(storm.loss.amount),
      "{storm.loss.bridged}",
    ])
  }

  unicode.format_table(rows, [:left, :right, :right, :right, :right])
}

// The first series is for the chosen response, and a second is for its rival.
fn flow_table(fitted: [Series], smoothed: Series?, notation: Notation) -> Text {
  var heading: List<Text> = ["hour", "flow"], columns = copy fitted
  if fitted.size > 1 { heading.push("latest") }
  if smoothed is some(flows) {
    heading.push("smoothed")
    columns.push(flows)
  }

  var rows: List<List<Text>> = [heading]
  for hour in 0..columns[0].numerators.size {
    rows.push(["{hour}"] + columns.map(flows => notation.show(flows.at(hour))))
  }

  unicode.format_table(rows, [:right, :right, :right, :right])
}

fn error_table(findings: Findings, notation: Notation) -> Text {
  var rows: List<List<Text>> = [["storm", "background", "readings", "missing", "error"]]
  for left in findings.leftovers {
    rows.push([
      left.storm,
      notation.show(left.background),
      "{left.readings}",
      "{left.missing}",
      notation.show(left.error),
    ])
  }

  if findings.smoothed is some(smoothed) {
    rows[0].push("smoothed")
    for at, left in smoothed.leftovers { rows[at + 1].push(notation.show(left.error)) }
  }

  unicode.format_table(rows, [:left, :right, :right, :right, :right, :right])
}

pub fn report(findings: Findings, losses: Losses?, notation: Notation) -> Text {
  fit = findings.fit
  var text = verdict(fit) + warnings(findings)
  if losses is some(taken) {
    text += loss_warnings(taken)
    text += "\nLosses ({taken.method.name})\n"
    text += loss_table(taken, notation)
  }

  text += "\nResponse to one unit of rain (volume {notation.show(fit.response.volume)})\n"
  text += flow_table(fit.candidates(), findings.smoothed?.response.flows, notation)
  text += "\nLeftover error (total {notation.show(findings.total_error)})\n"
  text += error_table(findings, notation)

  if not findings.predictions.is_empty() {
    text += "\nPredicted flow, with the background"
    if losses is some(taken) { text += " (loss {notation.show(taken.predict_loss)})" }
    text += "\n"
    text += flow_table(findings.predictions, findings.smoothed?.prediction, notation)
  }

  text
}
