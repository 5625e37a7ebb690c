// Words a study for the machinist.
import unicode
import ./axes { Axis, counts_text }
import ./job { Job, Machine }
import ./notation { Notation, Overrun }
import ./round_trip { tolerance }
import ./study { Recommendation, Study }
import ./survey { Offence, Verdict }

pub fn text(job: Job, study: Study, notation: Notation) -> Text {
  setups = setup_table(job.machine, study)
  chosen = study.recommendation else return "No setup fits.\n\n{setups}"
  [headline(chosen), setups, swing_list(job, chosen, notation)].join("\n")
}

fn headline(chosen: Recommendation) -> Text {
  setup = chosen.plan.setup
  drift = chosen.plan.drift
  """
    Clamp the part at {setup.spot.name}, and use {setup.way.name} tilt.
    Every path point is within travel, and the slides have {counts_text(chosen.verdict.room())} to spare.
    Converted back, the tip is within {drift_text(drift.tip)} of the path (tolerance {tolerance.tip}),
    and the direction within {drift_text(drift.direction)} degrees (tolerance {tolerance.direction}).

    """
}

fn drift_text(drift: F64) -> Text { (round_trip.millionths(drift) / 1e6).to_fixed(6) }

fn setup_table(machine: Machine, study: Study) -> Text {
  var rows: List<List<Text>> = [["Spot", "Tilt", "X room", "Y room", "Z room", "Verdict"]]
  for verdict in study.verdicts {
    [x, y, z] = verdict.rooms
    outcome = if verdict.offence is some(offence) {
      rejection(machine, offence)
    } else if study.recommendation?.plan.setup == verdict.setup {
      "recommended"
    } else {
      "fits"
    }

    rows.push([
      verdict.setup.spot.name,
      verdict.setup.way.name,
      counts_text(x),
      counts_text(y),
      counts_text(z),
      outcome,
    ])
  }

  unicode.format_table(rows, [:left, :left, :right, :right, :right, :left])
}

fn rejection(machine: Machine, offence: Offence) -> Text {
  var reasons = List<Text>()
  for axis in Axis.all {
    limits = machine.travel.of(axis) else continue
    position = offence.pose.at(axis)
    if limits.has(position) { continue }

    (side, limit) = if position < limits.low {
      ("below", limits.low)
    } else {
      ("above", limits.high)
    }

    reasons.push("{machine.letter(axis)} {counts_text(position)} is {side} {counts_text(limit)}")
  }

  "rejected at {move_name(offence.at, offence.line)}: {reasons.join(", ")}"
}

pub fn overrun_text(overrun: Overrun) -> Text {
  reason = match overrun.cause {
    :beyond(written) => "it's written as {counts_text(written)}"
    :unwinds(from, to) => "it has to go the long way, from {counts_text(from)} to {counts_text(to)}"
    :runs_past(reached) => "the short way takes it to {counts_text(reached)}"
  }

  "with --wrap, C would leave its travel at {move_name(overrun.at, overrun.line)}, where {reason}"
}

fn move_name(at: Int, line: Int) -> Text { "move {at + 1} (line {line})" }

fn swing_list(job: Job, chosen: Recommendation, notation: Notation) -> Text {
  count = chosen.swings.size
  var list = "Swings of more than {counts_text(job.max_swing)} degrees in one move: {count}\n"
  for swing in chosen.swings {
    tilts = "{counts_text(swing.tilts.0)} to {counts_text(swing.tilts.1)}"
    (from, to) = (notation.written(swing.turns.0), notation.written(swing.turns.1))
    turns = "{counts_text(from)} to {counts_text(to)}"
    list.add(
      "  {move_name(swing.at, swing.line)}: {job.machine.letter(:tilt)} {tilts}, C {turns}\n"
    )
  }

  list
}
