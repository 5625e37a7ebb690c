import io
import random
import system { FakeDisk }
import ./generated
import ./notation
import ./plain
import ./positions
import ./samples

with Fs, Disk, FileInfo, FileControl = FakeDisk.new()

fn expect_plain_answers(sheet: Job, file: Str) {
  (machine, travel) = (sheet.machine, sheet.machine.travel)
  plain_moves = plain.parse(file, sheet.tool_lengths)
  converter = Converter.new(machine, samples.parse(file, sheet))
  study = run(sheet, converter, all_setups(sheet))
  for verdict in study.verdicts {
    poses = plain.poses(plain_moves, machine, verdict.setup)
    expect verdict.rooms == plain.rooms(poses, travel)
    expect verdict.offence?.at == plain.first_offence(poses, travel)
    if verdict.offence is some(offence) {
      expect offence.pose == poses[offence.at] and offence.line == plain_moves[offence.at].line
    }
  }

  chosen = study.recommendation else return
  poses = plain.poses(plain_moves, machine, chosen.plan.setup)
  drift = chosen.plan.drift
  expect ((drift.tip * 1e6).ceil(), (drift.direction * 1e6).ceil())
    == plain.drift(plain_moves, poses, machine, chosen.plan.setup.spot)
  expect chosen.swings == plain.swings(poses, sheet.max_swing).map(at => Swing {
    at,
    line: plain_moves[at].line,
    tilts: (poses[at - 1].tilt, poses[at].tilt),
    turns: (poses[at - 1].turn, poses[at].turn),
  })

  positions.save("csv", converter, chosen.plan.setup, :wound)
  expect io.read_text("csv") == plain.csv(plain_moves, poses, machine)

  overrun = notation.first_overrun(converter, chosen.plan.setup.way)
  expect overrun?.at == plain.first_overrun(poses, travel)
  if overrun is some(found) {
    expect found.line == plain_moves[found.at].line
    return
  }

  positions.save("csv", converter, chosen.plan.setup, :wrapped)
  expect io.read_text("csv") == plain.csv(plain_moves, poses.map(plain.wrapped), machine)
}

test "every answer is the plain version's" (seed: u32) {
  var rng = random.new(seed)
  sheet = generated.any_job(edit rng, 2)
  expect_plain_answers(sheet, generated.any_path(edit rng, 600))
}

// Returns a job whose C can't face every way, and a path that starts upright.
fn any_upright_start(edit rng: random.Rng) -> (Job, Text) {
  var sheet = generated.any_job(edit rng, 2), file = "tool 0\n"
  low = rng.below(800) - 400
  sheet.machine.travel.turn = samples.span(low, low + rng.below(300))
  for _ in 0..[1, 255, 256, 257, 600][rng.below(5)] {
    file.add("{rng.below(120) - 60} {rng.below(80) - 40} 10 0 0 1\n")
  }

  if rng.below(3) > 0 { file.add(generated.any_path(edit rng, 50)) }
  (sheet, file)
}

test "no rejection blames C at a move where any C would do" (seed: u32) {
  var rng = random.new(seed)
  (sheet, file) = any_upright_start(edit rng)
  converter = Converter.new(sheet.machine, samples.parse(file, sheet))
  for verdict in run(sheet, converter, all_setups(sheet)).verdicts {
    if verdict.offence?.pose is some(pose) and pose.tilt % 1_800_000 == 0 {
      expect sheet.machine.travel.turn?.has(pose.turn) == true
    }
  }
}

test "every answer for a path that starts upright is the plain version's" (seed: u32) {
  var rng = random.new(seed)
  (sheet, file) = any_upright_start(edit rng)
  expect_plain_answers(sheet, file)
}

const bracket_job: [u8] = embed "../example/bracket.job"
const bracket_path: [u8] = embed "../example/bracket.path"

test "every answer for the bracket is the plain version's" {
  expect_plain_answers(job.parse(bracket_job), bracket_path.utf8_lossy())
}
