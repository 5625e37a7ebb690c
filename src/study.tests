import io
import random
import system { FakeDisk }
import ./generated
import ./plain
import ./positions
import ./samples

with Fs, Disk, FileInfo, FileControl = FakeDisk.new()

fn expect_plain_answers(sheet: Job, file: Str) {
  (machine, travel) = (sheet.machine, sheet.machine.travel)
  plain_moves = plain.parse(file, sheet.tool_lengths)
  converter = Converter.new(machine, samples.parse(file, sheet))
  study = run(sheet, converter, all_setups(sheet))
  for verdict in study.verdicts {
    poses = plain.poses(plain_moves, machine, verdict.setup)
    expect verdict.rooms == plain.rooms(poses, travel)
    expect verdict.offence?.at == plain.first_offence(poses, travel)
    if verdict.offence is some(offence) {
      expect offence.pose == poses[offence.at] and offence.line == plain_moves[offence.at].line
    }
  }

  chosen = study.recommendation else return
  poses = plain.poses(plain_moves, machine, chosen.plan.setup)
  drift = chosen.plan.drift
  expect ((drift.tip * 1e6).ceil(), (drift.direction * 1e6).ceil())
    == plain.drift(plain_moves, poses, machine, chosen.plan.setup.spot)
  expect chosen.swings == plain.swings(poses, sheet.max_swing).map(at => Swing {
    at,
    line: plain_moves[at].line,
    tilts: (poses[at - 1].tilt, poses[at].tilt),
    turns: (poses[at - 1].turn, poses[at].turn),
  })

  positions.save("csv", converter, chosen.plan.setup)
  expect io.read_text("csv") == plain.csv(plain_moves, poses, machine)
}

test "every answer is the plain version's" (seed: u32) {
  var rng = random.new(seed)
  sheet = generated.any_job(edit rng, 2)
  expect_plain_answers(sheet, generated.any_path(edit rng, 600))
}

const bracket_job: [u8] = embed "../example/bracket.job"
const bracket_path: [u8] = embed "../example/bracket.path"

test "so are the bracket's" {
  expect_plain_answers(job.parse(bracket_job), bracket_path.utf8_lossy())
}
