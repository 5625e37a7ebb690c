// Puts the steps together: judge each setup, and choose one.
import parallel
import ./audit
import ./choice { Plan }
import ./convert { Converter, Setup, Swing }
import ./job { Job }
import ./lean { Way }
import ./survey { Verdict }

pub data Recommendation { plan: Plan, verdict: Verdict, swings: List<Swing> }

pub data Study { verdicts: List<Verdict>, recommendation: Recommendation? }

pub fn all_setups(job: Job) -> List<Setup> {
  job.spots.flat_map(spot => Way.all.map(way => Setup { spot, way }))
}

// Says that every slide stays at least `gap` counts from both of its limits, all along the path.
spec fn keeps_clear(converter: Converter, setup: Setup, gap: Int) -> Bool {
  every move in 0..converter.path.size {
    every slide in 0..3 { audit.room_at(converter, setup, move, slide) >= gap }
  }
}

// Checking this many positions takes a few milliseconds.
const most_to_check = 2_000_000

// Says whether every setup gets the full check that the recommended one does. A lone setup always
// does.
fn is_small(moves: Int, setups: Int) -> Bool { moves * (setups - 1) <= most_to_check }

pub fn run(job: Job, converter: Converter, setups: [Setup]) -> Study {
  claim result.verdicts.size == setups.size
  claim every at, verdict in result.verdicts {
    identical(verdict.setup, setups[at]) and audit.is_shown(converter, verdict)
  }

  // No earlier move offends, and no move leaves less room.
  claim if converter.path.size * (setups.size - 1) <= 2_000_000 {
    every verdict in result.verdicts {
      audit.misses_nothing(converter, verdict, 0, converter.path.size)
    }
  }

  // One of the setups is recommended if any fits. It fits, and converts back.
  claim (result.recommendation is none)
    == every setup in setups { not audit.fits(converter, setup) }
  claim if result.recommendation is some(chosen) {
    identical(chosen.plan.setup, chosen.verdict.setup)
      and (any verdict in result.verdicts { identical(verdict, chosen.verdict) })
      and audit.fits(converter, chosen.plan.setup)
      and audit.misses_nothing(converter, chosen.verdict, 0, converter.path.size)
      and audit.come_back(converter, chosen.plan.setup, 0, converter.path.size)
  }

  // Whatever gap another setup that fits would leave, the recommended one leaves too.
  claim if result.recommendation is some(chosen) {
    every other in setups {
      every gap: Int {
        if audit.fits(converter, other) and keeps_clear(converter, other, gap) {
          keeps_clear(converter, chosen.plan.setup, gap)
        }
      }
    }
  }

  claim if result.recommendation is some(chosen) {
    converter.lists_swings(
      chosen.plan.setup.way,
      job.max_swing,
      0,
      converter.path.size,
      chosen.swings,
    )
  }

  verdicts = survey.judge(converter, setups)
  swings = [converter.swings(:positive, job.max_swing), converter.swings(:negative, job.max_swing)]

  // Each offence is real, so no setup that fits is left out of the choice.
  prove every at, setup in setups {
    if audit.fits(converter, setup) { verdicts[at].offence is none }
  }

  leader = choice.best(verdicts, [swings[0].size, swings[1].size])
  if is_small(converter.path.size, setups.size) { check_others(converter, verdicts, leader) }
  best = leader else return Study { verdicts, recommendation: none }

  verdict = verdicts[best]
  plan = Plan.checked(converter, verdict)
  prove every at, other in setups {
    every gap: Int {
      if audit.fits(converter, other) and keeps_clear(converter, other, gap) {
        keeps_clear(converter, plan.setup, gap)
      }
    }
  } by {
    rooms_are_at_least(converter, verdicts[at], gap)
    leaves_its_rooms(converter, verdict, gap)
  }

  recommendation = Recommendation { plan, verdict, swings: swings[Int(verdict.setup.way)] }
  Study { verdicts, recommendation }
}

fn check_others(converter: Converter, verdicts: [Verdict], best: Int?) {
  claim every at, verdict in verdicts {
    best == at or audit.misses_nothing(converter, verdict, 0, converter.path.size)
  }

  agreed = parallel.filled_by(
    verdicts.size,
    at => best == at or audit.agrees_in_full(converter, verdicts[at]),
  )
  if agreed.has(false) { panic("the survey missed a move that matters") }
}

proof fn rooms_are_at_least(converter: Converter, verdict: Verdict, gap: Int) {
  require audit.is_shown(converter, verdict)
  claim if keeps_clear(converter, verdict.setup, gap) {
    every slide in 0..3 { gap <= verdict.rooms[slide] }
  }
}

proof fn leaves_its_rooms(converter: Converter, verdict: Verdict, gap: Int) {
  require audit.misses_nothing(converter, verdict, 0, converter.path.size)
  claim if every slide in 0..3 { gap <= verdict.rooms[slide] } {
    keeps_clear(converter, verdict.setup, gap)
  }
}
