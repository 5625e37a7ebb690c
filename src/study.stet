// Puts the steps together: convert the path, judge each setup, and choose one.
import ./choice { Plan }
import ./convert { Converter, Setup }
import ./job { Job }
import ./lean { Way }
import ./survey { Verdict }
import ./toolpath { Move }

// `swings` has the index of each abrupt move.
pub data Recommendation { plan: Plan, verdict: Verdict, swings: List<Int> }

pub data Study { verdicts: List<Verdict>, recommendation: Recommendation? }

pub fn all_setups(job: Job) -> List<Setup> {
  job.spots.flat_map(spot => Way.all.map(way => Setup { spot, way }))
}

pub fn run(job: Job, moves: [Move], setups: [Setup]) -> Study {
  converter = Converter.new(job.machine, moves)
  verdicts = survey.judge(converter, setups)
  swings = Way.all.map(way => converter.swings(way, job.max_swing))
  best = choice.best(verdicts, job.machine.travel, [swings[0].size, swings[1].size])
  recommendation = best.map(at => Recommendation {
    plan: Plan.checked(converter, verdicts[at].setup),
    verdict: verdicts[at],
    swings: swings[Int(verdicts[at].setup.way)],
  })

  Study { verdicts, recommendation }
}
