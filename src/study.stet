// Puts the steps together: judge each setup, and choose one.
import ./choice { Plan }
import ./convert { Converter, Setup, Swing }
import ./job { Job }
import ./lean { Way }
import ./survey { Verdict }

pub data Recommendation { plan: Plan, verdict: Verdict, swings: List<Swing> }

pub data Study { verdicts: List<Verdict>, recommendation: Recommendation? }

pub fn all_setups(job: Job) -> List<Setup> {
  job.spots.flat_map(spot => Way.all.map(way => Setup { spot, way }))
}

pub fn run(job: Job, converter: Converter, setups: [Setup]) -> Study {
  verdicts = survey.judge(converter, setups)
  swings = Way.all.map(way => converter.swings(way, job.max_swing))
  best = choice.best(verdicts, [swings[0].size, swings[1].size])
  recommendation = best.map(at => Recommendation {
    plan: Plan.checked(converter, verdicts[at]),
    verdict: verdicts[at],
    swings: swings[Int(verdicts[at].setup.way)],
  })

  Study { verdicts, recommendation }
}
