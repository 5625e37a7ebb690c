// Chooses the setup to recommend, and checks it again in full before anyone is told to use it.
import ./audit
import ./convert { Converter, Setup }
import ./round_trip { Drift }
import ./survey { Verdict }

// Says that each slide stays at least `gap` counts from both of its limits.
spec fn keeps_clear(verdict: Verdict, gap: Int) -> Bool {
  gap <= verdict.rooms[0] and gap <= verdict.rooms[1] and gap <= verdict.rooms[2]
}

// The higher rank is better. It has the slides' rooms from least to most, and then fewer swings.
fn rank(verdict: Verdict, swing_counts: [Size; 2]) -> (Int, Int, Int, Int) {
  [x, y, z] = verdict.rooms
  (least, most) = (min(x, min(y, z)), max(x, max(y, z)))
  (least, x + y + z - least - most, most, -swing_counts[Int(verdict.setup.way)])
}

// Returns the index of the best setup that fits, or the first of them if there's a tie.
// `swing_counts` has a count for each way of tilting.
pub fn best(verdicts: [Verdict], swing_counts: [Size; 2]) -> Int? {
  claim (result is none) == every verdict in verdicts { verdict.offence is not none }
  claim if result is some(at) { 0 <= at < verdicts.size and verdicts[at].offence is none }

  // Whatever gap another setup that fits would leave, the chosen one leaves too.
  claim if result is some(at) {
    every other in verdicts {
      every gap: Int {
        if other.offence is none and keeps_clear(other, gap) { keeps_clear(verdicts[at], gap) }
      }
    }
  }

  var leader: Int? = none
  for at, verdict in verdicts {
    if verdict.offence is not none { continue }
    if leader is some(ahead)
        and rank(verdict, swing_counts) <= rank(verdicts[ahead], swing_counts) {
      continue
    }

    leader = at
  }

  leader
}

// A setup that may be recommended. Only `Plan.checked` can make one.
pub type Plan { pub readonly setup: Setup, pub readonly drift: Drift }
  claim @drift.tip <= 0.0001 and @drift.direction <= 0.0001

// Converts the whole path for a setup that the survey passed. A panic here means a bug in the
// vector code, and is better than a wrong recommendation.
pub fn Plan.checked(converter: Converter, verdict: Verdict) -> Plan {
  require verdict.offence is none
  claim identical(result.setup, verdict.setup) and audit.fits(converter, result.setup)
  claim audit.misses_nothing(converter, verdict, 0, converter.path.size)
  claim audit.come_back(converter, result.setup, 0, converter.path.size)

  drift = audit.check_in_full(converter, verdict, :with_round_trip)
    else panic("the survey missed a move that matters")
  if not drift.is_tolerable() { panic("the axis positions don't reproduce the path") }
  Plan { setup: verdict.setup, drift }
}
