// Rules that compare several calls. Nothing calls these: they're here to be proved.

import ./model/learner { Learner, Part }
import ./model/quarters { Quarter }
import ./model/week { Place }

// Once a spike or a dip is over a day old, the forecast and its band are what they'd have been if
// that quarter had never been reported.
pub fn freak_is_forgotten(
  before: Learner,
  place: Place,
  load: F64,
  now: Quarter,
  hour: [Part],
) -> ProofOnly<Bool> {
  // The meter gives out quarters in order.
  require if before.episode is some(run) { run.last <= place.quarter } else { true }
  require now - place.quarter > 24 * 4
  claim result

  var after = before
  if after.learn(place, load) is not :spike | :dip { return proof_only(true) }
  without_freak = before.forecast(now, hour) catch _ { return proof_only(true) }
  with_freak = after.forecast(now, hour) catch _ { return proof_only(true) }
  proof_only(identical(with_freak, without_freak))
}
