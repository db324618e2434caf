// The claims on firing are about the calls of `fire`, `correct` and `store`. These laws carry
// them on to the function that each is given: it's called once, with what was meant for it, and its
// failure is passed on. `outcome` stands for however that call ends.

import error
import ./laytime { ActionFailed, Firing, Shift, Snapshot }

pub fn fire_calls_once(name: Str, firing: Firing, outcome: error.Error?) -> ProofOnly<Bool> {
  claim result

  var told = List<Firing>(), reported: ActionFailed? = none
  laytime.fire(name, firing, news => {
    told.push(news)
    if outcome is some(cause) { fail cause }
  }) catch failure {
    reported = failure
  }

  proof_only(told == [firing] and is_report_of(reported, outcome, name, is_correction: false))
}

pub fn correct_calls_once(name: Str, shift: Shift, outcome: error.Error?) -> ProofOnly<Bool> {
  claim result

  var told = List<Shift>(), reported: ActionFailed? = none
  laytime.correct(name, shift, news => {
    told.push(news)
    if outcome is some(cause) { fail cause }
  }) catch failure {
    reported = failure
  }

  proof_only(told == [shift] and is_report_of(reported, outcome, name, is_correction: true))
}

pub fn store_calls_once(snapshot: Snapshot, outcome: error.Error?) -> ProofOnly<Bool> {
  claim result

  var saved = List<Snapshot>(), reported: error.Error? = none
  laytime.store(snapshot, given => {
    saved.push(given)
    if outcome is some(cause) { fail cause }
  }) catch cause {
    reported = cause
  }

  proof_only(saved.size == 1 and identical(saved[0], snapshot) and identical(reported, outcome))
}

spec fn is_report_of(
  reported: ActionFailed?,
  outcome: error.Error?,
  name: Str,
  is_correction: Bool,
) -> Bool {
  failure = reported else return outcome is none
  outcome is some(cause)
    and identical(failure.cause, cause)
    and failure.name == name
    and failure.is_correction == is_correction
}
