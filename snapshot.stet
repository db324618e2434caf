// What's saved of a port call, so that it can carry on after a restart.

part of laytime

// All that has to outlive the process. It has no actions, since those can't be saved.
pub type Snapshot {
  sheet: TimeSheet,
  fired: Map<Text, Fired>,
  removed: Set<Text> = Set(),
  doubts: List<Doubt> = [],
  // The alarm whose action or correction was about to run when this was saved. If this snapshot is
  // resumed, that send joins the doubts.
  pub readonly unconfirmed: Text? = none,
  // With `unconfirmed`, these make one Doubt. They're apart because the first snapshots had only
  // the name, which callers read and old files hold, so later releases added the rest beside it. Go
  // through the two methods below, which treat the three as one.
  unconfirmed_send: Send = :unknown,
  unconfirmed_given: Given? = none,
}

pub Snapshot is Json { is_saved = true }
pub Snapshot is Equal

// Records a send that's about to run, and what its owner will then have heard.
fn Snapshot.record_send(edit self, doubt: Doubt, told: Fired) {
  @fired[doubt.name] = told
  @unconfirmed = doubt.name
  @unconfirmed_send = doubt.send
  @unconfirmed_given = doubt.given
}

// Returns the send that was about to run, if any.
fn Snapshot.unconfirmed_doubt(self) -> Doubt? {
  claim result?.name == @unconfirmed
  claim if result is some(doubt) {
    doubt.send == @unconfirmed_send and doubt.given == @unconfirmed_given
  }

  Doubt { name: try @unconfirmed, send: @unconfirmed_send, given: @unconfirmed_given }
}
