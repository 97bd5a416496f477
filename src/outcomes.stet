// Decides what came of an attempt. Tacks and gybes differ only here, and in Kind's numbers.
part of turns

// Waves yaw a boat on a run toward dead downwind and back, just as a small aborted gybe would.
const min_aborted_gybe = 25 * degree

// A yaw can also take the stern through the wind, so a gybe that's narrower than this has to change
// the mean heading too.
const wide_gybe = 40 * degree
const min_change_of_course = 15 * degree

// The attempt is over at `end`. It has no outcome if it was a plain change of course, such as
// bearing away onto a run, or getting under way from head to wind.
fn Attempt.finding(self, outcome: Outcome?, end: Size) -> Finding {
  known = outcome else return Finding { turn: none, resume: end }
  turn = Turn { kind: @kind, outcome: known, direction: @direction, start: @start, end }
  Finding { turn, resume: end }
}

// An attempt that fails is only a turn if it began between mid-turn and a beam reach.
fn Attempt.began_on_course(self) -> Bool { @kind.zone < @to_go <= right_angle }

// A tack that's eased out of is turning until then. One that swings too late is still in mid-turn.
fn Attempt.judge_tack(self, log: [Sample], hang: Hang) -> Finding {
  end = match hang.exit {
    :eased_out(clear) => clear
    :stopped | :swung_too_late => hang.end
  }

  @finding(@tack_outcome(log, end), end)
}

fn Attempt.tack_outcome(self, log: [Sample], end: Size) -> Outcome? {
  past = @past_wind(log, end)
  if past > @kind.zone and @was_on_old_tack(log) { return :completed }
  if not @began_on_course() { return none }
  if past < -@kind.zone { :aborted } else { :stalled }
}

// Whether the boat had really been sailing on its old tack, and not just lying head to wind.
fn Attempt.was_on_old_tack(self, log: [Sample]) -> Bool {
  claim if result { @to_go > 0 } else { @to_go <= @kind.zone }

  if @to_go <= 0 { return false }
  if @to_go > @kind.zone { return true }

  // It may have been headed, or have pinched.
  for at in samples.reach_back(log, @start, @kind.max_pause)..@start {
    if @past_wind(log, at) < 0 and @kind.sails_clear(log, at) { return true }
  }

  false
}

// A boat on a run needn't have been gybing at all. So easing out is no part of a gybe, and neither
// a long spell dead downwind nor what waves could have done is a turn.
fn Attempt.judge_gybe(self, log: [Sample], hang: Hang) -> Finding {
  outcome = match hang.exit {
    :stopped | :eased_out(_) => @gybe_outcome(log, hang.end)
    :swung_too_late => none
  }

  finding = @finding(outcome, hang.end)
  if finding.turn is some(turn) and turn.could_be_waves(log) { return @finding(none, hang.end) }
  finding
}

// A boat can sail on within a gybe's zone, so there its mean heading says which side it's on.
fn Attempt.gybe_outcome(self, log: [Sample], end: Size) -> Outcome? {
  zone = @kind.zone
  past = @past_wind(log, end)
  changed_sides = (past > zone or (past > 0 and @mean_past_after(log, end) > 0))
    and (@to_go > zone or (@to_go > 0 and @mean_past_before(log, @start) < 0))
  if changed_sides { return :completed }
  if @began_on_course() and past < -zone { :aborted } else { none }
}

// Whether waves alone could have done this.
fn Turn.could_be_waves(self, log: [Sample]) -> Bool {
  require @start <= @end < log.size
  claim result
    == (@is_small_aborted_gybe(log) or (@is_narrow_gybe(log) and not @changes_course(log)))

  match (@kind, @outcome) {
    (:gybe, :aborted) => @angle(log) < min_aborted_gybe
    (:gybe, :completed) if @angle(log) < wide_gybe => {
      (before, after) = (run_before(log, @start), run_after(log, @end))
      if min(samples.duration(before), samples.duration(after)) < wind_span { return true }
      change = compass.rotation(samples.mean_heading(before), samples.mean_heading(after))
      change.abs() < min_change_of_course
    }
    else => false
  }
}
