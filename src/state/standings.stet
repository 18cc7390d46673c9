// The actions that change an estimate's standing: withdrawing, correcting, flagging and unflagging.
part of state

// ## The rules that every change follows

fn keep_standing_rules(before: State, after: State, edit tx: Tx) {
  estimates = after.estimates

  starts_active = estimates.all_changes(before.estimates, (_, old_estimate, new_estimate) => {
    estimate = new_estimate else return true
    old_estimate is not none or (estimate.standing is :active and estimate.history.is_empty())
  })

  kept_starts_active = tx.keeps_rule("a new estimate is active, with no history", starts_active)
  proved require kept_starts_active

  is_final =
    estimates.all_old_rows(before.estimates, was => was.standing is not :withdrawn | :corrected)
  kept_final = tx.keeps_rule("an observer's action is final", is_final)
  proved require kept_final

  is_recorded = estimates.all_changes(before.estimates, (_, old_estimate, new_estimate) => {
    was = old_estimate else return true
    estimate = new_estimate else return true
    estimate.history.last() is some(event)
      and estimate.history[..estimate.history.size - 1] == was.history
      and event.action.leads_to == estimate.standing
      and event.by == tx.user_id
      and event.at == tx.now
  })

  kept_recorded = tx.keeps_rule("each action is added to its estimate's history", is_recorded)
  proved require kept_recorded

  by_right_user = estimates.all_changes(before.estimates, (_, old_estimate, new_estimate) => {
    was = old_estimate else return true
    estimate = new_estimate else return true
    match estimate.standing {
      :withdrawn | :corrected => tx.user_id == was.observer
      :flagged | :active => tx.role >= access.reviewer_role
    }
  })

  kept_by_right_user = tx.keeps_rule("only the right user changes a standing", by_right_user)
  proved require kept_by_right_user

  is_replaced = estimates.all_changes(before.estimates, (id, old_estimate, new_estimate) => {
    estimate = new_estimate else return true
    if estimate.standing is not :corrected {
      return estimate.corrected_by == old_estimate?.corrected_by
    }

    estimate.corrected_by is some(new_id)
      and not before.estimates.has(new_id)
      and estimates.get(new_id) is some(replacement)
      and replacement.corrects == id
  })

  kept_replaced = tx.keeps_rule("a corrected estimate has a new replacement", is_replaced)
  proved require kept_replaced

  replaces = estimates.all_changes(before.estimates, (id, old_estimate, new_estimate) => {
    if old_estimate is not none { return true }  // Neither link changes once it's set.
    estimate = new_estimate else return true
    old_id = estimate.corrects else return true
    estimates.get(old_id) is some(mistaken) and mistaken.corrected_by == id
  })

  kept_replaces = tx.keeps_rule("a correction is its estimate's one replacement", replaces)
  proved require kept_replaces
}

// ## What stays true of the rows

// A corrected estimate and its replacement name each other, and no other estimate has either link.
spec fn State.has_whole_corrections(self) -> Bool {
  every id: Text {
    if @estimates.row(id) is some(estimate) {
      (estimate.standing is :corrected) == (estimate.corrected_by is not none)
        and (if estimate.corrected_by is some(new_id) {
          @estimates.row(new_id) is some(later) and later.corrects == id
        })
        and (if estimate.corrects is some(old_id) {
          @estimates.row(old_id) is some(earlier) and earlier.corrected_by == id
        })
    }
  }
}

// Correcting an observation never makes it count twice.
pub proof fn a_replacement_counts_alone(state: State, id: Text, one: Text, other: Text) {
  require state.is_valid() and state.estimates.row(one) is some(first) and first.corrects == id
  claim state.estimates.row(id) is some(mistaken) and state.contribution_of(mistaken) is :excluded
  claim if state.estimates.row(other) is some(second) and second.corrects == id { other == one }
}

// ## Who may do what

// This says again who may do what, so that the claims share no table or limit with the code.
spec fn is_callers_action(estimate: Estimate, tx: Tx, action: Action) -> Bool {
  if action is :flag | :unflag { tx.role >= 1 } else { tx.user_id == estimate.observer }
}

spec fn is_open_to(estimate: Estimate, action: Action) -> Bool {
  match action {
    :withdraw | :correct => estimate.standing is :active | :flagged
    :flag =>
      estimate.standing is :active and estimate.history.count(event => event.action is :flag) < 10
    :unflag => estimate.standing is :flagged
  }
}

spec fn State.allows(self, tx: Tx, id: Str, action: Action) -> Bool {
  @estimates.row(id) is some(estimate)
    and is_callers_action(estimate, tx, action)
    and is_open_to(estimate, action)
}

// Fails unless the caller may take that action on the estimate as it stands.
pub fn State.estimate_to_act_on(self, tx: Tx, id: Str, action: Action) -> Estimate {
  claim succeeds == @allows(tx, id, action)
  claim if succeeds { @estimates.row(id) == result }

  estimate = error.found(@estimates.get(id))
  match action {
    :withdraw | :correct => if estimate.observer != tx.user_id { fail error.forbidden() }
    :flag | :unflag => check_is_reviewer(tx)
  }

  if not standings.can_follow(action, estimate.standing) { fail refusals.wrong_standing() }

  flags = estimate.history.count(event => event.action is :flag)
  if action is :flag and flags >= standings.flags_per_estimate { fail refusals.too_many_flags() }

  estimate
}

// ## Acting

pub fn State.act_on(edit self, tx: Tx, id: Str, action: Action, reason: Reason) -> Estimate {
  require action is not :correct
  claim succeeds == (old self).allows(tx, id, action)
  claim if fails { identical(self, old self) }
  claim if succeeds {
    @estimates.row(id) == result and result.ends_with(action, reason)
  }

  claim @estimates.differs_only_at(old @estimates, id)

  var estimate = @estimate_to_act_on(tx, id, action)
  estimate.record(Event { action, by: tx.user_id, at: tx.now, reason })
  @estimates.put(id, estimate)
  estimate
}

// Returns the new estimate.
pub fn State.correct(
  edit self,
  tx: Tx,
  id: Str,
  reason: Reason,
  new_id: Str,
  report: Report,
  quota: Int = estimates_per_observer,
) -> Estimate {
  claim succeeds == ((old self).allows(tx, id, :correct) and (old self).accepts(tx, report, quota))
  claim if fails { identical(self, old self) }
  claim if succeeds {
    @estimates.row(new_id) == result and result.report == report and result.corrects == id
  }

  claim if succeeds {
    @estimates.row(id) is some(earlier) and earlier.ends_with(:correct, reason)
  }

  claim if succeeds { result.is_of_holders(@labels) }
  claim if (old self).is_valid() { @is_valid() }

  var mistaken = @estimate_to_act_on(tx, id, :correct)
  replacement = @log_estimate(tx, new_id, report, quota, corrects: id)
  mistaken.record(Event { action: :correct, by: tx.user_id, at: tx.now, reason })
  mistaken.corrected_by = new_id
  @estimates.put(id, mistaken)
  replacement
}
