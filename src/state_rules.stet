// The rules that every change to the stored data has to pass, whichever route made it. One that's
// given to `guard_rule` is run, one that's given to `keeps_rule` is both run and proved, and the
// rest are only proved.
part of state

pub State is saved_state.Stored {
  fn rules(before: State, after: State, edit tx: Tx) {
    // A new table won't compile until it's listed here.
    State { models: _, retirements: _, counts: _, warnings: _, terms: _ } = after
    today = time.date(tx.now)

    // These run after every change, and nothing is saved if one is broken. The first that's broken
    // decides the reply, so models go before warnings: removing a warned model breaks a rule of
    // each, and has to get the model's 409.
    guard_teams(before, after, today, edit tx)
    guard_models(before, after, edit tx)
    guard_retirements(before, after, today, edit tx)
    guard_counts(before, after, today, edit tx)
    guard_warnings(before, after, today, edit tx)

    // These are proved for every route, and never run, since judging every model a second time
    // would hold up other writers.
    if not tx.skips_proof {
      // Terms
      given = settings.Given<TermSettings>.get()
      proved require changes_only_given_terms(before.terms, after.terms, given)

      // Retirements
      proved require keeps_promised_dates(before, after, today)
      proved require completes_only_cleared(before, after, today)
      proved require strands_only_ready_models(before, after, today)

      // Warnings
      proved require if all_are_rightly_warned(before) { all_are_rightly_warned(after) }
      proved require lapses_on_regained_playback(before, after)
      proved require every model: Name { dates_its_lapses(before, after, model, today) }
    }
  }
}

// Each team changes only its own records.
fn guard_teams(before: State, after: State, today: time.Date, edit tx: Tx) {
  by_engineer = tx.role == Team.engineers.role
  tx.guard_rule(
    "only engineers change models and retirements",
    after.models.all_changes(before.models, (_, _, _) => by_engineer)
      and after.retirements.all_changes(before.retirements, (_, _, _) => by_engineer),
  )

  tx.guard_rule(
    "only analysts change counts",
    after.counts.all_changes(before.counts, (_, _, _) => tx.role == Team.analysts.role),
  )

  // An engineer's change may lapse a warning, but can't give a model any notice.
  tx.guard_rule(
    "only support records warnings",
    after.warnings.all_changes(before.warnings, (model, _, sent) => {
      tx.role == Team.support.role
        or sent == before.warnings_of(model).map(warning => warning.lapsed(today))
    }),
  )
}

fn guard_models(before: State, after: State, edit tx: Tx) {
  // Removing a model would clear the retirements that strand it, so it's only for a mistake.
  tx.guard_rule(
    "a model with records isn't removed",
    after.models.all_changes(before.models, (model, _, row) => {
      row is not none or (after.counts.count_under(model) == 0 and not after.warnings.has(model))
    }),
    message: "That model has viewer counts or warnings.",
  )

  tx.guard_rule(
    "the models are within their limit",
    after.models.size() <= Limit.models.most,
    message: Limit.models.message,
  )
}

fn guard_retirements(before: State, after: State, today: time.Date, edit tx: Tx) {
  completed_are_kept =
    after.retirements.all_old_rows(before.retirements, row => row.completed_on is none)
  is_final = tx.keeps_rule("a completed retirement is final", completed_are_kept)
  proved require is_final

  completed_as_planned = after.retirements.all_changes(before.retirements, (_, was, row) => {
    row?.completed_on is none
      or (was is some(planned)
        and planned.wanted_on <= today
        and row == Retirement { ..planned, completed_on: today })
  })

  is_in_time = tx.keeps_rule(
    "a retirement is completed as planned, once its date has come",
    completed_as_planned,
  )
  proved require is_in_time

  tx.guard_rule(
    "the retirements are within their limit",
    after.retirements.size() <= Limit.retirements.most,
    message: Limit.retirements.message,
  )
}

fn guard_counts(before: State, after: State, today: time.Date, edit tx: Tx) {
  this_week = week_of(today)
  counts_are_whole = after.counts.all_changes(before.counts, ((model, week), _, viewers) => {
    viewers is none or (after.models.has(model) and week < this_week)
  })

  is_whole =
    tx.keeps_rule("a count is for a listed model and a week that is over", counts_are_whole)
  proved require is_whole
}

fn guard_warnings(before: State, after: State, today: time.Date, edit tx: Tx) {
  // One that's already stored is let be, since the clock may have been set back.
  sent_by_today = after.warnings.all_changes(before.warnings, (model, _, _) => {
    after.warnings_of(model).all(warning => {
      warning.sent_on <= today or warning.has_lapsed or before.warnings_of(model).has(warning)
    })
  })

  is_sent = tx.keeps_rule("a warning isn't dated in the future", sent_by_today)
  proved require is_sent

  tx.guard_rule(
    "a model's warnings are within their limit",
    after.warnings.all_new_values(
      before.warnings,
      sent => sent.size,
      size => size <= Limit.warnings.most,
    ),
    message: Limit.warnings.message,
  )

  // A withdrawal may spare any model.
  none_is_withdrawn =
    after.retirements.all_changes(before.retirements, (_, _, row) => row is not none)
  targets = after.all_targets()
  tx.guard_rule(
    "a standing warning is for a model that the plan strands",
    after.warnings.all_changes(before.warnings, (model, _, _) => after.may_stand(model, targets))
      and after.models.all_changes(before.models, (model, _, _) => after.may_stand(model, targets))
      and (none_is_withdrawn
        or after.warnings.all().keys().all(model => after.may_stand(model, targets))),
  )

  tx.guard_rule(
    "a warning lapses only when its model is spared or regains playback",
    after.warnings.all_changes(before.warnings, (model, _, _) => {
      was = before.warnings_of(model)
      after.warnings_of(model).all(warning => not warning.has_lapsed or was.has(warning))
        or not after.is_all_taken(model, targets)
        or (before.has_lost_playback(model) and not after.has_lost_playback(model))
    }),
  )
}

fn State.may_stand(self, model: Name, targets: Targets) -> Bool {
  not @has_standing_warning(model) or @is_all_taken(model, targets)
}

// The rules that are only proved, apart from those that src/meaning.stet defines.

// No term changes unless the operator set it.
spec fn changes_only_given_terms(before: Terms, after: Terms, given: TermSettings) -> Bool {
  (after.notice_days == before.notice_days or given.notice_days == after.notice_days)
    and (after.low_weeks == before.low_weeks or given.low_weeks == after.low_weeks)
    and (after.low_viewers == before.low_viewers or given.low_viewers == after.low_viewers)
}

// No model loses playback to a retirement before a date that its owners were promised.
spec fn keeps_promised_dates(before: State, after: State, today: time.Date) -> Bool {
  every (model, row) in before.models.entries() {
    if can_play(before, row.plays) and was_promised_more(before, model, today) {
      can_play(after, row.plays)
    }
  }
}

spec fn completes_only_cleared(before: State, after: State, today: time.Date) -> Bool {
  every target: Target {
    if after.is_completed(target) and not before.is_completed(target) {
      is_cleared(before, target, today)
    }
  }
}

// No model loses playback to a retirement without full notice and a full run.
spec fn strands_only_ready_models(before: State, after: State, today: time.Date) -> Bool {
  every (model, row) in before.models.entries() {
    if can_play(before, row.plays) and not can_play(after, row.plays) {
      is_ready(before, model, today)
    }
  }
}

// A warning of one loss of playback is never notice of the next.
spec fn lapses_on_regained_playback(before: State, after: State) -> Bool {
  every model: Name {
    if regains_playback(before, after, model) { not is_warned(after, model) }
  }
}
