// The stored data, and the rules that it follows. Rows are kept in memory, and each change is
// synced to a log on disk before its response is sent.
import settings
import time
import server/saved_state { Tx }
import server/store
import ./access { Team }
import ./calendar { GivenDate, Week, week_of }
import ./limits { Limit }
import ./meaning {
  all_are_rightly_warned, can_play, dates_its_lapses, is_cleared, regains_playback,
  was_promised_more,
}
import ./playback { Combination, Kind, Name, Target, Targets }
import ./readiness { is_ready, is_warned }
import ./terms { Terms, TermSettings }

pub type Plays = List<Combination> where 1 <= it.size <= 64, "must list 1 to 64 combinations"

pub data Model { plays: Plays }

pub type Viewers = Int where it >= 0

pub data Retirement { wanted_on: GivenDate, completed_on: time.Date? = none }

// A warning lapses, and no longer counts as notice, if the plan stops stranding its model, or if
// the model regains playback after losing it.
pub data Warning {
  sent_on: GivenDate,
  has_lapsed: Bool = false,
  not_before: GivenDate? = none,  // the first day on which it said that playback may stop
  lapsed_on: time.Date? = none,   // none too if it lapsed before this was saved
}

// One that has already lapsed keeps the day on which it did.
pub fn Warning.lapsed(self, today: time.Date) -> Warning {
  if @has_lapsed { self } else { Warning { ..self, has_lapsed: true, lapsed_on: today } }
}

pub type State {
  pub models: store.Table<Name, Model> = store.Table(),
  pub retirements: store.Table<(Text, Name), Retirement> = store.Table(),  // by `key_of` its target
  pub counts: store.Table<(Name, Week), Viewers> = store.Table(),
  pub warnings: store.Table<Name, List<Warning>> = store.Table(),  // only for models that have some
  pub terms: Terms = Terms { notice_days: 90, low_weeks: 4, low_viewers: 100 },
}

pub State is store.Tables

pub const database = saved_state.Database<State>.new()

pub fn key_of(target: Target) -> (Text, Name) { (target.kind.name, target.name) }

// The claims' own way to find a retirement's row.
pub spec fn State.row_of(self, target: Target) -> Retirement? {
  match target.kind {
    :format => @retirements.row(("format", target.name))
    :delivery => @retirements.row(("delivery", target.name))
  }
}

// Returns the retirements in the order in which they're meant to happen.
pub fn State.retirements_in_order(self) -> List<(Target, Retirement)> {
  claim every (target, row) in result { @row_of(target) == row }
  claim every target: Target {
    if @row_of(target) is not none {
      any (listed, _) in result { listed == target }
    }
  }

  claim every later in 0..result.size {
    every earlier in 0..later {
      comes_first(
        result[earlier].0,
        result[earlier].1.wanted_on,
        result[later].0,
        result[later].1.wanted_on,
      )
    }
  }

  entries = @retirements.all().to_list()
  rows = entries.map((((kind, name), retirement)) => {
    (Target { kind: Kind.from_name(kind) else panic("a key begins with a kind"), name }, retirement)
  })

  prove every target: Target {
    if @row_of(target) is not none {
      any (listed, _) in rows { listed == target }
    }
  }

  prove every later in 0..rows.size {
    every earlier in 0..later { rows[earlier].0 != rows[later].0 }
  }

  rows.sorted_by(
    ((target, row)) => (row.wanted_on.day_number(), target.kind is :format, target.name[..])
  )
}

// On the same day, delivery methods go before formats, and each of those by name.
pub spec fn comes_first(
  first: Target,
  first_on: time.Date,
  second: Target,
  second_on: time.Date,
) -> Bool {
  if first_on != second_on {
    first_on.day_number() < second_on.day_number()
  } else if first.kind != second.kind {
    first.kind is :delivery
  } else {
    first.name < second.name
  }
}

pub fn State.all_targets(self) -> Targets {
  claim every name: Name {
    result.formats.has(name) == (@retirements.row(("format", name)) is not none)
  }

  claim every name: Name {
    result.deliveries.has(name) == (@retirements.row(("delivery", name)) is not none)
  }

  prove every name: Name {
    @row_of(Target { kind: :format, name }) == @retirements.row(("format", name))
  }

  prove every name: Name {
    @row_of(Target { kind: :delivery, name }) == @retirements.row(("delivery", name))
  }

  var targets = Targets {}
  rows = @retirements_in_order()
  for done, (target, _) in rows {
    invariant every name: Name {
      targets.formats.has(name) == any i in 0..done { rows[i].0 == Target { kind: :format, name } }
    }

    invariant every name: Name {
      targets.deliveries.has(name)
        == any i in 0..done { rows[i].0 == Target { kind: :delivery, name } }
    }

    targets.add(target)
  }

  targets
}

// Returns those of `targets` that aren't in any model's list. They can't be newly planned, since a
// misspelled name would strand nobody, and so be cleared at once.
pub fn State.unplayed(self, targets: [Target]) -> Targets {
  var unplayed = Targets {}
  for target in targets { unplayed.add(target) }

  // One pass serves a set with thousands of entries, and it usually ends early.
  for row in @models.all() {
    if unplayed.formats.is_empty() and unplayed.deliveries.is_empty() { break }
    for combination in row.value().plays {
      unplayed.formats.swap_remove(combination.format)
      unplayed.deliveries.swap_remove(combination.delivery)
    }
  }

  unplayed
}

// Returns those of `plays` that no completed retirement has taken.
pub fn State.still_playable(self, plays: [Combination]) -> List<Combination> {
  plays.filter(combination => @is_playable(combination))
}

fn State.is_playable(self, combination: Combination) -> Bool {
  not @is_completed(Target { kind: :format, name: combination.format })
    and not @is_completed(Target { kind: :delivery, name: combination.delivery })
}

// Returns whether the model is listed, and completed retirements have taken all that it plays.
pub fn State.has_lost_playback(self, model: Name) -> Bool {
  claim result == (@models.row(model) is some(row) and not can_play(self, row.plays))

  @models.read(model, row => not row.plays.any(combination => @is_playable(combination))) else false
}

pub fn State.is_completed(self, target: Target) -> Bool {
  claim result == (@row_of(target)?.completed_on is not none)

  @retirements.get(key_of(target)) is some(row) and row.completed_on is not none
}

pub fn State.viewers_last_week(self, model: Name, today: time.Date) -> Viewers? {
  @counts.get((model, week_of(today) - 1))
}

pub fn State.warnings_of(self, model: Name) -> List<Warning> { @warnings.get(model) else [] }

pub fn State.has_standing_warning(self, model: Name) -> Bool {
  @warnings_of(model).any(warning => not warning.has_lapsed)
}

pub State is saved_state.Stored {
  // This runs after every change, whichever route made it. If a rule is broken, nothing is saved.
  fn rules(before: State, after: State, edit tx: Tx) {
    // A new table won't compile until it's listed here.
    State { models, retirements, counts, warnings, terms } = after

    // No term changes unless the operator set it.
    if not tx.skips_proof {
      given = settings.Given<TermSettings>.get()
      proved require terms.notice_days == before.terms.notice_days
        or given.notice_days == terms.notice_days
      proved require terms.low_weeks == before.terms.low_weeks or given.low_weeks == terms.low_weeks
      proved require terms.low_viewers == before.terms.low_viewers
        or given.low_viewers == terms.low_viewers
    }

    by_engineer = tx.role == Team.engineers.role
    tx.guard_rule(
      "only engineers change models and retirements",
      models.all_changes(before.models, (_, _, _) => by_engineer)
        and retirements.all_changes(before.retirements, (_, _, _) => by_engineer),
    )

    completed_are_kept =
      retirements.all_old_rows(before.retirements, row => row.completed_on is none)
    is_final = tx.keeps_rule("a completed retirement is final", completed_are_kept)
    proved require is_final

    today = time.date(tx.now)
    completed_as_planned = retirements.all_changes(before.retirements, (_, was, row) => {
      row?.completed_on is none
        or (was is some(planned)
          and planned.wanted_on <= today
          and row == Retirement { ..planned, completed_on: today })
    })

    is_in_time = tx.keeps_rule(
      "a retirement is completed as planned, once its date has come",
      completed_as_planned,
    )
    proved require is_in_time

    // These are proved for every route, and never run, since judging every model a second time
    // would hold up other writers.
    if not tx.skips_proof {
      // No model loses playback to a retirement before a date that its owners were promised.
      proved require every (model, row) in before.models.entries() {
        if can_play(before, row.plays) and was_promised_more(before, model, today) {
          can_play(after, row.plays)
        }
      }

      // Only a cleared retirement is completed.
      proved require every target: Target {
        if after.is_completed(target) and not before.is_completed(target) {
          is_cleared(before, target, today)
        }
      }

      // No model loses playback to a retirement without full notice and a full run.
      proved require every (model, row) in before.models.entries() {
        if can_play(before, row.plays) and not can_play(after, row.plays) {
          is_ready(before, model, today)
        }
      }
    }

    tx.guard_rule(
      "only analysts change counts",
      counts.all_changes(before.counts, (_, _, _) => tx.role == Team.analysts.role),
    )

    this_week = week_of(today)
    counts_are_whole = counts.all_changes(before.counts, ((model, week), _, viewers) => {
      viewers is none or (models.has(model) and week < this_week)
    })

    is_whole =
      tx.keeps_rule("a count is for a listed model and a week that is over", counts_are_whole)
    proved require is_whole

    // An engineer's change may lapse a warning, but can't give a model any notice.
    tx.guard_rule(
      "only support records warnings",
      warnings.all_changes(before.warnings, (model, _, sent) => {
        tx.role == Team.support.role
          or sent == before.warnings_of(model).map(warning => warning.lapsed(today))
      }),
    )

    // One that's already stored is let be, since the clock may have been set back.
    sent_by_today = warnings.all_changes(before.warnings, (model, _, _) => {
      after.warnings_of(model).all(warning => {
        warning.sent_on <= today or warning.has_lapsed or before.warnings_of(model).has(warning)
      })
    })

    is_sent = tx.keeps_rule("a warning isn't dated in the future", sent_by_today)
    proved require is_sent

    tx.guard_rule(
      "a model's warnings are within their limit",
      warnings.all_new_values(
        before.warnings,
        sent => sent.size,
        size => size <= Limit.warnings.most,
      ),
      message: Limit.warnings.message,
    )

    // Removing a model would clear the retirements that strand it, so it's only for a mistake.
    tx.guard_rule(
      "a model with records isn't removed",
      models.all_changes(
        before.models,
        (model, _, row) => row is not none
          or (counts.count_under(model) == 0 and not warnings.has(model)),
      ),
      message: "That model has viewer counts or warnings.",
    )

    guard_standing_warnings(before, after, edit tx)
    if not tx.skips_proof {
      proved require if all_are_rightly_warned(before) { all_are_rightly_warned(after) }

      // A warning of one loss of playback is never notice of the next.
      proved require every model: Name {
        if regains_playback(before, after, model) { not is_warned(after, model) }
      }

      // The day of each lapse is on record.
      proved require every model: Name { dates_its_lapses(before, after, model, today) }
    }

    tx.guard_rule(
      "the models are within their limit",
      models.size() <= Limit.models.most,
      message: Limit.models.message,
    )

    tx.guard_rule(
      "the retirements are within their limit",
      retirements.size() <= Limit.retirements.most,
      message: Limit.retirements.message,
    )
  }
}

// A warning stands only while the plan strands its model, and doesn't lapse without a reason.
fn guard_standing_warnings(before: State, after: State, edit tx: Tx) {
  // A withdrawal may spare any model.
  none_is_withdrawn =
    after.retirements.all_changes(before.retirements, (_, _, row) => row is not none)
  targets = after.all_targets()
  tx.guard_rule(
    "a standing warning is for a model that the plan strands",
    after.warnings.all_changes(before.warnings, (model, _, _) => after.may_stand(model, targets))
      and after.models.all_changes(before.models, (model, _, _) => after.may_stand(model, targets))
      and (none_is_withdrawn
        or after.warnings.all().keys().all(model => after.may_stand(model, targets))),
  )

  tx.guard_rule(
    "a warning lapses only when its model is spared or regains playback",
    after.warnings.all_changes(before.warnings, (model, _, _) => {
      was = before.warnings_of(model)
      after.warnings_of(model).all(warning => not warning.has_lapsed or was.has(warning))
        or not after.is_all_taken(model, targets)
        or (before.has_lost_playback(model) and not after.has_lost_playback(model))
    }),
  )
}

fn State.may_stand(self, model: Name, targets: Targets) -> Bool {
  not @has_standing_warning(model) or @is_all_taken(model, targets)
}

// Returns whether the model is listed, and `targets` take all that it plays.
pub fn State.is_all_taken(self, model: Name, targets: Targets) -> Bool {
  @models.read(model, row => targets.takes_all(row.plays)) else false
}
