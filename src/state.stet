// The stored data. Rows are kept in memory, and each change is synced to a log on disk before its
// response is sent. The rules that every change has to pass are in src/state_rules.stet.
part state_rules

import settings
import time
import server/saved_state { Tx }
import server/store
import ./access { Team }
import ./calendar { GivenDate, Week, week_of }
import ./limits { Limit }
import ./meaning {
  all_are_rightly_warned, can_play, dates_its_lapses, is_cleared, regains_playback,
  was_promised_more,
}
import ./playback { Combination, Kind, Name, Target, Targets }
import ./readiness { is_ready, is_warned }
import ./terms { Terms, TermSettings }

pub type Plays = List<Combination> where 1 <= it.size <= 64, "must list 1 to 64 combinations"

pub data Model { plays: Plays }

pub type Viewers = Int where it >= 0

pub data Retirement { wanted_on: GivenDate, completed_on: time.Date? = none }

// A warning lapses, and no longer counts as notice, if the plan stops stranding its model, or if
// the model regains playback after losing it. Only `has_lapsed` says whether it has. Earlier
// releases didn't save the day, so a warning that lapsed under one of those has no `lapsed_on`.
pub data Warning {
  sent_on: GivenDate,
  has_lapsed: Bool = false,
  not_before: GivenDate? = none,  // the first day on which it said that playback may stop
  lapsed_on: time.Date? = none,   // the day on which it lapsed, if that's known
}

// One that has already lapsed keeps the day on which it did.
pub fn Warning.lapsed(self, today: time.Date) -> Warning {
  if @has_lapsed { self } else { Warning { ..self, has_lapsed: true, lapsed_on: today } }
}

pub type State {
  pub models: store.Table<Name, Model> = store.Table(),
  pub retirements: store.Table<(Text, Name), Retirement> = store.Table(),  // by `key_of` its target
  pub counts: store.Table<(Name, Week), Viewers> = store.Table(),
  pub warnings: store.Table<Name, List<Warning>> = store.Table(),  // only for models that have some
  pub terms: Terms = Terms { notice_days: 90, low_weeks: 4, low_viewers: 100 },
}

pub State is store.Tables

pub const database = saved_state.Database<State>.new()

pub fn key_of(target: Target) -> (Text, Name) { (target.kind.name, target.name) }

// The claims' own way to find a retirement's row.
pub spec fn State.row_of(self, target: Target) -> Retirement? {
  match target.kind {
    :format => @retirements.row(("format", target.name))
    :delivery => @retirements.row(("delivery", target.name))
  }
}

// Returns the retirements in the order in which they're meant to happen.
pub fn State.retirements_in_order(self) -> List<(Target, Retirement)> {
  claim every (target, row) in result { @row_of(target) == row }
  claim every target: Target {
    if @row_of(target) is not none {
      any (listed, _) in result { listed == target }
    }
  }

  claim every later in 0..result.size {
    every earlier in 0..later {
      comes_first(
        result[earlier].0,
        result[earlier].1.wanted_on,
        result[later].0,
        result[later].1.wanted_on,
      )
    }
  }

  entries = @retirements.all().to_list()
  rows = entries.map((((kind, name), retirement)) => {
    (Target { kind: Kind.from_name(kind) else panic("a key begins with a kind"), name }, retirement)
  })

  prove every target: Target {
    if @row_of(target) is not none {
      any (listed, _) in rows { listed == target }
    }
  }

  prove every later in 0..rows.size {
    every earlier in 0..later { rows[earlier].0 != rows[later].0 }
  }

  rows.sorted_by(
    ((target, row)) => (row.wanted_on.day_number(), target.kind is :format, target.name[..])
  )
}

// On the same day, delivery methods go before formats, and each of those by name.
pub spec fn comes_first(
  first: Target,
  first_on: time.Date,
  second: Target,
  second_on: time.Date,
) -> Bool {
  if first_on != second_on {
    first_on.day_number() < second_on.day_number()
  } else if first.kind != second.kind {
    first.kind is :delivery
  } else {
    first.name < second.name
  }
}

pub fn State.all_targets(self) -> Targets {
  claim every name: Name {
    result.formats.has(name) == (@retirements.row(("format", name)) is not none)
  }

  claim every name: Name {
    result.deliveries.has(name) == (@retirements.row(("delivery", name)) is not none)
  }

  prove every name: Name {
    @row_of(Target { kind: :format, name }) == @retirements.row(("format", name))
  }

  prove every name: Name {
    @row_of(Target { kind: :delivery, name }) == @retirements.row(("delivery", name))
  }

  var targets = Targets {}
  rows = @retirements_in_order()
  for done, (target, _) in rows {
    invariant every name: Name {
      targets.formats.has(name) == any i in 0..done { rows[i].0 == Target { kind: :format, name } }
    }

    invariant every name: Name {
      targets.deliveries.has(name)
        == any i in 0..done { rows[i].0 == Target { kind: :delivery, name } }
    }

    targets.add(target)
  }

  targets
}

// Returns those of `targets` that aren't in any model's list. They can't be newly planned, since a
// misspelled name would strand nobody, and so be cleared at once.
pub fn State.unplayed(self, targets: [Target]) -> Targets {
  var unplayed = Targets {}
  for target in targets { unplayed.add(target) }

  // One pass serves a set with thousands of entries, and it usually ends early.
  for row in @models.all() {
    if unplayed.formats.is_empty() and unplayed.deliveries.is_empty() { break }
    row.read(model => {
      for combination in model.plays {
        unplayed.formats.swap_remove(combination.format)
        unplayed.deliveries.swap_remove(combination.delivery)
      }
    })
  }

  unplayed
}

// Returns those of `plays` that no completed retirement has taken.
pub fn State.still_playable(self, plays: [Combination]) -> List<Combination> {
  plays.filter(combination => @is_playable(combination))
}

fn State.is_playable(self, combination: Combination) -> Bool {
  not @is_completed(Target { kind: :format, name: combination.format })
    and not @is_completed(Target { kind: :delivery, name: combination.delivery })
}

// Returns whether the model is listed, and completed retirements have taken all that it plays.
pub fn State.has_lost_playback(self, model: Name) -> Bool {
  claim result == (@models.row(model) is some(row) and not can_play(self, row.plays))

  @models.read(model, row => not row.plays.any(combination => @is_playable(combination))) else false
}

pub fn State.is_completed(self, target: Target) -> Bool {
  claim result == (@row_of(target)?.completed_on is not none)

  @retirements.get(key_of(target)) is some(row) and row.completed_on is not none
}

pub fn State.viewers_last_week(self, model: Name, today: time.Date) -> Viewers? {
  @counts.get((model, week_of(today) - 1))
}

pub fn State.warnings_of(self, model: Name) -> List<Warning> { @warnings.get(model) else [] }

pub fn State.has_standing_warning(self, model: Name) -> Bool {
  @warnings_of(model).any(warning => not warning.has_lapsed)
}

// Returns whether the model is listed, and `targets` take all that it plays.
pub fn State.is_all_taken(self, model: Name, targets: Targets) -> Bool {
  @models.read(model, row => targets.takes_all(row.plays)) else false
}
