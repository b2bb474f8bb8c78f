// The stored data, and the rules that it follows. Rows are kept in memory, and each change is
// synced to a log on disk before its response is sent.
import time
import server/saved_state { Tx }
import server/store
import ./access { Team }
import ./calendar { GivenDate, Week, week_of }
import ./playback { Combination, Kind, Name, Target }

pub type Plays = List<Combination> where 1 <= it.size <= 64, "must list 1 to 64 combinations"

pub data Model { plays: Plays }

pub type Viewers = Int where it >= 0

pub data Retirement { wanted_on: GivenDate }

pub type State {
  pub models: store.Table<Name, Model> = store.Table(),
  pub retirements: store.Table<(Text, Name), Retirement> = store.Table(),  // by `key_of` its target
  pub counts: store.Table<(Name, Week), Viewers> = store.Table(),
}

pub State is store.Tables

pub const database = saved_state.Database<State>.new()

pub fn key_of(target: Target) -> (Text, Name) { (target.kind.name, target.name) }

// Returns the retirements in the order in which they're meant to happen. On the same day, that's
// delivery methods and then formats, each by name.
pub fn State.retirements_in_order(self) -> List<(Target, Retirement)> {
  rows = @retirements.all().to_list().map((((kind, name), retirement)) => {
    (Target { kind: Kind.from_name(kind) else panic("a key begins with a kind"), name }, retirement)
  })

  rows.sorted_by(((_, retirement)) => retirement.wanted_on)
}

pub State is saved_state.Stored {
  // This runs after every change, whichever route made it. If a rule is broken, nothing is saved.
  fn rules(before: State, after: State, edit tx: Tx) {
    // A new table won't compile until it's listed here.
    State { models, retirements, counts } = after

    by_engineer = tx.role == Team.engineers.role
    tx.guard_rule(
      "only engineers change models and retirements",
      models.all_changes(before.models, (_, _, _) => by_engineer)
        and retirements.all_changes(before.retirements, (_, _, _) => by_engineer),
    )

    tx.guard_rule(
      "only analysts change counts",
      counts.all_changes(before.counts, (_, _, _) => tx.role == Team.analysts.role),
    )

    this_week = week_of(time.date(tx.now))
    tx.guard_rule(
      "a count is for a listed model and a week that is over",
      counts.all_changes(before.counts, ((model, week), _, viewers) => {
        viewers is none or (models.has(model) and week < this_week)
      }),
    )

    // Removing a model would clear the retirements that strand it, so it's only for a mistake.
    tx.guard_rule(
      "a model with records isn't removed",
      models.all_changes(
        before.models,
        (model, _, row) => row is not none or counts.count_under(model) == 0,
      ),
      message: "That model has viewer counts.",
    )

    tx.guard_rule(
      "there are at most 5,000 models",
      models.size() <= 5_000,
      message: "There can be at most 5,000 models.",
    )

    tx.guard_rule(
      "there are at most 200 retirements",
      retirements.size() <= 200,
      message: "There can be at most 200 retirements.",
    )
  }
}
