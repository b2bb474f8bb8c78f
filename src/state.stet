// The stored data, and the rules that it follows. Rows are kept in memory, and each change is
// synced to a log on disk before its response is sent.
import server/saved_state { Tx }
import server/store
import ./access { Team }
import ./playback { Combination, Name }

pub type Plays = List<Combination> where 1 <= it.size <= 64, "must list 1 to 64 combinations"

pub data Model { plays: Plays }

pub type State { pub models: store.Table<Name, Model> = store.Table() }
pub State is store.Tables

pub const database = saved_state.Database<State>.new()

pub State is saved_state.Stored {
  // This runs after every change, whichever route made it. If a rule is broken, nothing is saved.
  fn rules(before: State, after: State, edit tx: Tx) {
    // A new table won't compile until it's listed here.
    State { models } = after

    by_engineer = tx.role == Team.engineers.role
    tx.guard_rule(
      "only engineers change models",
      models.all_changes(before.models, (_, _, _) => by_engineer),
    )

    tx.guard_rule(
      "there are at most 5,000 models",
      models.size() <= 5_000,
      message: "There can be at most 5,000 models.",
    )
  }
}
