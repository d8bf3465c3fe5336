// The stored data, and the rules that every change to it has to pass.
import server/saved_state { Tx }
import server/store
import ./throttle { Name, Table }

pub data Model { name: Name, states: Table }

pub type State {
  pub models: store.Table<(Text, Text), Model> = store.Table(),  // by manager and id
}

pub State is store.Tables

pub const database = saved_state.Database<State>.new()

const max_models = 1_000

// Deletes a removed manager's fleet. The library calls it as that manager.
pub fn State.remove_member(edit self, edit tx: Tx, _member_id: Str) {
  State { models: _ } = self  // A new table won't compile until it's listed here.
  _ = @models.remove_range(:under(tx.user_id))
}

pub State is saved_state.Stored {
  keeps_members = true

  fn rules(before: State, after: State, edit tx: Tx) {
    State { models } = after  // A new table won't compile until it's listed here.

    own_models = models.all_changes(before.models, ((manager, _), _, _) => manager == tx.user_id)
    tx.guard_rule("a manager changes only their own models", own_models)

    tx.guard_rule(
      "a manager has at most 1,000 models",
      models.count_under(tx.user_id) <= max_models,
      message: "You have too many models.",
    )
  }
}
