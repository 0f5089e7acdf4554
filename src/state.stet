// The stored data, and the rules that every change to it has to pass.
import server/saved_state { Tx }
import server/store

pub data Operator { email: Text, is_on_duty: Bool = false }

pub type State {
  pub operators: store.Table<Text, Operator> = store.Table(),  // by member id
}

pub State is store.Tables

pub const database = saved_state.Database<State>.new()

pub const admin_role = 1

pub State is saved_state.Stored {
  keeps_members = true

  fn rules(before: State, after: State, edit tx: Tx) {
    State { operators } = after  // A new table won't compile until it's listed here.

    may_change_operators = operators.all_changes(before.operators, (id, _, _) => {
      tx.role >= admin_role or id == tx.user_id
    })

    tx.guard_rule("only an admin changes another operator", may_change_operators)
    tx.guard_rule(
      "there are at most 1,000 operators",
      operators.size() <= 1_000,
      message: "There are too many operators.",
    )
  }
}
