// The stored data, and the rules that every change to it has to follow.
import server/saved_state { Tx }
import server/store
import ./line { Line }

// Buyers have role 0.
pub const manager_role = 1

pub type State {
  pub lines: store.Table<Text, Line> = store.Table(),  // by name
}

pub State is store.Tables

pub const database = saved_state.Database<State>.new()

pub State is saved_state.Stored {
  keeps_members = true

  // This runs after every change, whichever route made it. If a rule is broken, nothing is saved.
  fn rules(before: State, after: State, edit tx: Tx) {
    State { lines } = after  // A new table won't compile until it's listed here.
    by_manager = tx.role >= manager_role

    manager_sets_lines = lines.all_changes(before.lines, (_, _, _) => by_manager)
    tx.guard_rule("only the manager changes a line", manager_sets_lines)

    one_line_per_size = lines.all_changes(before.lines, (name, _, changed) => {
      line = changed else return true
      lines.all()
        .to_list()
        .all(((other_name, other)) => { other_name == name or not line.shares_a_size_with(other) })
    })

    tx.guard_rule(
      "no two lines take the same size",
      one_line_per_size,
      message: "Another line already takes one of those sizes.",
    )

    tx.guard_rule(
      "the plant has at most 32 lines",
      lines.size() <= 32,
      message: "The plant can't have more than 32 lines.",
    )
  }
}
