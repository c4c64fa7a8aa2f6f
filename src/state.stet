// The stored data, and the rules that it follows. Rows are kept in memory, and each change is
// synced to a log on disk before its response is sent.
import server/saved_state { Tx }
import server/store
import ./pattern { Pattern }

// `designer` is a member's id.
pub data Published { designer: Text, pattern: Pattern }
pub data PatternIndexes { designer: store.Index<Text> }

pub PatternIndexes is store.Indexes<Text, Published> {
  fn add_keys(edit self, _id: Text, published: Published) { @designer.add(published.designer) }
}

pub type State {
  pub patterns: store.Table<Text, Published, store.InMemory, PatternIndexes> = store.Table(),
}

pub State is store.Tables

pub const database = saved_state.Database<State>.new()

// Deletes a removed member's patterns. The library calls it as that member.
pub fn State.remove_member(edit self, edit tx: Tx, _member_id: Str) {
  State { patterns: _ } = self  // A new table won't compile until it's listed here.
  for id in @patterns.all_with_key(it => it.designer, tx.user_id).keys() { @patterns.remove(id) }
}

pub State is saved_state.Stored {
  keeps_members = true

  // This runs after every change, whichever route made it. If a rule is broken, nothing is saved.
  fn rules(before: State, after: State, edit tx: Tx) {
    State { patterns: _ } = after  // A new table won't compile until it's listed here.
    guard_patterns(before, after, edit tx)
  }
}

fn guard_patterns(before: State, after: State, edit tx: Tx) {
  only_own = after.patterns.all_old_rows(before.patterns, row => row.designer == tx.user_id)
    and after.patterns.all_new_values(before.patterns, row => row.designer, id => id == tx.user_id)
  tx.guard_rule("a member can publish and withdraw only their own patterns", only_own)

  unedited =
    after.patterns.all_changes(before.patterns, (_, was, now) => was is none or now is none)
  tx.guard_rule("a published pattern never changes", unedited)

  tx.guard_rule(
    "a member has at most 100 patterns",
    after.patterns.count_by(it => it.designer, tx.user_id) <= 100,
    message: "You have too many patterns.",
  )
}
