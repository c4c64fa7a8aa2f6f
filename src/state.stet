// The stored data, and the rules that it follows. Rows are kept in memory, and each change is
// synced to a log on disk before its response is sent.
import server/private_rows { Private }
import server/saved_state { Tx }
import server/store
import ./pattern { Pattern }
import ./project { Project }

// `designer` is a member's id.
pub data Published { designer: Text, pattern: Pattern }
pub data PatternIndexes { designer: store.Index<Text> }

pub PatternIndexes is store.Indexes<Text, Published> {
  fn add_keys(edit self, _id: Text, published: Published) { @designer.add(published.designer) }
}

pub data ProjectIndexes { pattern: store.Index<Text> }

pub ProjectIndexes is store.Indexes<(Text, Text), Private<Project>> {
  fn add_keys(edit self, _key: (Text, Text), stored: Private<Project>) {
    @pattern.add(stored.read_for_index(@pattern).pattern_id)
  }
}

// A project's key is its knitter and its id. Only access.stet can look inside one.
pub type State {
  pub patterns: store.Table<Text, Published, store.InMemory, PatternIndexes> = store.Table(),
  pub projects: store.Table<(Text, Text), Private<Project>, store.InMemory, ProjectIndexes> =
    store.Table(),
}

pub State is store.Tables

pub const database = saved_state.Database<State>.new()

pub fn State.pattern_of(self, project: Project) -> Pattern {
  (@patterns.get(project.pattern_id) else panic("a project's pattern exists")).pattern
}

pub fn State.count_projects(self, pattern_id: Str) -> Int {
  @projects.count_by(it => it.pattern, pattern_id)
}

// Deletes a removed member's projects, and those of their patterns that nobody else is knitting.
// The library calls it as that member.
pub fn State.remove_member(edit self, edit tx: Tx, _member_id: Str) {
  State { patterns: _, projects: _ } = self  // A new table won't compile until it's listed here.
  _ = @projects.remove_range(:under(tx.user_id))
  for id in @patterns.all_with_key(it => it.designer, tx.user_id).keys() {
    if @count_projects(id) == 0 { @patterns.remove(id) }
  }
}

pub State is saved_state.Stored {
  keeps_members = true

  // This runs after every change, whichever route made it. If a rule is broken, nothing is saved.
  fn rules(before: State, after: State, edit tx: Tx) {
    State { patterns, projects } = after  // A new table won't compile until it's listed here.

    own_patterns = patterns.all_old_rows(before.patterns, row => row.designer == tx.user_id)
      and patterns.all_new_values(before.patterns, row => row.designer, id => id == tx.user_id)
    kept_own_patterns =
      tx.keeps_rule("a member can publish and withdraw only their own patterns", own_patterns)
    proved require kept_own_patterns

    unedited = patterns.all_changes(before.patterns, (_, was, now) => was is none or now is none)
    kept_unedited = tx.keeps_rule("a published pattern never changes", unedited)
    proved require kept_unedited

    own_projects = projects.all_changes(before.projects, ((owner, _), _, _) => owner == tx.user_id)
      and projects.all_new_values(before.projects, row => row.owner, id => id == tx.user_id)
    kept_own_projects = tx.keeps_rule("a member can change only their own projects", own_projects)
    proved require kept_own_projects

    none_stranded = patterns.all_changes(before.patterns, (id, _, now) => {
      now is not none or after.count_projects(id) == 0
    })

    kept_none_stranded = tx.keeps_rule("a pattern stays while it has projects", none_stranded)
    proved require kept_none_stranded

    tx.guard_rule(
      "a member has at most 100 patterns",
      patterns.count_by(it => it.designer, tx.user_id) <= 100,
      message: "You have too many patterns.",
    )

    tx.guard_rule(
      "a member has at most 200 projects",
      projects.count_under(tx.user_id) <= 200,
      message: "You have too many projects.",
    )
  }
}
