// The stored data, and the rules that every change to it has to follow.
import server/saved_state { Tx }
import server/store

// The role that server/members gives the provider's administrators.
pub const admin_role = 1

pub type Title = Text where not it.is_blank() and it.size <= 200, "must have 1 to 200 bytes"

pub data Course { title: Title }

pub type State { pub courses: store.Table<Text, Course> = store.Table() }
pub State is store.Tables

pub const database = saved_state.Database<State>.new()

pub State is saved_state.Stored {
  keeps_members = true

  fn rules(before: State, after: State, edit tx: Tx) {
    State { courses } = after  // A new table won't compile until it's listed here.

    by_admin = courses.all_changes(before.courses, (_, _, _) => tx.role >= admin_role)
    tx.guard_rule("only an administrator sets up a course", by_admin)
  }
}
