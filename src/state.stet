// The stored data, and the rules that every change to it has to follow.
import unicode
import server/saved_state { Tx }
import server/store

// The role that server/members gives the provider's administrators.
pub const admin_role = 1

pub type Title = Text where not it.is_blank() and it.size <= 200, "must have 1 to 200 bytes"

pub data Course { title: Title }

pub type Role = instructor | student | screener | panelist

// A person's place in a course. It's kept after they leave, so that they can't come back in another
// role and, say, judge the case that they screened.
pub data Seat { name: Text, role: Role, is_active: Bool = true }

pub data SeatIndexes { member: store.Index<Text>, name: store.Index<(Text, Text)> }

pub SeatIndexes is store.Indexes<(Text, Text), Seat> {
  fn add_keys(edit self, key: (Text, Text), seat: Seat) {
    (course, member) = key
    @member.add(member)
    @name.add_unique((course, unicode.name_key(seat.name)))
  }
}

pub type State {
  pub courses: store.Table<Text, Course> = store.Table(),
  // By course and member.
  pub seats: store.Table<(Text, Text), Seat, store.InMemory, SeatIndexes> = store.Table(),
}

pub State is store.Tables

pub const database = saved_state.Database<State>.new()

// Returns the member id and the seat of the person in `course` who has this account name.
pub fn State.seat_named(self, course: Str, name: Str) -> (Text, Seat)? {
  ((_, member), seat) = try @seats.find(it => it.name, (course, unicode.name_key(name)))
  (member, seat)
}

pub State is saved_state.Stored {
  keeps_members = true

  fn rules(before: State, after: State, edit tx: Tx) {
    State { courses, seats } = after  // A new table won't compile until it's listed here.

    is_admin = tx.role >= admin_role
    by_admin = courses.all_changes(before.courses, (_, _, _) => is_admin)
      and seats.all_changes(before.seats, (_, _, _) => is_admin)
    tx.guard_rule("only an administrator sets up a course", by_admin)

    same_role =
      seats.all_changes(before.seats, (_, was, now) => was is none or was?.role == now?.role)
    tx.guard_rule("a person keeps one role in a course for good", same_role)
  }
}
