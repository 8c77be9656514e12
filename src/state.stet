// The stored data, and the rules that it follows. Rows are kept in memory, and each change is
// synced to a log on disk before its response is sent.
import server/saved_state { Tx }
import server/store
import ./library { Library }

pub const rabbi_role = 1

pub data Invitation { by: Text, expires: Moment }

pub fn Invitation.has_expired(self, now: Moment) -> Bool { now >= @expires }

pub type GroupName = Text where 1 <= it.char_count() <= 100
pub data Group { name: GroupName, is_private: Bool }

// A member's place in a group. Members' names never change, so it's safe to keep a copy.
pub data Seat { name: Text }

pub data SeatIndexes { member: store.Index<Text> }

pub SeatIndexes is store.Indexes<(Text, Text), Seat> {
  fn add_keys(edit self, key: (Text, Text), _seat: Seat) { @member.add(key.1) }
}

pub type State {
  pub library: Library = Library {},
  pub invitations: store.Table<[u8; 32], Invitation> = store.Table(),  // by the hash of the code
  pub groups: store.Table<Text, Group> = store.Table(),
  // by group and member
  pub seats: store.Table<(Text, Text), Seat, store.InMemory, SeatIndexes> = store.Table(),
}

pub State is store.Tables

pub const database = saved_state.Database<State>.new()

pub fn State.is_in_group(self, group_id: Str, member_id: Str) -> Bool {
  @seats.has((group_id, member_id))
}

pub fn State.groups_of(self, member_id: Str) -> List<Text> {
  @seats.all_with_key(it => it.member, member_id).keys().map(key => key.0)
}

// Deletes what's left of a member who has closed their account. The library calls it as that
// member.
pub fn State.remove_member(edit self, edit tx: Tx, _member_id: Str) {
  // A new table won't compile until it's listed here.
  State { library: _, invitations: _, groups: _, seats: _ } = self
  for group_id in @groups_of(tx.user_id) { @seats.remove((group_id, tx.user_id)) }
}

pub State is saved_state.Stored {
  keeps_members = true

  // This runs after every change, whichever route made it. If a rule is broken, nothing is saved.
  fn rules(before: State, after: State, edit tx: Tx) {
    // A new table won't compile until it's listed here.
    State { library: Library { works }, invitations, groups, seats } = after
    is_rabbi = tx.role >= rabbi_role

    rabbi_keeps_tables = works.all_changes(before.library.works, (_, _, _) => is_rabbi)
    tx.guard_rule("only the rabbi changes the tables", rabbi_keeps_tables)

    rabbi_invites =
      invitations.all_changes(before.invitations, (_, _, new) => new is none or is_rabbi)
    tx.guard_rule("only the rabbi invites", rabbi_invites)

    groups_are_fixed =
      groups.all_changes(before.groups, (_, earlier, _) => earlier is none and is_rabbi)
    tx.guard_rule(
      "only the rabbi adds a group, and it then stays private or open",
      groups_are_fixed,
    )

    admitted_from_inside = seats.all_changes(before.seats, ((group_id, _), _, new) => {
      new is none
        or before.groups.get(group_id)?.is_private != true
        or before.is_in_group(group_id, tx.user_id)
    })

    tx.guard_rule("only a private group's members add to it", admitted_from_inside)
  }
}
