// The stored data, and the rules that it follows. Rows are kept in memory, and each change is
// synced to a log on disk before its response is sent.
import server/saved_state { Tx }
import server/store
import ./library { Library }

pub const rabbi_role = 1

pub data Invitation { by: Text, expires: Moment }

pub fn Invitation.has_expired(self, now: Moment) -> Bool { now >= @expires }

pub type State {
  pub library: Library = Library {},
  pub invitations: store.Table<[u8; 32], Invitation> = store.Table(),  // by the hash of the code
}

pub State is store.Tables

pub const database = saved_state.Database<State>.new()

pub State is saved_state.Stored {
  keeps_members = true

  // This runs after every change, whichever route made it. If a rule is broken, nothing is saved.
  fn rules(before: State, after: State, edit tx: Tx) {
    // A new table won't compile until it's listed here.
    State { library: Library { works }, invitations } = after
    is_rabbi = tx.role >= rabbi_role

    rabbi_keeps_tables = works.all_changes(before.library.works, (_, _, _) => is_rabbi)
    tx.guard_rule("only the rabbi changes the tables", rabbi_keeps_tables)

    rabbi_invites =
      invitations.all_changes(before.invitations, (_, _, new) => new is none or is_rabbi)
    tx.guard_rule("only the rabbi invites", rabbi_invites)
  }
}
