// The stored data, and the rules that it follows. Rows are kept in memory, and each change is
// synced to a log on disk before its response is sent.
import time { Date }
import server/private_rows { Private }
import server/saved_state { Tx }
import server/store
import ./citations { Citation, has_no_mistake }
import ./library { Library, Passage }
import ./note { everyone, inside, Note, NoteIndexes, Stub, StubIndexes }

pub const rabbi_role = 1

pub data Invitation { by: Text, expires: Moment }

pub fn Invitation.has_expired(self, now: Moment) -> Bool { now >= @expires }

pub type GroupName = Text where 1 <= it.char_count() <= 100
pub data Group { name: GroupName, is_private: Bool }

pub type Groups = store.Table<Text, Group>

// A member's place in a group. Members' names never change, so it's safe to keep a copy.
pub data Seat { name: Text }

pub data SeatIndexes { member: store.Index<Text> }

pub SeatIndexes is store.Indexes<(Text, Text), Seat> {
  fn add_keys(edit self, key: (Text, Text), _seat: Seat) { @member.add(key.1) }
}

pub data Reading { passages: List<Passage> }

pub type State {
  pub library: Library = Library {},
  pub invitations: store.Table<[u8; 32], Invitation> = store.Table(),  // by the hash of the code
  pub groups: store.Table<Text, Group> = store.Table(),
  // by group and member
  pub seats: store.Table<(Text, Text), Seat, store.InMemory, SeatIndexes> = store.Table(),
  pub readings: store.Table<(Text, Date), Reading> = store.Table(),  // by group and Sunday
  pub notes: store.Table<Text, Private<Note>, store.InMemory, NoteIndexes> = store.Table(),
  // the removed notes that still have a note below them
  pub stubs: store.Table<Text, Private<Stub>, store.InMemory, StubIndexes> = store.Table(),
  pub notices_seen: store.Table<Text, Moment> = store.Table(),  // by member
}

pub State is store.Tables

pub const database = saved_state.Database<State>.new()

pub fn State.is_in_group(self, group_id: Str, member_id: Str) -> Bool {
  @seats.has((group_id, member_id))
}

pub fn State.is_in_audience(self, audience: Str, member_id: Str) -> Bool {
  audience == everyone or @is_in_group(audience, member_id)
}

pub fn State.groups_of(self, member_id: Str) -> List<Text> {
  claim every id: Text { result.has(id) == (@seats.row((id, member_id)) is not none) }

  @seats.all_with_key(it => it.member, member_id).keys().map(key => key.0)
}

// A member may see just the notes that are for one of these.
pub fn State.audiences_of(self, member_id: Str) -> List<Text> {
  claim every audience: Text {
    result.has(audience) == (audience == everyone or @seats.row((audience, member_id)) is not none)
  }

  claim result.all_distinct(it => it)

  Set.of(@groups_of(member_id) + [everyone]).keys()
}

pub fn State.notes_by(self, member_id: Str) -> List<Text> {
  claim every id: Text {
    result.has(id) == (@notes.row(id) is some(stored) and inside(stored)?.author == member_id)
  }

  @notes.all_with_key(it => it.author, member_id).keys()
}

// Whether a note or a stub with the id `answer` is directly below this one, whoever may see it.
pub spec fn State.is_answered_by(self, id: Text, answer: Text) -> Bool {
  (@notes.row(answer) is some(stored) and inside(stored)?.reply_to == id)
    or (@stubs.row(answer) is some(stub)
      and stub.read(private_rows.read_as(stub.owner))?.reply_to == id)
}

pub fn State.answers_to(self, id: Str) -> List<Text> {
  claim every answer: Text { result.has(answer) == @is_answered_by(id, answer) }

  @notes.all_with_key(it => it.parent, id).keys() + @stubs.all_with_key(it => it.parent, id).keys()
}

pub fn State.is_answered(self, id: Str) -> Bool {
  claim result or every answer: Text { not @is_answered_by(id, answer) }

  @notes.count_by(it => it.parent, id) > 0 or @stubs.count_by(it => it.parent, id) > 0
}

// Leaves a stub if there's a note below it. Otherwise it also drops the stubs that were kept just
// for its sake.
pub fn State.remove_note(edit self, id: Str) {
  claim identical(self, State { ..old self, notes: @notes, stubs: @stubs })
  claim every other: Text {
    @notes.row(other) == if other == id { none } else { (old @notes).row(other) }
  }

  // Whatever still has something below it keeps its stub, or gets one in place of its note.
  claim every parent: Text, answer: Text {
    if @is_answered_by(parent, answer) {
      if parent == id and (old @notes).row(id) is some(removed) {
        (old @stubs).row(id) is none
          and @stubs.row(id) is some(left)
          and left.owner == removed.owner
          and left.read(private_rows.read_as(left.owner)) == inside(removed)?.stub()
      } else {
        @stubs.row(parent) == (old @stubs).row(parent)
      }
    }
  }

  stored = @notes.get(id) else return
  @notes.remove(id)
  if @is_answered(id) { return @stubs.insert(id, stub_of(stored)) }

  var above = copy look_inside(stored).reply_to
  while above is some(parent) and not @is_answered(parent) and @stubs.get(parent) is some(stub) {
    @stubs.remove(parent)
    above = look_inside(stub).reply_to
  }
}

fn stub_of(stored: Private<Note>) -> Private<Stub> {
  Private(stored.owner, look_inside(stored).stub())
}

// A change may write 64 MiB, and a stub with the longest ids can take over 100 KB.
const removals_per_change = 200

// Deletes some of what's left of a member who has closed their account, and returns whether there's
// more. The library calls it as that member.
pub fn State.remove_member(edit self, edit tx: Tx, _member_id: Str) -> Bool {
  // A new table won't compile until it's listed here.
  State {
    library: _,
    invitations: _,
    groups: _,
    seats: _,
    readings: _,
    notes: _,
    stubs: _,
    notices_seen: _,
  } = self

  for group_id in @groups_of(tx.user_id) { @seats.remove((group_id, tx.user_id)) }
  @notices_seen.remove(tx.user_id)
  ids = @notes_by(tx.user_id)
  for id in ids.first_items(removals_per_change) { @remove_note(id) }
  ids.size > removals_per_change
}

pub State is saved_state.Stored {
  keeps_members = true

  // This runs after every change, whichever route made it. If a rule is broken, nothing is saved.
  // Each one that has a `proved require` is also proved of every route.
  fn rules(before: State, after: State, edit tx: Tx) {
    // A new table won't compile until it's listed here.
    State {
      library: Library { works: _, links: _ },
      invitations: _,
      groups: _,
      seats: _,
      readings: _,
      notes,
      stubs: _,
      notices_seen: _,
    } = after

    keep_rabbis_rules(before, after, edit tx)
    keep_groups_private(before, after, edit tx)
    keep_members_rules(before, after, edit tx)
    keep_citations_possible(before, after, edit tx)
    keep_discussions_whole(before, after, edit tx)

    // Reading the note again would double the cost of a write, so this one is only proved. It stays
    // here because the prover leaves the helpers' rules to each route only if this function has a
    // `proved require` of its own.
    if not tx.skips_proof {
      proved require every id: Text {
        if notes.row(id) is some(stored)
            and before.notes.row(id) != stored
            and inside(stored) is some(new) {
          has_no_mistake(before.library, new.title else "")
            and has_no_mistake(before.library, new.text)
        }
      }
    }
  }
}

fn keep_rabbis_rules(before: State, after: State, edit tx: Tx) {
  State { library: Library { works, links }, invitations, groups, readings, .. } = after
  is_rabbi = tx.role >= rabbi_role

  rabbi_keeps_tables = works.all_changes(before.library.works, (_, _, _) => is_rabbi)
    and links.all_changes(before.library.links, (_, _, _) => is_rabbi)
  kept_tables = tx.keeps_rule("only the rabbi changes the tables", rabbi_keeps_tables)
  proved require kept_tables

  works_stay = works.all_changes(before.library.works, (_, earlier, new) => {
    new is some(work) and (earlier else work).is_same_kind(work)
  })

  kept_works =
    tx.keeps_rule("a work is never removed and keeps its kind, since notes cite it", works_stay)
  proved require kept_works

  rabbi_schedules = readings.all_changes(before.readings, (_, _, _) => is_rabbi)
  kept_schedules = tx.keeps_rule("only the rabbi changes a schedule", rabbi_schedules)
  proved require kept_schedules

  rabbi_invites =
    invitations.all_changes(before.invitations, (_, _, new) => new is none or is_rabbi)
  kept_invitations = tx.keeps_rule("only the rabbi invites", rabbi_invites)
  proved require kept_invitations

  rabbi_adds_groups = is_rabbi or groups.size() == before.groups.size()
  kept_additions = tx.keeps_rule("only the rabbi adds a group", rabbi_adds_groups)
  proved require kept_additions
}

fn keep_groups_private(before: State, after: State, edit tx: Tx) {
  State { groups, seats, notes, .. } = after

  groups_are_fixed = groups.all_old_rows(before.groups, _ => false)
  kept_groups = tx.keeps_rule("a group stays private or open", groups_are_fixed)
  proved require kept_groups

  admitted_from_inside = seats.all_changes(before.seats, ((group_id, _), _, new) => {
    new is none
      or before.groups.get(group_id)?.is_private != true
      or before.is_in_group(group_id, tx.user_id)
  })

  kept_admissions = tx.keeps_rule("only a private group's members add to it", admitted_from_inside)
  proved require kept_admissions

  written_from_inside = notes.all_changes(before.notes, (_, _, new) => {
    look_inside(new else return true).group is not some(id) or before.is_in_group(id, tx.user_id)
  })

  kept_writers = tx.keeps_rule("only a group's members write for it", written_from_inside)
  proved require kept_writers

  has_right_audience = notes.all_changes(before.notes, (_, earlier, new) => {
    stored = new else return true
    if earlier is some(was) { return has_same_place(was, stored) }
    group_id = look_inside(stored).group else return stored.owner == everyone
    group = groups.get(group_id) else return false
    stored.owner == if group.is_private { group_id } else { everyone }
  })

  kept_audience =
    tx.keeps_rule("a note for a private group is for that group alone", has_right_audience)
  proved require kept_audience

  replies_stay_inside = notes.all_changes(before.notes, (_, earlier, new) => {
    stored = new else return true
    if earlier is some(was) { return has_same_place(was, stored) }
    parent_id = look_inside(stored).reply_to else return true
    parent = before.notes.get(parent_id) else return false
    parent.owner == everyone or parent.owner == stored.owner
  })

  kept_replies = tx.keeps_rule("a reply to a private note stays in its group", replies_stay_inside)
  proved require kept_replies
}

fn keep_members_rules(before: State, after: State, edit tx: Tx) {
  State { notes, notices_seen, .. } = after

  only_by_author = notes.all_changes(before.notes, (_, earlier, new) => {
    (earlier else new) is some(stored) and look_inside(stored).author == tx.user_id
  })

  kept_authorship =
    tx.keeps_rule("a note is added, revised or removed only by its author", only_by_author)
  proved require kept_authorship

  only_words_change = notes.all_changes(before.notes, (_, earlier, new) => {
    (was, stored) = (earlier else return true, new else return true)
    (replaced, revised) = (look_inside(was), look_inside(stored))
    has_same_place(was, stored)
      and (revised.author, revised.posted) == (replaced.author, replaced.posted)
      and revised.revision == replaced.revision + 1
      and revised.edited == tx.now
  })

  kept_identity = tx.keeps_rule(
    "a revision is counted, and keeps its note's author, time and place",
    only_words_change,
  )
  proved require kept_identity

  only_own_notices =
    notices_seen.all_changes(before.notices_seen, (member_id, _, _) => member_id == tx.user_id)
  kept_notices = tx.keeps_rule("a member marks only their own notices as seen", only_own_notices)
  proved require kept_notices

  // A request may break this rule. It has a message, so it gets 409 and not 500.
  note_count = notes.count_by(it => it.author, tx.user_id)
  tx.guard_rule(
    "a member has at most 10,000 notes",
    note_count <= 10_000,
    message: "You have too many notes.",
  )
}

fn keep_citations_possible(before: State, after: State, edit tx: Tx) {
  State { notes, .. } = after

  citations_are_possible = notes.all_changes(before.notes, (_, _, new) => {
    are_in(after.library, look_inside(new else return true).citations)
  })

  kept_citations =
    tx.keeps_rule("a new or revised note's citations are in the tables", citations_are_possible)
  proved require kept_citations
}

fn keep_discussions_whole(before: State, after: State, edit tx: Tx) {
  State { notes, stubs, .. } = after

  leaves_stub = notes.all_changes(before.notes, (id, _, new) => {
    new is not none or stubs.has(id) or not after.is_answered(id)
  })

  stub_stays =
    stubs.all_changes(before.stubs, (id, _, new) => new is not none or not after.is_answered(id))
  tx.guard_rule("a removed note has a stub while it has replies", leaves_stub and stub_stays)

  stubs_are_true = stubs.all_changes(before.stubs, (id, _, new) => {
    stub = new else return true
    not notes.has(id) and before.notes.get(id) is some(stored) and stub == stub_of(stored)
  })

  tx.guard_rule("a stub has its note's last subject, place and audience", stubs_are_true)
}

// Whether the two have the same audience, group and parent.
fn has_same_place(one: Private<Note>, other: Private<Note>) -> Bool {
  claim result
    == (one.owner == other.owner
      and inside(one)?.group == inside(other)?.group
      and inside(one)?.reply_to == inside(other)?.reply_to)

  one.owner == other.owner
    and look_inside(one).group == look_inside(other).group
    and look_inside(one).reply_to == look_inside(other).reply_to
}

fn are_in(tables: Library, cited: [Citation]) -> Bool {
  claim result == citations.are_possible(tables, cited)

  cited.all(citation => {
    tables.works.get(citation.passage.work)?.chapters is some(chapters)
      and citation.passage.range.fault(chapters) is none
  })
}

// The claim in main.stet keeps everything but the rules and `remove_note` from calling this.
fn look_inside<T>(stored: Private<T>) -> read T {
  stored.read(private_rows.read_as(stored.owner)) else panic("a row's owner may read it")
}
