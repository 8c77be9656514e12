// Tells an author who has answered their notes, or taken up their passages.
//
// Notices aren't stored. They're worked out from the notes that the author may see when they ask,
// so none can outlast a note or a place in a private group.
import error
import json { Json }
import server/http { Request, Response, SignedIn }
import server/verbs { Verbs }
import ./access { Viewer, visible }
import ./dated_feed
import ./feed
import ./interests { Interests }
import ./library { Library, Passage }
import ./list_lemmas
import ./note { History, Note }
import ./note_view { NoteView }
import ./paging { ListPart, PageSize }
import ./stamps { Stamp }
import ./state { database, Groups, State }
import ./tally { Tally }

pub fn add_routes(edit router: http.Router<Text>) {
  router.read("GET /notices", list)
  router.write("PUT /notices/seen", mark_seen)
}

type Reason = reply | passage

data Notice is Json { reason: Reason, your_note: Text, at: Moment, new: Bool, note: NoteView }
pub data Notices is Json { notices: List<Notice>, next: Text? }
data Wanted is http.Query { from: Text = "", limit: PageSize = 50 }

fn list(caller: SignedIn<Text>, request: Request, wanted: Wanted) -> Notices {
  start = Stamp.from_cursor(wanted.from)
  database.read(
    request,
    state => notices_for(state, access.viewer_for(caller), start, wanted.limit),
  )
}

// Whether it's someone else's reply to one of the member's notes.
spec fn answers(state: State, member_id: Text, other: Note) -> Bool {
  other.author != member_id
    and other.reply_to is some(parent)
    and visible(state, member_id, parent)?.author == member_id
}

spec fn Notice.stamp(self) -> Stamp { Stamp { time: @at, id: @note.id } }

spec fn Notices.stamps(self) -> [Stamp] { @notices.map(notice => notice.stamp()) }

// Where the next part of the list starts, if there is one.
spec fn Notices.end(self) -> Stamp? {
  if @next is none { none } else { @stamps().last() }
}

pub fn notices_for(state: State, viewer: Viewer, start: Stamp?, limit: PageSize) -> Notices {
  // Each notice is of someone else's note, and is between the two cursors. A note has one stamp and
  // they're in order, so none comes twice, in this part or in another.
  claim every stamp in result.stamps() {
    visible(state, viewer.id, stamp.id) is some(other)
      and other.author != viewer.id
      and Author.of(state, viewer).hears_at(other) == stamp.time
      and stamp.is_within(start, result.end())
  }

  claim stamps.is_newest_first(result.stamps())
  claim result.next == result.end()?.cursor()
  claim every notice in result.notices { notice.note.is_tallied(state, viewer.id) }

  // No reply is missed, and each is dated when it was posted.
  claim every stamp: Stamp {
    if feed.stands_at(state, viewer.id, stamp, other => answers(state, viewer.id, other))
        and stamp.is_within(start, result.end()) {
      result.stamps().has(stamp)
    }
  }

  author = Author.of(state, viewer)
  prove every other: Note {
    if answers(state, viewer.id, other) { author.hears_at(other) == other.posted }
  } by {
    if other.reply_to is some(parent) and visible(state, viewer.id, parent) is some(own) {
      prove author.notes.has(Stamp { time: own.posted, id: parent })
    }
  }

  part = heard_of(state, viewer, author, start, limit)
  seen = state.notices_seen.get(viewer.id)
  (others, tallies) = (feed.open(state, viewer, part), tally.of_each(state, viewer, part.ids()))
  notices = author.notices(state.library, state.groups, seen, part.shown, others, tallies)
  Notices { notices, next: part.end.map(last => last.cursor()) }
}

pub fn heard_of(
  state: State,
  viewer: Viewer,
  author: Author,
  start: Stamp?,
  limit: PageSize,
) -> ListPart {
  proved require author.is_of(state, viewer.id)
  claim every stamp: Stamp {
    result.shown.has(stamp)
      == (feed.is_dated_at(state, viewer.id, stamp, other => author.hears_at(other))
        and stamp.is_within(start, result.end))
  }

  claim stamps.is_newest_first(result.shown)
  claim result.is_top(
    limit,
    stamp => feed.is_dated_at(state, viewer.id, stamp, other => author.hears_at(other))
      and stamp.is_within(start, none),
  )
  claim result.end is none or (result.shown.size == limit and result.end == result.shown.last())

  since = earliest_possible(state, viewer, author) else return ListPart { shown: [], end: none }
  dated_feed.newest_by_date(state, viewer, start, limit, since, other => author.hears_at(other))
}

// No notice of a note that has kept its subject is older than this. If the clock was set back, a
// reply may be older than what it answers, and a revision older than its note.
fn earliest_possible(state: State, viewer: Viewer, author: Author) -> Moment? {
  proved require author.is_of(state, viewer.id)
  claim every id: Text {
    if visible(state, viewer.id, id) is some(other) and author.hears_at(other) is some(at) {
      result is some(time) and if other.former.is_empty() { at == other.posted and time <= at }
    }
  }

  var earliest = (try author.notes.first()).time
  if author.interests.earliest is some(time) { earliest = min(earliest, time) }
  for done, own in author.notes {
    invariant author.interests.earliest is not some(first) or earliest <= first
    invariant every stamp: Stamp {
      every earlier in author.notes[..done] {
        if feed.stands_at(state, viewer.id, stamp, other => other.reply_to == earlier.id) {
          earliest <= stamp.time
        }
      }
    }

    if feed.replies_to(state, viewer, own.id).first() is some(reply) {
      earliest = min(earliest, reply.time)
    }
  }

  prove every id: Text {
    if visible(state, viewer.id, id) is some(other)
        and other.reply_to is some(parent)
        and author.note_ids.has(parent) {
      earliest <= other.posted
    }
  } by {
    if visible(state, viewer.id, id) is some(other) {
      stamp = Stamp { time: other.posted, id }
      prove any own in author.notes {
        feed.stands_at(state, viewer.id, stamp, note => note.reply_to == own.id)
      }
    }
  }

  earliest
}

fn Author.notices(
  self,
  tables: Library,
  groups: Groups,
  seen: Moment?,
  stamps: [Stamp],
  others: [Note],
  tallies: [Tally],
) -> List<Notice> {
  require others.size == stamps.size
  claim result.map(notice => notice.stamp()) == stamps
  claim result.size == stamps.size and every i, notice in result {
    notice.note.id == stamps[i].id and tallies.get(i) == notice.note.tally()
  }

  List.filled_by(stamps.size, i => {
    (other, Stamp { time: at, id }) = (others[i], stamps[i])
    (reason, your_note, _) = @reason_to_hear_of(other) else panic("it was listed for a reason")
    new = seen is not some(through) or at > through
    Notice { reason, your_note, at, new, note: NoteView.of(tables, groups, id, other, tallies[i]) }
  })
}

// `notes` is oldest first, and `interests` numbers them in that order.
pub type Author { id: Text, notes: List<Stamp>, note_ids: Set<Text>, interests: Interests }

spec fn Author.is_of(self, state: State, member_id: Text) -> Bool {
  @id == member_id
    and stamps.is_oldest_first(@notes)
    and (every stamp: Stamp {
      @notes.has(stamp) == feed.stands_at(state, member_id, stamp, own => own.author == member_id)
    })
    and every id: Text {
      @note_ids.has(id) == any stamp in @notes { stamp.id == id }
    }
}

// Whether the rest of it was worked out from its notes alone.
spec fn Author.is_made_from(self, state: State) -> Bool {
  identical(@note_ids, ids_of(@notes))
    and identical(
      @interests,
      interests.interests_in(state.library, histories_at(state, @id, @notes)),
    )
}

pub fn Author.of(state: State, viewer: Viewer) -> Author {
  claim result.is_of(state, viewer.id) and result.is_made_from(state)

  notes = feed.written_by(state, viewer)
  Author {
    id: viewer.id,
    note_ids: ids_of(notes),
    interests: Interests.of(
      state.library,
      notes.size,
      number => history_at(state, viewer, notes[number]),
    ),
    notes,
  }
}

fn ids_of(stamps: [Stamp]) -> Set<Text> { Set.of(stamps.map(stamp => stamp.id)) }

spec fn histories_at(state: State, member_id: Text, stamps: [Stamp]) -> [History] {
  stamps.map(stamp => {
    visible(state, member_id, stamp.id)?.history()
      else History { posted: stamp.time, former: [], subject: [] }
  })
}

fn history_at(state: State, viewer: Viewer, stamp: Stamp) -> History {
  claim visible(state, viewer.id, stamp.id)?.history() == result

  (access.note(state, viewer, stamp.id) catch _ { panic("the viewer may see it") }).history()
}

// The date of the author's notice of this note, if they have one.
pub fn Author.hears_at(self, other: Note) -> Moment? { (try @reason_to_hear_of(other)).2 }

// Also returns the id of the author's note that the other one takes up, and the notice's date.
fn Author.reason_to_hear_of(self, other: Note) -> (Reason, Text, Moment)? {
  if other.author == @id { return none }
  if other.reply_to is some(parent) and @note_ids.has(parent) {
    return (:reply, parent, other.posted)
  }

  (at, own) = try @interests.taken_up_by(other)
  (:passage, @notes[own.number].id, at)
}

data Seen is Json { through: Moment }

// The client sends the `at` of the newest notice that it showed, so one that has come since stays
// new.
fn mark_seen(caller: SignedIn<Text>, request: Request, seen: Seen) -> Response {
  database.write(request, caller, (state, tx) => {
    error.check(seen.through <= tx.now, "That time is in the future.")
    state.notices_seen.put(tx.user_id, seen.through)
    http.empty(204)
  })
}

pub proof fn same_author(one: State, other: State, viewer: Viewer, first: Author, second: Author) {
  require access.look_alike(one, other, viewer.id)
  require first.is_of(one, viewer.id), second.is_of(other, viewer.id)
  require first.is_made_from(one), second.is_made_from(other)
  claim identical(first, second)

  list_lemmas.same_stamps(first.notes, second.notes)
}
