// Tells an author who has answered their notes, or taken up their passages.
//
// Notices aren't stored. They're worked out from the notes that the author may see when they ask,
// so none can outlast a note or a place in a private group.
import error
import json { Json }
import server/http { Request, Response, SignedIn }
import server/verbs { Verbs }
import ./access { Viewer }
import ./interests { Interests }
import ./note { Note }
import ./note_view { NoteView }
import ./feed { PageSize }
import ./state { database, State }

pub fn add_routes(edit router: http.Router<Text>) {
  router.read("GET /notices", list)
  router.write("PUT /notices/seen", mark_seen)
}

type Reason = reply | passage

data Notice is Json { reason: Reason, your_note: Text, new: Bool, note: NoteView }
data Notices is Json { notices: List<Notice>, next: Text? }
data Wanted is http.Query { from: Text = "", limit: PageSize = 50 }

fn list(caller: SignedIn<Text>, request: Request, wanted: Wanted) -> Notices {
  database.read(request, state => {
    viewer = access.viewer_for(caller)
    author = Author.of(state, viewer)
    first = author.notes.first() else return Notices { notices: [], next: none }
    seen = state.notices_seen.get(viewer.id)

    newest_first = state.notes.all_by(it => it.posted).from(first.posted).reversed()
    page = newest_first.page(wanted.from, wanted.limit, (id, stored) => {
      other = try access.read_note(state, viewer, stored)
      (reason, your_note) = try author.reason_to_hear_of(other)
      new = seen is not some(through) or other.posted > through
      Notice { reason, your_note, new, note: NoteView.of(state, id, other) }
    })

    Notices { notices: page.items, next: page.next }
  })
}

data OwnNote { posted: Moment, id: Text }

// `notes` is oldest first, and `interests` numbers them in that order.
type Author { id: Text, notes: List<OwnNote>, note_ids: Set<Text>, interests: Interests }

fn Author.of(state: State, viewer: Viewer) -> Author {
  var own = List<OwnNote>()
  for row in state.notes.all_with_key(it => it.author, viewer.id) {
    // They may have left the private group that they wrote it for.
    written = access.read_note(state, viewer, row.value()) else continue
    own.push(OwnNote { posted: written.posted, id: row.key() })
  }

  own.sort_by(it => it.posted)
  interests = Interests.of(
    state.library,
    own.size,
    number => access.note(state, viewer, own[number].id).subject,
  )
  Author { id: viewer.id, note_ids: Set.of(own.map(it => it.id)), notes: own, interests }
}

// Also returns the id of the author's note that the other one takes up.
fn Author.reason_to_hear_of(self, other: Note) -> (Reason, Text)? {
  if other.author == @id { return none }
  if other.reply_to is some(parent) and @note_ids.has(parent) { return (:reply, parent) }
  own = @notes[try @interests.first_on(other.subject)]
  if own.posted <= other.posted { (:passage, own.id) } else { none }
}

data Seen is Json { through: Moment }

// The client sends the time of the newest notice that it showed, so one that has come since stays
// new.
fn mark_seen(caller: SignedIn<Text>, request: Request, seen: Seen) -> Response {
  database.write(request, caller, (state, tx) => {
    error.check(seen.through <= tx.now, "That time is in the future.")
    state.notices_seen.put(tx.user_id, seen.through)
    http.empty(204)
  })
}
