// The routes for reading notes. Those for writing them are in src/writing.stet.
import json { Json }
import server/http { Request, SignedIn }
import server/verbs { Verbs }
import ./access { Viewer }
import ./feed
import ./library { Library }
import ./note { Note }
import ./note_view { NoteView }
import ./paging { ListPart, PageSize }
import ./stamps { Stamp }
import ./state { database, Groups, State }
import ./tally { Tally }
import ./timeline

pub fn add_routes(edit router: http.Router<Text>) {
  router.read("GET /notes", list)
  router.read("GET /notes/:id", show)
  router.read("GET /notes/:id/replies", list_replies)
}

data Wanted is http.Query { from: Text = "", limit: PageSize = 50 }
pub data Notes is Json { notes: List<NoteView>, next: Text? }

spec fn Notes.stamps(self) -> [Stamp] {
  @notes.map(note => Stamp { time: note.posted, id: note.id })
}

// Where the next part of the list starts, if there is one.
spec fn Notes.end(self) -> Stamp? {
  if @next is none { none } else { @stamps().last() }
}

// Only the last part is short, and `next` is the cursor of the stamp where this one ended.
spec fn Notes.leads_on(self, limit: PageSize) -> Bool {
  @next is none or (@notes.size == limit and @next == @end()?.cursor())
}

fn list(caller: SignedIn<Text>, request: Request, wanted: Wanted) -> Notes {
  start = Stamp.from_cursor(wanted.from)
  database.read(request, state => all_notes(state, access.viewer_for(caller), start, wanted.limit))
}

pub fn all_notes(state: State, viewer: Viewer, start: Stamp?, limit: PageSize) -> Notes {
  claim every stamp: Stamp {
    result.stamps().has(stamp)
      == (feed.stands_at(state, viewer.id, stamp, _ => true)
        and stamp.is_within(start, result.end()))
  }

  claim stamps.is_newest_first(result.stamps())
  claim result.leads_on(limit)
  claim every note in result.notes { note.is_tallied(state, viewer.id) }

  part = timeline.all_notes(state, viewer, start, limit)
  tallies = tally.of_each(state, viewer, part.ids())
  Notes.of(state.library, state.groups, part, feed.open(state, viewer, part), tallies)
}

fn show(caller: SignedIn<Text>, request: Request, id: Str) -> NoteView {
  database.read(request, state => one_note(state, access.viewer_for(caller), id))
}

pub fn one_note(state: State, viewer: Viewer, id: Str) -> NoteView {
  claim if succeeds { result.id == id and result.is_tallied(state, viewer.id) }

  view_of(state, viewer, id, access.note(state, viewer, id))
}

pub fn view_of(state: State, viewer: Viewer, id: Str, note: Note) -> NoteView {
  claim result.id == id and result.is_tallied(state, viewer.id)

  NoteView.of(state.library, state.groups, id, note, Tally.of(state, viewer, id))
}

fn list_replies(caller: SignedIn<Text>, request: Request, id: Str, wanted: Wanted) -> Notes {
  start = Stamp.from_cursor(wanted.from)
  database.read(
    request,
    state => replies(state, access.viewer_for(caller), id, start, wanted.limit),
  )
}

pub fn replies(state: State, viewer: Viewer, id: Str, start: Stamp?, limit: PageSize) -> Notes {
  claim succeeds == (access.visible(state, viewer.id, id) is not none)
  claim if succeeds {
    stamps.is_oldest_first(result.stamps()) and every stamp: Stamp {
      result.stamps().has(stamp)
        == (feed.stands_at(state, viewer.id, stamp, note => note.reply_to == id)
          and stamp.is_within_oldest_first(start, result.end()))
    }
  }

  claim if succeeds { result.leads_on(limit) }
  claim if succeeds {
    every note in result.notes { note.is_tallied(state, viewer.id) }
  }

  _ = access.note(state, viewer, id)
  all = feed.replies_to(state, viewer, id)
  part = paging.oldest_first(all, start, limit)
  tallies = tally.of_each(state, viewer, part.ids())
  Notes.of(state.library, state.groups, part, feed.open(state, viewer, part), tallies)
}

fn Notes.of(
  tables: Library,
  groups: Groups,
  part: ListPart,
  notes: [Note],
  tallies: [Tally],
) -> Notes {
  require notes.size == part.shown.size
  claim if every at, stamp in part.shown { stamp.time == notes[at].posted } {
    result.stamps() == part.shown
  }

  claim result.next == part.end?.cursor()
  claim result.notes.size == part.shown.size and every at, note in result.notes {
    note.id == part.shown[at].id and tallies.get(at) == note.tally()
  }

  Notes {
    notes: List.filled_by(
      notes.size,
      at => NoteView.of(tables, groups, part.shown[at].id, notes[at], tallies[at]),
    ),
    next: part.end.map(last => last.cursor()),
  }
}
