// Each member's weekly page.
import error
import json { Json }
import settings
import time { Date }
import zone { Zone }
import server/http { Request, SignedIn }
import server/verbs { Verbs }
import ./access { Viewer }
import ./cover { Cover }
import ./note { everyone, Note }
import ./note_view { GroupLabel, NoteView }
import ./notes { PageSize }
import ./ranking { Rank }
import ./schedule
import ./state { database, State }
import ./treatment { Treatment }

pub fn add_routes(edit router: http.Router<Text>) { router.read("GET /page", show) }

data Wanted is http.Query { week: Date?, from: Text?, limit: PageSize = 50 }

data ReadingView is Json { group: GroupLabel, passages: List<Text> }

// `groups` has the ids of the groups whose readings the note is on.
data Entry is Json { treatment: Treatment, groups: List<Text>, note: NoteView }

data Page is Json {
  week: Date,
  readings: List<ReadingView>,
  total: Int,
  entries: List<Entry>,
  next: Text?,
}

fn show(caller: SignedIn<Text>, request: Request, wanted: Wanted) -> Page {
  sunday = schedule.week_of(wanted.week else settings.Given<Zone>.get().to_local(Clock.now()).date)
  after: Rank? = if wanted.from is some(cursor) {
    Rank.from_cursor(cursor) else fail error.bad_request("That isn't a page's `next`.")
  } else {
    none
  }

  database.read(
    request,
    state => assemble(state, access.viewer_for(caller), sunday, after, wanted.limit),
  )
}

// One group's reading for the week.
type Assignment { view: ReadingView, cover: Cover }

fn assemble(state: State, viewer: Viewer, sunday: Date, after: Rank?, limit: PageSize) -> Page {
  assignments = assignments_of(state, viewer, sunday)
  all = ranking.ranked(gather(state, viewer, assignments))
  part = ranking.part_after(all, after, limit)
  Page {
    week: sunday,
    readings: assignments.map(assignment => assignment.view),
    total: all.size,
    entries: part.shown.map(rank => entry(state, viewer, assignments, rank)),
    next: part.end.map(last => last.cursor()),
  }
}

fn assignments_of(state: State, viewer: Viewer, sunday: Date) -> List<Assignment> {
  assignments = state.groups_of(viewer.id).filter_map(group_id => {
    passages = (try state.readings.get((group_id, sunday))).passages
    view = ReadingView {
      group: GroupLabel.of(state, group_id),
      passages: passages.map(passage => state.library.reference(passage)),
    }

    Assignment { view, cover: Cover.of(state.library, passages) }
  })

  assignments.sorted_by(assignment => assignment.view.group.name[..])
}

// Finds the notes on any of the readings, whenever they were written.
fn gather(
  state: State,
  viewer: Viewer,
  assignments: [Assignment],
) -> Map<Text, (Treatment, Moment)> {
  works = Set.of(assignments.flat_map(assignment => assignment.cover.works()))
  var candidates = Set<Text>()
  for audience in state.groups_of(viewer.id) + [everyone] {
    for work in works {
      candidates.extend(state.notes.all_with_key(it => it.cited, (audience, work)).keys())
    }
  }

  var found = Map<Text, (Treatment, Moment)>()
  for id in candidates {
    candidate = access.note(state, viewer, id)
    if closest(candidate, assignments) is some(best) { found[id] = (best, candidate.posted) }
  }

  found
}

fn closest(candidate: Note, assignments: [Assignment]) -> Treatment? {
  assignments
    .filter_map(assignment => Treatment.of(candidate, assignment.cover))
    .min_by(it => Int(it))
}

fn entry(state: State, viewer: Viewer, assignments: [Assignment], rank: Rank) -> Entry {
  shown = access.note(state, viewer, rank.id)
  groups = assignments.filter_map(assignment => {
    Treatment.of(shown, assignment.cover).map(_ => assignment.view.group.id)
  })

  Entry { treatment: rank.treatment, groups, note: NoteView.of(state, rank.id, shown) }
}
