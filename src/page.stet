// Each member's weekly page.
import error
import json { Json }
import settings
import time { Date }
import zone { Zone }
import server/http { Request, SignedIn }
import server/store
import server/verbs { Verbs }
import ./access { Viewer }
import ./cover { Cover, overlap_of }
import ./discussion
import ./library { Library, Passage }
import ./note { Note }
import ./note_view { GroupLabel, NoteView }
import ./paging { PageSize }
import ./ranking { Rank }
import ./schedule
import ./state { database, Groups, Reading, State }
import ./tally { Tally }
import ./treatment { Treatment }

pub fn add_routes(edit router: http.Router<Text>) { router.read("GET /page", show) }

data Wanted is http.Query { week: Date?, from: Text?, limit: PageSize = 50 }

data ReadingView is Json { group: GroupLabel, passages: List<Text> }

// `groups` has the ids of the groups whose readings the note is on.
data Entry is Json { treatment: Treatment, groups: List<Text>, note: NoteView }

pub data Page is Json {
  week: Date,
  readings: List<ReadingView>,
  total: Int,
  entries: List<Entry>,
  next: Text?,
}

spec fn Entry.rank(self) -> Rank {
  Rank { treatment: @treatment, posted: @note.posted, id: @note.id }
}

spec fn Page.ranks(self) -> [Rank] { @entries.map(it => it.rank()) }

// Where the next part of the page starts, if there is one.
spec fn Page.end(self) -> Rank? {
  if @next is none { none } else { @ranks().last() }
}

fn show(caller: SignedIn<Text>, request: Request, wanted: Wanted) -> Page {
  sunday = schedule.week_of(wanted.week else settings.Given<Zone>.get().to_local(Clock.now()).date)
  after: Rank? = if wanted.from is some(cursor) {
    Rank.from_cursor(cursor) else fail error.bad_request("That isn't a page's `next`.")
  } else {
    none
  }

  database.read(
    request,
    state => assemble(state, access.viewer_for(caller), sunday, after, wanted.limit),
  )
}

// Whether the note with this id is below one whose subject is on the reading.
spec fn follows(state: State, member_id: Text, id: Text, reading: [Passage]) -> Bool {
  discussion.is_below(state, member_id, id, passage => {
    overlap_of(state.library, reading, passage) is not :apart
  })
}

// Whether the note has this treatment of the reading of one of the member's groups.
spec fn treats(state: State, member_id: Text, sunday: Date, id: Text, kind: Treatment) -> Bool {
  access.visible(state, member_id, id) is some(note) and any group_id: Text {
    state.seats.row((group_id, member_id)) is not none
      and state.readings.row((group_id, sunday)) is some(reading)
      and treatment.treatment_of(
        state.library,
        reading.passages,
        note,
        follows(state, member_id, id, reading.passages),
      ) == kind
  }
}

// Where the note with this id belongs on the member's page for that week, if it does.
pub spec fn rank_of(state: State, member_id: Text, sunday: Date, id: Text) -> Rank? {
  note = try access.visible(state, member_id, id)
  if treats(state, member_id, sunday, id, :close) {
    return Rank { treatment: :close, posted: note.posted, id }
  }

  if treats(state, member_id, sunday, id, :passing) {
    return Rank { treatment: :passing, posted: note.posted, id }
  }

  if treats(state, member_id, sunday, id, :reply) {
    return Rank { treatment: :reply, posted: note.posted, id }
  }

  none
}

type Readings = store.Table<(Text, Date), Reading>

// One group's reading for the week.
pub type Assignment { view: ReadingView, reading: List<Passage>, cover: Cover }

spec fn Assignment.is_for(self, state: State, member_id: Text, sunday: Date) -> Bool {
  state.seats.row((@view.group.id, member_id)) is not none
    and state.readings.row((@view.group.id, sunday))?.passages == @reading
    and @cover.is_of(state.library, @reading)
}

spec fn are_assigned(
  assignments: [Assignment],
  state: State,
  member_id: Text,
  sunday: Date,
) -> Bool {
  (every assignment in assignments { assignment.is_for(state, member_id, sunday) })
    and every group_id: Text {
      if state.seats.row((group_id, member_id)) is not none
          and state.readings.row((group_id, sunday)) is not none {
        any assignment in assignments { assignment.view.group.id == group_id }
      }
    }
}

pub fn assemble(state: State, viewer: Viewer, sunday: Date, after: Rank?, limit: PageSize) -> Page {
  // It has just the notes that belong between its two cursors, in order, and so each only once.
  claim every rank: Rank {
    result.ranks().has(rank)
      == (rank_of(state, viewer.id, sunday, rank.id) == rank
        and rank.is_within(after, result.end()))
  }

  claim ranking.is_in_order(result.ranks())
  claim result.next is none
    or (result.entries.size == limit and result.next == result.end()?.cursor())

  claim every entry in result.entries { entry.note.is_tallied(state, viewer.id) }

  // The claims in main.stet need to be told this.
  claim before access.read_note(_, reader, _) { reader.id == viewer.id }
  claim before access.read_stub(_, reader, _) { reader.id == viewer.id }

  assignments = assignments_of(state, viewer, sunday)
  leads = leads_for(state, viewer, assignments)
  all = whole_page(state, viewer, assignments, leads, proof_only(sunday))
  part = ranking.part_after(all, after, limit)
  ids = part.shown.map(rank => rank.id)
  notes = access.open_all(state, viewer, ids)
  tallies = tally.of_each(state, viewer, ids)
  below = leads.below_each(part.shown)
  Page {
    week: sunday,
    readings: assignments.map(assignment => assignment.view),
    total: all.size,
    entries: entries_for(
      state.library, state.groups, assignments, part.shown, notes, tallies, below,
    ),
    next: part.end.map(last => last.cursor()),
  }
}

pub fn assignments_of(state: State, viewer: Viewer, sunday: Date) -> List<Assignment> {
  claim are_assigned(result, state, viewer.id, sunday)

  own = state.groups_of(viewer.id)
  assigned_to(state.library, state.groups, state.readings, own, sunday)
}

fn assigned_to(
  tables: Library,
  groups: Groups,
  readings: Readings,
  group_ids: [Text],
  sunday: Date,
) -> List<Assignment> {
  claim every assignment in result {
    group_ids.has(assignment.view.group.id)
      and readings.row((assignment.view.group.id, sunday))?.passages == assignment.reading
      and assignment.cover.is_of(tables, assignment.reading)
  }

  claim every id in group_ids {
    readings.row((id, sunday)) is none
      or any assignment in result { assignment.view.group.id == id }
  }

  scheduled = group_ids.filter(group_id => readings.has((group_id, sunday)))
  labels =
    scheduled.map(group_id => GroupLabel.of(groups, group_id)).sorted_by(label => label.name[..])
  prove every label in labels { scheduled.has(label.id) }

  assignments = labels.map(label => Assignment.of(tables, readings, label, sunday))

  assignments
}

fn Assignment.of(
  tables: Library,
  readings: Readings,
  group: GroupLabel,
  sunday: Date,
) -> Assignment {
  claim result.view.group.id == group.id
  claim readings.row((group.id, sunday))?.passages == result.reading
    and result.cover.is_of(tables, result.reading)

  passages = (readings.get((group.id, sunday)) else panic("the group has a reading")).passages
  view = ReadingView { group, passages: passages.map(passage => tables.reference(passage)) }
  Assignment { view, cover: Cover.of(tables, passages), reading: passages }
}

// The ids of the notes that might be on a page. `near` has those in the readings' works, and
// `replies` has, for each assignment, the notes and stubs that are below one on its reading.
pub type Leads { near: Set<Text>, replies: List<Set<Text>> }

spec fn Leads.are_for(self, assignments: [Assignment], state: State, member_id: Text) -> Bool {
  @replies.size == assignments.size
    and (every id in @near { access.visible(state, member_id, id) is not none })
    and every at, assignment in assignments {
      has_all_near(state, member_id, @near, assignment.reading) and every id: Text {
        @replies[at].has(id) == follows(state, member_id, id, assignment.reading)
      }
    }
}

spec fn has_all_near(state: State, member_id: Text, ids: Set<Text>, reading: [Passage]) -> Bool {
  every id: Text, passage: Passage {
    if access.visible(state, member_id, id) is some(note) and note.is_in_work(passage.work) {
      ids.has(id) or overlap_of(state.library, reading, passage) is :apart
    }
  }
}

pub fn leads_for(state: State, viewer: Viewer, assignments: [Assignment]) -> Leads {
  proved require every it in assignments { it.cover.is_of(state.library, it.reading) }
  claim result.are_for(assignments, state, viewer.id)

  near = access.notes_in(state, viewer, works_of(assignments))
  var replies = List<Set<Text>>()
  for done, assignment in assignments {
    invariant replies.size == done

    replies.push(assignment.replies(state, viewer, near))
  }

  Leads { near, replies }
}

fn Assignment.replies(self, state: State, viewer: Viewer, near: Set<Text>) -> Set<Text> {
  proved require @cover.is_of(state.library, @reading)
  proved require has_all_near(state, viewer.id, near, @reading)
  claim every id: Text { result.has(id) == follows(state, viewer.id, id, @reading) }

  discussion.replies_below(state, viewer, near, passage => @cover.overlap(passage) is not :apart)
}

// For each assignment, whether this note is below one on its reading.
fn Leads.below(self, id: Text) -> List<Bool> {
  claim result.size == @replies.size and every at, ids in @replies { result[at] == ids.has(id) }

  @replies.map(ids => ids.has(id))
}

pub fn Leads.below_each(self, ranks: [Rank]) -> List<List<Bool>> {
  claim result.size == ranks.size
  claim every i, rank in ranks {
    result[i].size == @replies.size
      and every at, ids in @replies { result[i][at] == ids.has(rank.id) }
  }

  ranks.map(rank => @below(rank.id))
}

fn Leads.candidates(self, state: State, viewer: Viewer) -> Set<Text> {
  claim every id: Text {
    result.has(id)
      == (@near.has(id)
        or (access.visible(state, viewer.id, id) is not none
          and any ids in @replies { ids.has(id) }))
  }

  var ids = copy @near
  for done, replies in @replies {
    invariant every id: Text {
      ids.has(id)
        == (@near.has(id)
          or (access.visible(state, viewer.id, id) is not none
            and any earlier in @replies[..done] { earlier.has(id) }))
    }

    ids.extend(replies.keys().filter(id => access.may_see(state, viewer, id)))
  }

  ids
}

// Returns the ids of the notes that might be on the page.
fn candidates_for(
  state: State,
  viewer: Viewer,
  assignments: [Assignment],
  leads: Leads,
  sunday: ProofOnly<Date>,
) -> Set<Text> {
  proved require are_assigned(assignments, state, viewer.id, sunday)
  proved require leads.are_for(assignments, state, viewer.id)
  claim every id in result { access.visible(state, viewer.id, id) is not none }
  claim every id: Text {
    result.has(id) or rank_of(state, viewer.id, sunday, id) is none
  }

  prove every id: Text, kind: Treatment {
    if treats(state, viewer.id, sunday, id, kind) {
      leads.near.has(id) or any ids in leads.replies { ids.has(id) }
    }
  }

  leads.candidates(state, viewer)
}

fn works_of(assignments: [Assignment]) -> List<Text> {
  claim every assignment in assignments {
    every tables: Library, reading: List<Passage>, passage: Passage {
      if assignment.cover.is_of(tables, reading) {
        result.has(passage.work) or overlap_of(tables, reading, passage) is :apart
      }
    }
  }

  Set.of(assignments.flat_map(assignment => assignment.cover.works())).keys()
}

// Finds the notes on any of the readings, whenever they were written, and puts them in order.
pub fn whole_page(
  state: State,
  viewer: Viewer,
  assignments: [Assignment],
  leads: Leads,
  sunday: ProofOnly<Date>,
) -> List<Rank> {
  proved require are_assigned(assignments, state, viewer.id, sunday)
  proved require leads.are_for(assignments, state, viewer.id)
  claim ranking.is_in_order(result)
  claim every rank: Rank {
    result.has(rank) == (rank_of(state, viewer.id, sunday, rank.id) == rank)
  }

  candidates = candidates_for(state, viewer, assignments, leads, sunday)
  var found = Map<Text, (Treatment, Moment)>()
  for id in candidates {
    invariant every other: Text {
      found.get(other)
        == if candidates.has(other)
            and not _rest.has(other)
            and rank_of(state, viewer.id, sunday, other) is some(rank) {
              some((rank.treatment, rank.posted))
            } else {
              none
            }
    }

    if standing(state, viewer, assignments, leads, sunday, id) is some(place) { found[id] = place }
  }

  ranking.ranked(found)
}

// Returns the note's treatment and time, if it's on the page.
fn standing(
  state: State,
  viewer: Viewer,
  assignments: [Assignment],
  leads: Leads,
  sunday: ProofOnly<Date>,
  id: Text,
) -> (Treatment, Moment)? {
  proved require are_assigned(assignments, state, viewer.id, sunday)
  proved require leads.are_for(assignments, state, viewer.id)
  proved require access.visible(state, viewer.id, id) is not none
  claim result
    == if rank_of(state, viewer.id, sunday, id) is some(rank) {
      some((rank.treatment, rank.posted))
    } else {
      none
    }

  candidate = access.open(state, viewer, id)
  (try closest(candidate, assignments, leads.below(id)), candidate.posted)
}

fn closest(candidate: Note, assignments: [Assignment], below: [Bool]) -> Treatment? {
  claim every state: State, member_id: Text, sunday: Date, id: Text {
    if are_assigned(assignments, state, member_id, sunday)
        and access.visible(state, member_id, id) == candidate
        and below.size == assignments.size
        and every at, assignment in assignments {
          below[at] == follows(state, member_id, id, assignment.reading)
        } {
      (result is none or treats(state, member_id, sunday, id, result else :close))
        and every kind: Treatment {
          if treats(state, member_id, sunday, id, kind) {
            result is some(best) and Int(best) <= Int(kind)
          }
        }
    }
  }

  treatments(candidate, assignments, below).filter_map(it => it).min_by(it => Int(it))
}

// The note's treatment of each assignment.
fn treatments(note: Note, assignments: [Assignment], below: [Bool]) -> List<Treatment?> {
  List.filled_by(assignments.size, at => Treatment.of(note, assignments[at].cover, below[at]))
}

fn entries_for(
  tables: Library,
  groups: Groups,
  assignments: [Assignment],
  ranks: [Rank],
  notes: [Note],
  tallies: [Tally],
  below: [List<Bool>],
) -> List<Entry> {
  require notes.size == ranks.size
  claim if every at, rank in ranks { rank.posted == notes[at].posted } {
    result.map(entry => entry.rank()) == ranks
  }

  claim result.size == ranks.size and every at, entry in result {
    entry.note.id == ranks[at].id and tallies.get(at) == entry.note.tally()
  }

  List.filled_by(ranks.size, at => Entry {
    treatment: ranks[at].treatment,
    groups: groups_reading(notes[at], assignments, below[at]),
    note: NoteView.of(tables, groups, ranks[at].id, notes[at], tallies[at]),
  })
}

fn groups_reading(note: Note, assignments: [Assignment], below: [Bool]) -> List<Text> {
  var ids = List<Text>()
  for at, kind in treatments(note, assignments, below) {
    if kind is not none { ids.push(assignments[at].view.group.id) }
  }

  ids
}
