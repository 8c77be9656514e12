// Proves that no reply depends on a note that its caller may not see. Nothing calls this code.
//
// Each claim compares two states, which may differ in any number of hidden notes, and in nothing
// else. It compares refusals too. None of them says anything of timing or of panics.
//
// They're about the functions that the handlers call, so keep the stored notes out of the handlers
// themselves, and add a claim here for each new route that reads them.
import error
import time { Date }
import server/private_rows { Private }
import ./access { look_alike, Viewer, visible, visible_stub }
import ./discussion { Distance, handed_down, inherits }
import ./feed
import ./library { Passage }
import ./list_lemmas
import ./note { everyone, Note }
import ./notes
import ./notices
import ./page
import ./paging { PageSize }
import ./ranking { Rank }
import ./stamps { Stamp }
import ./state { State }
import ./tally { Tally }
import ./timeline
import ./writing

type Outcome<T> = replied(T) | refused(error.Error)

fn outcome<T>(reply: fn() -> T fails error.Error) -> Outcome<T> {
  :replied(reply() catch refusal { return :refused(refusal) })
}

// To anyone outside a private group, the states look alike before and after one of its notes is
// posted or revised.
pub fn outsider_sees_no_change(
  edit state: State,
  member_id: Text,
  id: Text,
  stored: Private<Note>,
) -> ProofOnly<Bool> {
  claim result

  is_outsider = stored.owner != everyone and not state.seats.has((stored.owner, member_id))
  changes_audience = state.notes.get(id) is some(was) and was.owner != stored.owner
  if not is_outsider or changes_audience { return proof_only(true) }
  earlier = copy state
  state.notes.put(id, stored)
  prove every below: Text, distance: Distance {
    handed_down(earlier, member_id, below, distance.between)
      == handed_down(state, member_id, below, distance.between)
  } by {
    discussion.same_above(earlier, state, member_id, below, distance.between)
  }

  proof_only(look_alike(earlier, state, member_id))
}

// The same when one of them is removed. That may also drop stubs that the outsider could see.
pub fn outsider_sees_no_removal(edit state: State, member_id: Text, id: Text) -> ProofOnly<Bool> {
  claim result

  is_outsider = state.notes.get(id) is some(stored)
    and stored.owner != everyone
    and not state.seats.has((stored.owner, member_id))
  if not is_outsider { return proof_only(true) }
  earlier = copy state
  remove_note(edit state, member_id, id)
  proof_only(look_alike(earlier, state, member_id))
}

// Whether a removed note leaves a stub may depend on a hidden reply, but that never shows.
pub fn removal_keeps_alike(
  edit one: State,
  edit other: State,
  member_id: Text,
  id: Text,
) -> ProofOnly<Bool> {
  proved require look_alike(one, other, member_id)
  claim result

  remove_note(edit one, member_id, id)
  remove_note(edit other, member_id, id)
  proof_only(look_alike(one, other, member_id))
}

inline fn remove_note(edit state: State, member_id: Text, id: Text) {
  // Removing any note leaves the same subjects above each of the others.
  claim every below: Text, distance: Distance {
    visible(state, member_id, below) is none
      or handed_down(old state, member_id, below, distance.between)
        == handed_down(state, member_id, below, distance.between)
  }

  earlier = copy state
  state.remove_note(id)

  // Only a stub with nothing below it is dropped, so no chain that the member can follow is broken.
  prove every answer: Text, parent: Text {
    if visible_stub(state, member_id, answer)?.reply_to == parent {
      visible_stub(earlier, member_id, parent) == visible_stub(state, member_id, parent)
    }
  } by {
    prove state.is_answered_by(parent, answer)
  }

  prove every below: Text, distance: Distance {
    if visible(state, member_id, below) is not none {
      handed_down(earlier, member_id, below, distance.between)
        == handed_down(state, member_id, below, distance.between)
    }
  } by {
    discussion.same_above(earlier, state, member_id, below, distance.between)
  }
}

// Unlike `tally.same_tallies`, this makes the calls, so the proof knows that they return.
inline fn compare_tallies(one: State, other: State, viewer: Viewer, ids: [Text]) {
  proved require access.sees_same_notes(one, other, viewer.id)

  (first, second) = (tally.of_each(one, viewer, ids), tally.of_each(other, viewer, ids))
  proof tally.same_tallies(one, other, viewer.id, ids, first, second)
}

// GET /notes/:id
pub fn note_hides(one: State, other: State, viewer: Viewer, id: Str) -> ProofOnly<Bool>
    fails nothing {
  proved require look_alike(one, other, viewer.id)
  claim result

  (counted, other_counted) = (Tally.of(one, viewer, id), Tally.of(other, viewer, id))
  proof tally.same_tally(one, other, viewer.id, id, counted, other_counted)
  first = outcome(() => notes.one_note(one, viewer, id))
  second = outcome(() => notes.one_note(other, viewer, id))
  proof_only(identical(first, second))
}

// GET /notes
pub fn list_hides(
  one: State,
  other: State,
  viewer: Viewer,
  start: Stamp?,
  limit: PageSize,
) -> ProofOnly<Bool> fails nothing {
  proved require look_alike(one, other, viewer.id)
  claim result

  part = timeline.all_notes(one, viewer, start, limit)
  other_part = timeline.all_notes(other, viewer, start, limit)
  proof list_lemmas.same_part(
    part,
    other_part,
    limit,
    stamp => feed.stands_at(one, viewer.id, stamp, _ => true) and stamp.is_within(start, none),
  )

  compare_tallies(one, other, viewer, part.ids())
  first = outcome(() => notes.all_notes(one, viewer, start, limit))
  second = outcome(() => notes.all_notes(other, viewer, start, limit))
  proof_only(identical(first, second))
}

// GET /notes/:id/replies
pub fn replies_hide(
  one: State,
  other: State,
  viewer: Viewer,
  id: Str,
  start: Stamp?,
  limit: PageSize,
) -> ProofOnly<Bool> fails nothing {
  proved require look_alike(one, other, viewer.id)
  claim result

  all = feed.replies_to(one, viewer, id)
  other_all = feed.replies_to(other, viewer, id)
  proof list_lemmas.same_stamps(all, other_all)
  compare_tallies(one, other, viewer, paging.oldest_first(all, start, limit).ids())
  first = outcome(() => notes.replies(one, viewer, id, start, limit))
  second = outcome(() => notes.replies(other, viewer, id, start, limit))
  proof_only(identical(first, second))
}

// GET /page
pub fn page_hides(
  one: State,
  other: State,
  viewer: Viewer,
  sunday: Date,
  after: Rank?,
  limit: PageSize,
) -> ProofOnly<Bool> fails nothing {
  proved require look_alike(one, other, viewer.id)
  claim result

  assigned = page.assignments_of(one, viewer, sunday)
  other_assigned = page.assignments_of(other, viewer, sunday)
  leads = page.leads_for(one, viewer, assigned)
  other_leads = page.leads_for(other, viewer, other_assigned)
  all = page.whole_page(one, viewer, assigned, leads, proof_only(sunday))
  other_all = page.whole_page(other, viewer, other_assigned, other_leads, proof_only(sunday))
  prove every id: Text, passage: Passage {
    visible(one, viewer.id, id) is none
      or inherits(one, viewer.id, id, passage) == inherits(other, viewer.id, id, passage)
  }

  prove every id: Text {
    page.rank_of(one, viewer.id, sunday, id) == page.rank_of(other, viewer.id, sunday, id)
  }

  proof ranking.same_ranks(all, other_all)
  part = ranking.part_after(all, after, limit)
  below = leads.below_each(part.shown)
  other_below = other_leads.below_each(part.shown)
  prove identical(assigned, other_assigned)
  prove below == other_below
  opened = access.open_all(one, viewer, part.shown.map(rank => rank.id))
  other_opened = access.open_all(other, viewer, part.shown.map(rank => rank.id))
  prove opened == other_opened
  compare_tallies(one, other, viewer, part.shown.map(rank => rank.id))

  first = page.assemble(one, viewer, sunday, after, limit)
  second = page.assemble(other, viewer, sunday, after, limit)
  proof_only(identical(first, second))
}

// GET /notices
pub fn notices_hide(
  one: State,
  other: State,
  viewer: Viewer,
  start: Stamp?,
  limit: PageSize,
) -> ProofOnly<Bool> fails nothing {
  proved require look_alike(one, other, viewer.id)
  claim result

  author = notices.Author.of(one, viewer)
  other_author = notices.Author.of(other, viewer)
  proof notices.same_author(one, other, viewer, author, other_author)
  part = notices.heard_of(one, viewer, author, start, limit)
  other_part = notices.heard_of(other, viewer, other_author, start, limit)
  proof list_lemmas.same_part(
    part,
    other_part,
    limit,
    stamp => feed.is_dated_at(one, viewer.id, stamp, note => author.hears_at(note))
      and stamp.is_within(start, none),
  )

  opened = feed.open(one, viewer, part)
  other_opened = feed.open(other, viewer, part)
  prove opened == other_opened
  compare_tallies(one, other, viewer, part.ids())
  first = notices.notices_for(one, viewer, start, limit)
  second = notices.notices_for(other, viewer, start, limit)
  proof_only(identical(first, second))
}

// POST /notes
pub fn posting_hides(
  one: State,
  other: State,
  writer: Viewer,
  name: Str,
  now: Moment,
  new: writing.NewNote,
) -> ProofOnly<Bool> fails nothing {
  proved require look_alike(one, other, writer.id)
  claim result

  placed = outcome(() => writing.placement(one, writer, new))
  other_placed = outcome(() => writing.placement(other, writer, new))
  prove identical(placed, other_placed)

  first = outcome(() => writing.review(one, writer, name, now, new))
  second = outcome(() => writing.review(other, writer, name, now, new))
  proof_only(identical(first, second))
}

// PUT /notes/:id
pub fn revising_hides(
  one: State,
  other: State,
  writer: Viewer,
  id: Str,
  now: Moment,
  new: writing.Rewording,
) -> ProofOnly<Bool> fails nothing {
  proved require look_alike(one, other, writer.id)
  claim result

  first = outcome(() => writing.review_revision(one, writer, id, now, new))
  second = outcome(() => writing.review_revision(other, writer, id, now, new))
  proof_only(identical(first, second))
}

// The note that either of those responds with, once it's saved.
pub fn saving_hides(
  edit one: State,
  edit other: State,
  writer: Viewer,
  id: Str,
  audience: Text,
  note: Note,
) -> ProofOnly<Bool> {
  proved require look_alike(one, other, writer.id)
  claim result

  one.notes.put(id, Private(audience, note))
  other.notes.put(id, Private(audience, note))
  (first, second) = (notes.view_of(one, writer, id, note), notes.view_of(other, writer, id, note))
  proof tally.same_tally(one, other, writer.id, id, first.tally(), second.tally())
  proof_only(identical(first, second))
}

// DELETE /notes/:id
pub fn removing_hides(one: State, other: State, writer: Viewer, id: Str) -> ProofOnly<Bool>
    fails nothing {
  proved require look_alike(one, other, writer.id)
  claim result

  first = outcome(() => access.permit_removing(one, writer, id))
  second = outcome(() => access.permit_removing(other, writer, id))
  proof_only(identical(first, second))
}
