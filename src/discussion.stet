// What a reply inherits from the notes above it.
//
// That's worked out for each request, from those notes as they are then. So a revision saves one
// row, and neither reads nor waits for the replies below it, some of which its author can't see.
import ./access { Viewer, visible_stub }
import ./library { Passage }
import ./state { State }

// The subject of the note that's above this one, with `between` others between them. If the chain
// ends at a note that left no stub, it's what had been passed on from there.
pub spec fn handed_down(state: State, member_id: Text, id: Text, between: Int) -> [Passage] {
  own = visible_stub(state, member_id, id) else return []
  parent_id = own.reply_to else return []
  parent = visible_stub(state, member_id, parent_id) else return own.inherited
  if between <= 0 { parent.subject } else { handed_down(state, member_id, parent_id, between - 1) }
}

pub spec data Distance { between: Int }

// Whether the passage is in the subject of a note above this one, at any depth.
pub spec fn inherits(state: State, member_id: Text, id: Text, passage: Passage) -> Bool {
  any distance: Distance {
    handed_down(state, member_id, id, distance.between).has(passage)
  }
}

pub spec fn is_below(state: State, member_id: Text, id: Text, test: fn(Passage) -> Bool) -> Bool {
  any passage: Passage { inherits(state, member_id, id, passage) and test(passage) }
}

// Returns the ids of the notes and stubs that inherit a passage that passes the test. `near` has to
// have every note that holds such a passage itself.
pub fn replies_below(
  state: State,
  viewer: Viewer,
  near: Set<Text>,
  test: pure fn(Passage) -> Bool,
) -> Set<Text> {
  proved require every id: Text {
    if access.visible(state, viewer.id, id) is some(note)
        and (note.subject + note.inherited).any(test) {
      near.has(id)
    }
  }

  claim every id: Text { result.has(id) == is_below(state, viewer.id, id, test) }

  var waiting =
    (near.keys() + state.stubs.all().keys()).flat_map(id => first_heirs(state, viewer, id, test))
  var found = Set<Text>()
  while waiting.pop() is some(id) {
    if found.add(id) { waiting.append(answers_to(state, viewer, id)) }
  }

  found
}

// Returns the highest notes that inherit such a passage from this one's row.
fn first_heirs(
  state: State,
  viewer: Viewer,
  id: Text,
  test: pure fn(Passage) -> Bool,
) -> List<Text> {
  // Most notes stop here, without being copied.
  may_pass_on = state.notes.read(id, stored => {
    access.read_note(state, viewer, stored) is not some(note)
      or note.inherited.any(test)
      or (state.is_answered(id) and note.subject.any(test))
  })

  if may_pass_on == false { return [] }

  own = access.stub(state, viewer, id) else return []
  if own.reply_to is some(parent)
      and access.stub(state, viewer, parent) is none
      and own.inherited.any(test) {
    return [id]
  }

  if own.subject.any(test) { answers_to(state, viewer, id) } else { [] }
}

// The notes and stubs that are directly below this one, and that the viewer may see.
fn answers_to(state: State, viewer: Viewer, id: Text) -> List<Text> {
  notes = state.notes.all_with_key(it => it.parent, id).keys()
  stubs = state.stubs.all_with_key(it => it.parent, id).keys()
  (notes + stubs).filter(answer => access.stub(state, viewer, answer)?.reply_to == id)
}

// Whether a reply to this note would inherit the passage.
spec fn passes_on(state: State, member_id: Text, id: Text, passage: Passage) -> Bool {
  visible_stub(state, member_id, id) is some(own)
    and (own.subject.has(passage) or inherits(state, member_id, id, passage))
}

pub spec fn passes_on_over(state: State, member_id: Text, id: Text, limit: Int) -> Bool {
  any passages: Set<Passage> {
    passages.size > limit and every passage in passages { passes_on(state, member_id, id, passage) }
  }
}

// Whether this note and those above it are about more passages than the limit.
pub fn is_wider_than(state: State, viewer: Viewer, id: Text, limit: Size) -> Bool {
  claim result == passes_on_over(state, viewer.id, id, limit)

  var own = access.stub(state, viewer, id) else return false
  var passages = Set.of(own.subject)
  while passages.size <= limit and own.reply_to is some(parent_id) {
    parent = access.stub(state, viewer, parent_id) else {
      passages.extend(own.inherited)
      break
    }

    passages.extend(parent.subject)
    own = parent
  }

  passages.size > limit
}
