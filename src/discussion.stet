// What a reply inherits from the notes above it.
//
// That's worked out for each request, from those notes as they are then. So a revision saves one
// row, and neither reads nor waits for the replies below it, some of which its author can't see.
import ./access { Viewer, visible_stub }
import ./library { Passage }
import ./state { State }

// The subject of the note that's above this one, with `between` others between them. If the chain
// ends at a note that left no stub, it's what had been passed on from there.
pub spec fn handed_down(state: State, member_id: Text, id: Text, between: Int) -> [Passage] {
  own = visible_stub(state, member_id, id) else return []
  parent_id = own.reply_to else return []
  parent = visible_stub(state, member_id, parent_id) else return own.inherited
  if between <= 0 { parent.subject } else { handed_down(state, member_id, parent_id, between - 1) }
}

pub spec data Distance { between: Int }

// Whether the passage is in the subject of a note above this one, at any depth.
pub spec fn inherits(state: State, member_id: Text, id: Text, passage: Passage) -> Bool {
  any distance: Distance {
    handed_down(state, member_id, id, distance.between).has(passage)
  }
}

pub spec fn is_below(state: State, member_id: Text, id: Text, test: fn(Passage) -> Bool) -> Bool {
  any passage: Passage { inherits(state, member_id, id, passage) and test(passage) }
}

// Whether the ids take in every note that has such a passage in its own row.
pub spec fn has_all_holders(
  state: State,
  member_id: Text,
  ids: Set<Text>,
  test: fn(Passage) -> Bool,
) -> Bool {
  every id: Text {
    if access.visible(state, member_id, id) is some(note)
        and (note.subject.any(test) or note.inherited.any(test)) {
      ids.has(id)
    }
  }
}

// Returns the ids of the notes and stubs that inherit a passage that passes the test. `near` has to
// have every note that holds such a passage itself.
pub fn replies_below(
  state: State,
  viewer: Viewer,
  near: Set<Text>,
  test: pure fn(Passage) -> Bool,
) -> Set<Text> {
  claim if has_all_holders(state, viewer.id, near, test) {
    every id: Text { result.has(id) == is_below(state, viewer.id, id, test) }
  }

  sources = near.keys() + state.stubs.all().keys()
  prove every id: Text {
    if has_all_holders(state, viewer.id, near, test) and holds_one(state, viewer.id, id, test) {
      sources.has(id)
    }
  }

  var waiting = all_first_heirs(state, viewer, sources, test)
  var found = Set<Text>()
  while waiting.pop() is some(id) {
    invariant every other: Text {
      if found.has(other) or waiting.has(other) { is_below(state, viewer.id, other, test) }
    }

    invariant every other: Text {
      if (has_all_holders(state, viewer.id, near, test)
            and gets_one_directly(state, viewer.id, other, test))
          or (visible_stub(state, viewer.id, other)?.reply_to is some(parent)
            and found.has(parent)) {
        found.has(other) or waiting.has(other)
      }
    }

    prove every answer: Text {
      if visible_stub(state, viewer.id, answer)?.reply_to == id {
        is_below(state, viewer.id, answer, test)
      }
    } by {
      answer_is_below(state, viewer.id, id, answer, test)
    }

    if found.add(id) { waiting.append(answers_to(state, viewer, id)) }
  }

  prove every id: Text, distance: Distance {
    if has_all_holders(state, viewer.id, near, test)
        and handed_down(state, viewer.id, id, distance.between).any(test) {
      found.has(id)
    }
  } by {
    has_all_below(state, viewer.id, found, test, id, distance.between)
  }

  found
}

spec fn holds_one(state: State, member_id: Text, id: Text, test: fn(Passage) -> Bool) -> Bool {
  visible_stub(state, member_id, id) is some(own)
    and (own.subject.any(test) or own.inherited.any(test))
}

spec fn gets_one_directly(
  state: State,
  member_id: Text,
  id: Text,
  test: fn(Passage) -> Bool,
) -> Bool {
  own = visible_stub(state, member_id, id) else return false
  parent_id = own.reply_to else return false
  parent = visible_stub(state, member_id, parent_id) else return own.inherited.any(test)
  parent.subject.any(test)
}

fn all_first_heirs(
  state: State,
  viewer: Viewer,
  sources: [Text],
  test: pure fn(Passage) -> Bool,
) -> List<Text> {
  claim every heir in result { is_below(state, viewer.id, heir, test) }
  claim every heir: Text {
    if gets_one_directly(state, viewer.id, heir, test)
        and sources.has(source_of(state, viewer.id, heir)) {
      result.has(heir)
    }
  }

  var heirs = List<Text>()
  for id in sources { heirs.append(first_heirs(state, viewer, id, test)) }

  heirs
}

// The id of the row that has what this note inherits directly.
spec fn source_of(state: State, member_id: Text, id: Text) -> Text {
  parent = visible_stub(state, member_id, id)?.reply_to else return id
  if visible_stub(state, member_id, parent) is none { id } else { parent }
}

// Returns the notes that get such a passage straight from this one's row. That's its answers, and
// the note itself if its parent left no stub.
fn first_heirs(
  state: State,
  viewer: Viewer,
  id: Text,
  test: pure fn(Passage) -> Bool,
) -> List<Text> {
  claim every heir in result { is_below(state, viewer.id, heir, test) }
  claim every heir: Text {
    if gets_one_directly(state, viewer.id, heir, test) and source_of(state, viewer.id, heir) == id {
      result.has(heir)
    }
  }

  prove every heir: Text {
    if gets_one_directly(state, viewer.id, heir, test) { is_below(state, viewer.id, heir, test) }
  } by {
    heir_is_below(state, viewer.id, heir, test)
  }

  if is_dead_end(state, viewer, id, test) { return [] }
  own = access.stub(state, viewer, id) else return []
  answers: List<Text> = if own.subject.any(test) { answers_to(state, viewer, id) } else { [] }
  is_cut_off = own.reply_to is some(parent) and access.stub(state, viewer, parent) is none
  if is_cut_off and own.inherited.any(test) { answers + [id] } else { answers }
}

// A quick test, which rules out most notes without copying them.
fn is_dead_end(state: State, viewer: Viewer, id: Text, test: pure fn(Passage) -> Bool) -> Bool {
  claim if result {
    visible_stub(state, viewer.id, id) is some(own)
      and not own.inherited.any(test)
      and (not own.subject.any(test)
        or every answer: Text { visible_stub(state, viewer.id, answer)?.reply_to != id })
  }

  found = state.notes.read(id, stored => {
    access.read_note(state, viewer, stored) is some(note)
      and not note.inherited.any(test)
      and not (state.is_answered(id) and note.subject.any(test))
  })

  found == true
}

// The notes and stubs that are directly below this one, and that the viewer may see.
fn answers_to(state: State, viewer: Viewer, id: Text) -> List<Text> {
  claim every answer: Text {
    result.has(answer) == (visible_stub(state, viewer.id, answer)?.reply_to == id)
  }

  state.answers_to(id).filter(answer => access.stub(state, viewer, answer)?.reply_to == id)
}

// Whether a reply to this note would inherit the passage.
spec fn passes_on(state: State, member_id: Text, id: Text, passage: Passage) -> Bool {
  visible_stub(state, member_id, id) is some(own)
    and (own.subject.has(passage) or inherits(state, member_id, id, passage))
}

pub spec fn passes_on_over(state: State, member_id: Text, id: Text, limit: Int) -> Bool {
  any passages: Set<Passage> {
    passages.size > limit and every passage in passages { passes_on(state, member_id, id, passage) }
  }
}

// Whether this note and those above it are about more passages than the limit.
pub fn is_wider_than(state: State, viewer: Viewer, id: Text, limit: Size) -> Bool {
  claim result == passes_on_over(state, viewer.id, id, limit)

  passages = passed_on(state, viewer, id, limit)
  if passages.size <= limit {
    prove every others: Set<Passage> {
      if every passage in others { passes_on(state, viewer.id, id, passage) } {
        others.size <= passages.size
      }
    }
  }

  passages.size > limit
}

// Returns what a reply to this note would inherit. It stops once that's over the limit.
fn passed_on(state: State, viewer: Viewer, id: Text, limit: Size) -> Set<Passage> {
  claim every passage in result { passes_on(state, viewer.id, id, passage) }
  claim result.size > limit or every passage: Passage {
    if passes_on(state, viewer.id, id, passage) { result.has(passage) }
  }

  var own = access.stub(state, viewer, id) else return Set()
  var passages = Set.of(own.subject), reached = copy id
  while passages.size <= limit {
    invariant visible_stub(state, viewer.id, reached) == own
    invariant every passage: Passage {
      passes_on(state, viewer.id, id, passage)
        == (passages.has(passage) or inherits(state, viewer.id, reached, passage))
    }

    proof inherits_by_steps(state, viewer.id, reached)
    reached = own.reply_to else break
    parent = access.stub(state, viewer, reached) else {
      passages.extend(own.inherited)
      break
    }

    passages.extend(parent.subject)
    own = parent
  }

  passages
}

// The lemmas from here on turn "at some distance above" into steps from a note to its parent.
proof fn found_at(state: State, member_id: Text, id: Text, passage: Passage, distance: Distance) {
  claim if handed_down(state, member_id, id, distance.between).has(passage) {
    inherits(state, member_id, id, passage)
  }
}

// A note inherits its parent's subject, and all that its parent does.
proof fn inherits_by_steps(state: State, member_id: Text, id: Text) {
  claim every passage: Passage {
    inherits(state, member_id, id, passage)
      == (visible_stub(state, member_id, id) is some(own)
        and own.reply_to is some(parent_id)
        and if visible_stub(state, member_id, parent_id) is some(parent) {
          parent.subject.has(passage) or inherits(state, member_id, parent_id, passage)
        } else {
          own.inherited.has(passage)
        })
  }

  prove every passage in handed_down(state, member_id, id, 0) {
    inherits(state, member_id, id, passage)
  } by {
    found_at(state, member_id, id, passage, Distance { between: 0 })
  }

  parent_id = visible_stub(state, member_id, id)?.reply_to else return
  if visible_stub(state, member_id, parent_id) is none { return }
  prove every passage: Passage, distance: Distance {
    if handed_down(state, member_id, parent_id, distance.between).has(passage) {
      inherits(state, member_id, id, passage)
    }
  } by {
    found_at(state, member_id, id, passage, Distance { between: max(distance.between, 0) + 1 })
  }

  prove every passage: Passage, distance: Distance {
    if distance.between > 0 and handed_down(state, member_id, id, distance.between).has(passage) {
      inherits(state, member_id, parent_id, passage)
    }
  } by {
    found_at(state, member_id, parent_id, passage, Distance { between: distance.between - 1 })
  }
}

proof fn heir_is_below(state: State, member_id: Text, id: Text, test: fn(Passage) -> Bool) {
  require gets_one_directly(state, member_id, id, test)
  claim is_below(state, member_id, id, test)
}

proof fn answer_is_below(
  state: State,
  member_id: Text,
  id: Text,
  answer: Text,
  test: fn(Passage) -> Bool,
) {
  require is_below(state, member_id, id, test)
  require visible_stub(state, member_id, answer)?.reply_to == id
  claim is_below(state, member_id, answer, test)

  inherits_by_steps(state, member_id, answer)
}

proof fn has_all_below(
  state: State,
  member_id: Text,
  found: Set<Text>,
  test: fn(Passage) -> Bool,
  id: Text,
  between: Int,
) {
  require every other: Text {
    if gets_one_directly(state, member_id, other, test)
        or (visible_stub(state, member_id, other)?.reply_to is some(parent) and found.has(parent)) {
      found.has(other)
    }
  }

  claim if handed_down(state, member_id, id, between).any(test) { found.has(id) }

  if between > 0 and visible_stub(state, member_id, id)?.reply_to is some(parent) {
    has_all_below(state, member_id, found, test, parent, between - 1)
  }
}

// What's handed down depends only on the notes and stubs that the member may see, and that have one
// below them.
pub proof fn same_above(one: State, other: State, member_id: Text, id: Text, between: Int) {
  require visible_stub(one, member_id, id) == visible_stub(other, member_id, id)
  require every answer: Text {
    if visible_stub(other, member_id, answer)?.reply_to is some(parent) {
      visible_stub(one, member_id, parent) == visible_stub(other, member_id, parent)
    }
  }

  claim handed_down(one, member_id, id, between) == handed_down(other, member_id, id, between)

  if between > 0 and visible_stub(one, member_id, id)?.reply_to is some(parent) {
    same_above(one, other, member_id, parent, between - 1)
  }
}
