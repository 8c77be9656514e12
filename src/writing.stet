// The routes for posting, revising and removing notes.
import codec
import error
import json { Json }
import server/http { Created, Reply, Request, Response, SignedIn }
import server/private_rows { Private }
import server/verbs { Verbs }
import ./access { Viewer }
import ./discussion
import ./library { Library }
import ./note { everyone, Former, inside, max_revision, Note, NoteText, Title }
import ./notes { view_of }
import ./state { database, State }
import ./wording { has_mistake, is_within_limit }

pub fn add_routes(edit router: http.Router<Text>) {
  router.with(http.Options { cpu: 1s }, group => {
    group.write("POST /notes", create)
    group.write("PUT /notes/:id", revise)
  })

  router.write("DELETE /notes/:id", delete)
}

const max_inherited = 500

pub data NewNote is Json { title: Title?, text: NoteText, group: Text?, reply_to: Text? }

fn create(caller: SignedIn<Text>, request: Request, new: NewNote) -> Response {
  // Ids are random, since gaps in a sequence would count the private notes.
  id = codec.hex(Random.bytes(16))
  database.write(request, caller, (state, tx) => {
    author = tx.members.get(tx.user_id) else panic("the caller is a member")
    writer = access.writer_for(tx)
    match review(state, writer, author.name, tx.now, new) {
      :returned(refusal) => refusal
      :accepted(audience, written) => {
        state.notes.insert(id, Private(audience, written))
        Created(view_of(state, writer, id, written)).respond()
      }
    }
  })
}

pub type Verdict = accepted(audience: Text, note: Note) | returned(Response)

// What posting and revising both claim. The words come back for correction just if they have a
// mistake, and otherwise they're saved as they were read.
spec fn Verdict.is_true_to(self, tables: Library, title: Title?, text: NoteText) -> Bool {
  match self {
    :returned(refusal) => has_mistake(tables, title, text) and refusal.status == 422
    :accepted(_, note) =>
      not has_mistake(tables, title, text) and wording.has_words(note, tables, title, text)
  }
}

// Decides whether a new note is saved, and as what.
pub fn review(
  state: State,
  writer: Viewer,
  author_name: Str,
  now: Moment,
  new: NewNote,
) -> Verdict {
  spec is_mistaken = has_mistake(state.library, new.title, new.text)
  spec is_short = is_within_limit(state.library, new.title, new.text)

  claim if succeeds { result.is_true_to(state.library, new.title, new.text) }

  // A correction comes ahead of any other refusal.
  claim if is_mistaken { succeeds }

  claim if succeeds and result is :accepted(_, note) {
    (note.author, note.reply_to) == (writer.id, new.reply_to)
  }

  // A reply is refused for its width just if the notes above it are now about over 500 passages.
  claim if new.reply_to is some(id)
      and new.group is none
      and state.notes.row(id)?.owner == everyone {
    if not is_mistaken and is_short {
      fails == discussion.passes_on_over(state, writer.id, id, 500)
    }
  }

  // A note goes to the group that its author named, and if that's private, to nobody else. The
  // store's rules can't say this, since they don't see the request.
  claim if succeeds and result is :accepted(audience, note) and new.group is some(id) {
    note.group == id
      and state.groups.row(id) is some(group)
      and audience == if group.is_private { id } else { everyone }
  }

  // One that names no group is for everyone, unless it answers a private note.
  claim if succeeds and result is :accepted(audience, _) and new.group is none {
    audience == if new.reply_to is some(id) { state.notes.row(id)?.owner } else { some(everyone) }
  }

  // A good note for everyone, or for one of its author's groups, is never refused.
  claim if (new.group is not some(id)
        or (state.groups.row(id) is not none and state.seats.row((id, writer.id)) is not none))
      and new.reply_to is none
      and is_short {
    succeeds
  }

  match wording.read(state.library, new.title, new.text) {
    :mistaken(refusal) => :returned(refusal)
    :good(cited, subject) => {
      Placement { group, audience } = placement(state, writer, new)
      :accepted(audience, Note {
        author: writer.id,
        author_name,
        group,
        posted: now,
        title: new.title,
        text: new.text,
        citations: cited,
        subject,
        reply_to: new.reply_to,
      })
    }
  }
}

// All that a new note takes from the notes and groups that are there already.
pub data Placement { group: Text?, audience: Text }

pub fn placement(state: State, writer: Viewer, new: NewNote) -> Placement {
  group = access.group_for_note(state, writer, new.group, new.reply_to)
  if new.reply_to is some(parent)
      and discussion.is_wider_than(state, writer, parent, max_inherited) {
    fail error.conflict(
      "This discussion is about over 500 passages. Start a new one.",
      code: "discussion_too_wide",
    )
  }

  Placement { group, audience: access.audience_for(state, writer, group) }
}

// `revision` is the one that this replaces.
pub data Rewording is Json { title: Title?, text: NoteText, revision: Int }

fn revise(caller: SignedIn<Text>, request: Request, id: Str, new: Rewording) -> Response {
  database.write(request, caller, (state, tx) => {
    writer = access.writer_for(tx)
    match review_revision(state, writer, id, tx.now, new) {
      :returned(refusal) => refusal
      :accepted(audience, revised) => {
        state.notes.put(id, Private(audience, revised))
        http.json_of(200, view_of(state, writer, id, revised))
      }
    }
  })
}

// Decides whether a note is revised, and to what.
pub fn review_revision(
  state: State,
  writer: Viewer,
  id: Str,
  now: Moment,
  new: Rewording,
) -> Verdict {
  spec is_mistaken = has_mistake(state.library, new.title, new.text)
  spec is_short = is_within_limit(state.library, new.title, new.text)
  spec present = access.visible(state, writer.id, id)
  spec may_revise = present is some(own)
    and own.author == writer.id
    and (own.group is not some(group) or state.seats.row((group, writer.id)) is not none)
    and own.revision == new.revision
    and own.revision < 100

  claim if succeeds { result.is_true_to(state.library, new.title, new.text) }

  // Nothing else refuses it, and so no note above or below it does.
  claim succeeds == (may_revise and (is_mistaken or is_short))

  // It's counted, and nothing else about it changes.
  claim if succeeds and result is :accepted(audience, note) {
    state.notes.row(id) is some(stored)
      and inside(stored) is some(before)
      and audience == stored.owner
      and note.revision == before.revision + 1
      and note.edited == now
      and note.author == writer.id
      and note.author == before.author
      and note.author_name == before.author_name
      and note.group == before.group
      and note.posted == before.posted
      and note.reply_to == before.reply_to
      and note.inherited == before.inherited
  }

  // The subject that it replaces is kept, with the time. If that's the same, no date changes.
  claim if succeeds and result is :accepted(_, note) and present is some(before) {
    note.former
      == if note.subject == before.subject {
        before.former
      } else {
        before.former + [Former { subject: before.subject, until: now }]
      }
  }

  earlier = access.note_to_revise(state, writer, id)
  if new.revision != earlier.revision {
    fail error.conflict("That isn't the note's present revision.", code: "stale_revision")
  }

  if earlier.revision == max_revision {
    fail error.conflict("A note has at most 100 revisions.", code: "too_many_revisions")
  }

  match wording.read(state.library, new.title, new.text) {
    :mistaken(refusal) => :returned(refusal)
    :good(cited, subject) => :accepted(error.found(state.notes.get(id)).owner, Note {
      ..earlier,
      title: new.title,
      text: new.text,
      citations: cited,
      subject,
      revision: earlier.revision + 1,
      edited: now,
      former: earlier.former_after(subject, now),
    })
  }
}

fn delete(caller: SignedIn<Text>, request: Request, id: Str) -> Response {
  database.write(request, caller, (state, tx) => {
    access.permit_removing(state, access.writer_for(tx), id)
    state.remove_note(id)
    http.empty(204)
  })
}
