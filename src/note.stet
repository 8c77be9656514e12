// A note as it's stored, and the ways to find one.
import server/private_rows { Private }
import server/store
import ./citations { Citation }
import ./library { Passage }

pub type Title = Text where 1 <= it.char_count() <= 200
pub type NoteText = Text where not it.is_blank() and it.char_count() <= 20_000

pub const max_revision = 100
pub type Revision = Int where 1 <= it <= max_revision

// A note is stored as a `Private`, whose owner is its audience. That's its group's id if the group
// is private, and otherwise this.
pub const everyone = ""

pub data Note {
  author: Text,
  author_name: Text,
  group: Text?,
  posted: Moment,
  title: Title?,
  text: NoteText,
  citations: List<Citation>,
  subject: List<Passage>,  // the citations that it's about
  reply_to: Text? = none,
  // Only a reply that was saved before notes could be revised has this. It's what the notes above
  // it were about then, and it counts only if its parent was removed without leaving a stub.
  inherited: List<Passage> = [],
  revision: Revision = 1,
  edited: Moment? = none,
  former: List<Former> = [],  // oldest first
}

// A subject that a revision replaced. It's kept to date the verses that stayed, and is never shown.
pub data Former { subject: List<Passage>, until: Moment }

// All that the dates of a note's verses depend on.
pub data History { posted: Moment, former: List<Former>, subject: List<Passage> }

pub fn Note.history(self) -> History {
  History { posted: @posted, former: @former, subject: @subject }
}

// None of its verses came into its subject after this.
pub fn Note.latest_date(self) -> Moment {
  max(@posted, @former.max_by(former => former.until)?.until else @posted)
}

// The note's former subjects, once it has been revised to this one.
pub fn Note.former_after(self, subject: [Passage], now: Moment) -> List<Former> {
  if subject == @subject { @former } else { @former + [Former { subject: @subject, until: now }] }
}

// What a row holds. Only claims can call this.
pub spec fn inside(stored: Private<Note>) -> Note? {
  stored.read(private_rows.read_as(stored.owner))
}

pub data NoteIndexes {
  posted: store.Index<Moment>,
  author: store.Index<Text>,
  cited: store.Index<(Text, Text)>,  // by audience and work
  parent: store.Index<Text>,
  answering: store.Index<(Text, Text)>,  // by audience and parent
  answering_at: store.Index<(Text, Text, Moment)>,  // the same, and then by `posted`
  moved: store.Index<Text>,  // those that have had another subject, by audience
}

pub NoteIndexes is store.Indexes<Text, Private<Note>> {
  fn add_keys(edit self, _id: Text, stored: Private<Note>) {
    claim every time: Moment {
      @posted.has(time) == ((old @posted).has(time) or inside(stored)?.posted == time)
    }

    claim every key: (Text, Text, Moment) {
      @answering_at.has(key)
        == ((old @answering_at).has(key)
          or (key.0 == stored.owner
            and inside(stored)?.reply_to == key.1
            and inside(stored)?.posted == key.2))
    }

    // This follows from the last, but it names the key for a proof about a walk.
    claim if inside(stored) is some(reply) and reply.reply_to is some(parent) {
      @answering_at.has((stored.owner, parent, reply.posted))
    }

    note = stored.read_for_index(@posted)
    @posted.add(note.posted)
    @author.add(note.author)
    add_works(edit @cited, stored.owner, note)
    if note.reply_to is some(parent) {
      @parent.add(parent)
      @answering.add((stored.owner, parent))
      @answering_at.add((stored.owner, parent, note.posted))
    }

    if not note.former.is_empty() { @moved.add(stored.owner) }
  }
}

pub spec fn Note.is_in_work(self, work: Text) -> Bool {
  (any citation in @citations { citation.passage.work == work })
    or any passage in @subject + @inherited { passage.work == work }
}

// With these loops in `add_keys` itself, a proof wouldn't know the order of the other indexes.
fn add_works(edit index: store.Index<(Text, Text)>, audience: Text, note: Note) {
  claim every key: (Text, Text) {
    index.has(key) == ((old index).has(key) or (key.0 == audience and note.is_in_work(key.1)))
  }

  for citation in note.citations { index.add((audience, citation.passage.work)) }
  for passage in note.subject { index.add((audience, passage.work)) }
  for passage in note.inherited { index.add((audience, passage.work)) }
}

// A note's place in its discussion, and what it passes down to its replies. It's all that's kept of
// a removed note, so it has no author and no words.
pub data Stub { reply_to: Text?, subject: List<Passage>, inherited: List<Passage> }

pub fn Note.stub(self) -> Stub {
  Stub { reply_to: @reply_to, subject: @subject, inherited: @inherited }
}

pub data StubIndexes { parent: store.Index<Text> }

pub StubIndexes is store.Indexes<Text, Private<Stub>> {
  fn add_keys(edit self, _id: Text, stored: Private<Stub>) {
    if stored.read_for_index(@parent).reply_to is some(parent) { @parent.add(parent) }
  }
}
