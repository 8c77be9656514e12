// A note as it's sent to a member who may read it.
import json { Json }
import ./citations { Citation }
import ./library { Library }
import ./note { Note }
import ./state { Groups, State }
import ./tally { Tally }
import ./verses

pub data CitationView is Json { written: Text, reference: Text, verses: Int }
pub data GroupLabel is Json { id: Text, name: Text, private: Bool }

pub data NoteView is Json {
  id: Text,
  author: Text,
  posted: Moment,
  revision: Int,
  edited: Moment?,
  group: GroupLabel?,
  reply_to: Text?,
  title: Text?,
  text: Text,
  citations: List<CitationView>,
  subject: List<Text>,
  replies: Int,
  last_reply: Moment?,
}

pub spec fn NoteView.tally(self) -> Tally { Tally { count: @replies, latest: @last_reply } }

// Whether it shows the tally of the replies that the member may see now.
pub spec fn NoteView.is_tallied(self, state: State, member_id: Text) -> Bool {
  @tally().is_of(state, member_id, @id)
}

// This isn't given the stored notes, so that it plainly depends on others only by the tally.
pub fn NoteView.of(tables: Library, groups: Groups, id: Str, note: Note, tally: Tally) -> NoteView {
  NoteView {
    id,
    author: note.author_name,
    posted: note.posted,
    revision: note.revision,
    edited: note.edited,
    group: note.group.map(group_id => GroupLabel.of(groups, group_id)),
    reply_to: note.reply_to,
    title: note.title,
    text: note.text,
    citations: note.citations.map(citation => citation_view(tables, citation)),
    subject: note.subject.map(passage => tables.reference(passage)),
    replies: tally.count,
    last_reply: tally.latest,
  }
}

pub fn GroupLabel.of(groups: Groups, id: Str) -> GroupLabel {
  group = groups.get(id) else panic("a group is never removed")
  GroupLabel { id, name: group.name, private: group.is_private }
}

fn citation_view(tables: Library, citation: Citation) -> CitationView {
  claim tables.table_of(citation.passage.work) is some(chapters)
    and result.verses == citation.passage.range.verse_count(chapters)

  proof verses.span_counts_verses(citation.passage.range, tables.chapters(citation.passage.work))
  CitationView {
    written: citation.written,
    reference: tables.reference(citation.passage),
    verses: tables.span(citation.passage).size(),
  }
}
