// The tables that the rabbi supplies.
import server/store
import ./names { Name }
import ./verses { Chapters, Range, Span }

// The rabbi chooses a work's id. It stays the same when the work is renamed or corrected.
pub type WorkId = Text
  where 1 <= it.size <= 64 and it.bytes.all(byte => byte is 'a'..='z' | '0'..='9' | '-')

pub type WorkName = Text where 1 <= it.char_count() <= 80
pub type Abbreviations = List<WorkName> where it.size <= 50

// A commentary may have chapters of its own, as in "Genesis Rabbah 8:1". One that has none is cited
// by the verse that it explains, as in "Rashi on Genesis 1:1".
pub data Work {
  name: WorkName,
  abbreviations: Abbreviations,
  chapters: Chapters?,
  is_commentary: Bool = false,
} where is_commentary or chapters is not none

// Citations of one can be read as citations of the other.
pub fn Work.is_same_kind(self, other: Work) -> Bool {
  @is_commentary == other.is_commentary and (@chapters is none) == (other.chapters is none)
}

pub fn Work.names(self) -> List<Name> {
  ([@name] + @abbreviations).filter_map(spelling => Name.read(spelling))
}

// `work` is the one whose chapters number the range. `commentator` is a commentary that has no
// chapters of its own, if the passage is its comments on those verses.
pub data Passage { work: Text, range: Range, commentator: Text? = none }

// What a passage is in. Rashi on Genesis is a different volume from Genesis, with the same
// chapters.
pub data Volume { work: Text, commentator: Text? = none }

pub fn Passage.volume(self) -> Volume { Volume { work: @work, commentator: @commentator } }

// Says that some sections of a commentary explain some verses of a book.
pub data Link { from: Passage, to: Passage }

pub data LinkIndexes { book: store.Index<Text> }

pub LinkIndexes is store.Indexes<(Text, Int), Link> {
  fn add_keys(edit self, _key: (Text, Int), link: Link) { @book.add(link.to.work) }
}

pub data WorkIndexes {
  name: store.Index<Text>,
  stem: store.Index<Text>,
  opening: store.Index<Text>,
}

pub WorkIndexes is store.Indexes<Text, Work> {
  fn add_keys(edit self, _id: Text, work: Work) {
    for name in work.names() {
      @name.add_unique(name.key())
      @stem.add(name.stem())
      @opening.add(names.opening(name.words[0]))
    }
  }
}

pub type Library {
  pub works: store.Table<Text, Work, store.InMemory, WorkIndexes> = store.Table(),
  // by commentary, in the order that the rabbi gave them
  pub links: store.Table<(Text, Int), Link, store.InMemory, LinkIndexes> = store.Table(),
}

pub Library is store.Tables

// A quick test, which rules out nearly every word of a note.
pub fn Library.may_open_a_name(self, word: Str) -> Bool {
  @works.count_by(it => it.opening, names.opening(word)) > 0
}

// The same for a commentary that has no chapters of its own. It also rules out most books' names.
pub fn Library.may_open_a_commentator(self, word: Str) -> Bool {
  for row in @works.all_with_key(it => it.opening, names.opening(word)) {
    if row.value().chapters is none { return true }
  }

  false
}

pub spec fn Library.has_works(self, works: [(Text, Work)]) -> Bool {
  every (id, work) in works { @works.row(id) == work }
}

// Returns each work that the name may mean, with its id. One that the rabbi listed wins over any
// that it merely begins.
pub fn Library.works_called(self, name: Name) -> List<(Text, Work)> {
  claim @has_works(result)

  if @works.find(it => it.name, name.key()) is some(exact) { return [exact] }
  similar = @works.all_with_key(it => it.stem, name.stem()).to_list()
  similar.filter(((_, work)) => work.names().any(full => name.abbreviates(full)))
}

// The work that a stored passage is in.
pub fn Library.work(self, id: Str) -> Work { @works.get(id) else panic("a work is never removed") }

// The work's chapter lengths, or none if it isn't in the tables or has no chapters of its own.
pub spec fn Library.table_of(self, work_id: Str) -> Chapters? { @works.row(work_id)?.chapters }

pub spec fn Library.has_passage(self, passage: Passage) -> Bool {
  @table_of(passage.work) is some(chapters) and passage.range.is_possible(chapters)
}

pub fn Library.chapters(self, work_id: Str) -> Chapters {
  claim @table_of(work_id) == some(result)

  @work(work_id).chapters else panic("a passage is in a work that has chapters")
}

pub fn Library.span(self, passage: Passage) -> Span { passage.range.span(@chapters(passage.work)) }

pub spec fn Library.has_link(self, link: Link) -> Bool {
  any key: (Text, Int) { @links.row(key) == some(link) }
}

pub fn Library.links_into(self, book_id: Str) -> List<Link> {
  claim every link: Link {
    result.has(link) == (@has_link(link) and link.to.work == book_id)
  }

  @links.all_with_key(it => it.book, book_id).values()
}

// As in "Genesis 1:26-2:3" or "Rashi on Genesis 1:1".
pub fn Library.reference(self, passage: Passage) -> Text {
  work = @work(passage.work)
  chapters = work.chapters else panic("a passage is in a work that has chapters")
  place = "{work.name} {passage.range.in_numbers(chapters).text()}"
  if passage.commentator is some(id) { "{@work(id).name} on {place}" } else { place }
}

// Returns the id of the commentary that the passage is from, or none if it's a book's own verses.
pub fn Library.commentary_of(self, passage: Passage) -> Text? {
  if @work(passage.work).is_commentary { passage.work } else { passage.commentator }
}
