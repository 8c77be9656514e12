// The tables that the rabbi supplies.
import server/store
import ./names { Name }
import ./verses { Chapters, Range, Span }

// The rabbi chooses a work's id. It stays the same when the work is renamed or corrected.
pub type WorkId = Text
  where 1 <= it.size <= 64 and it.bytes.all(byte => byte is 'a'..='z' | '0'..='9' | '-')

pub type WorkName = Text where 1 <= it.char_count() <= 80
pub type Abbreviations = List<WorkName> where it.size <= 50

pub data Work { name: WorkName, abbreviations: Abbreviations, chapters: Chapters }

fn Work.names(self) -> List<Name> {
  ([@name] + @abbreviations).filter_map(spelling => Name.read(spelling))
}

pub data Passage { work: Text, range: Range }

pub data WorkIndexes { name: store.Index<Text>, stem: store.Index<Text> }

pub WorkIndexes is store.Indexes<Text, Work> {
  fn add_keys(edit self, _id: Text, work: Work) {
    for name in work.names() {
      @name.add_unique(name.key())
      @stem.add(name.stem())
    }
  }
}

pub type Library { pub works: store.Table<Text, Work, store.InMemory, WorkIndexes> = store.Table() }
pub Library is store.Tables

// Returns each work that the name may mean, with its id. One that the rabbi listed wins over any
// that it merely begins.
pub fn Library.works_called(self, name: Name) -> List<(Text, Work)> {
  if @works.find(it => it.name, name.key()) is some(exact) { return [exact] }
  similar = @works.all_with_key(it => it.stem, name.stem()).to_list()
  similar.filter(((_, work)) => work.names().any(full => name.abbreviates(full)))
}

// The work that a stored passage is in.
pub fn Library.work(self, id: Str) -> Work { @works.get(id) else panic("a work is never removed") }

pub fn Library.span(self, passage: Passage) -> Span {
  passage.range.span(@work(passage.work).chapters)
}

// As in "Genesis 1:26-2:3".
pub fn Library.reference(self, passage: Passage) -> Text {
  "{@work(passage.work).name} {passage.range.text()}"
}
