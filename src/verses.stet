// Chapters and verses, within one book.
//
// A citation is stored as a Range, which has the numbers that its author wrote. To count or compare
// verses it's turned into a Span, by the chapter lengths of the day. So if the rabbi corrects a
// length, older citations don't slide onto other verses.

pub type ChapterLength = Int where 1 <= it <= 1_000

// How many verses each chapter of a book has, starting with chapter 1.
pub type Chapters = List<ChapterLength> where 1 <= it.size <= 1_000

// With no verse, it's the chapter's first verse when it begins a range, and its last when it ends
// one.
pub data Place { chapter: Int, verse: Int? }

pub data Range { first: Place, last: Place }

// Counting a book's verses from 0, these are the ones from `start` up to but not including `end`.
pub data Span { start: Size, end: Size }

pub type Fault =
  | no_chapter(chapter: Int)
  | no_verse(chapter: Int, verse: Int, length: Int)
  | backwards

pub spec fn has_verse(chapters: Chapters, chapter: Int, verse: Int) -> Bool {
  1 <= chapter <= chapters.size and 1 <= verse <= chapters[chapter - 1]
}

pub spec fn position(chapters: Chapters, chapter: Int, verse: Int) -> Int {
  chapters[..chapter - 1].sum() + verse - 1
}

pub spec data Verse { chapter: Int, number: Int }

// Every verse that the table has, in order. Claims count verses by going through this list.
pub spec fn verses_of(chapters: [ChapterLength]) -> [Verse] {
  claim result.size == chapters.sum()
  claim every at, verse in result {
    1 <= verse.chapter <= chapters.size
      and 1 <= verse.number <= chapters[verse.chapter - 1]
      and chapters[..verse.chapter - 1].sum() + verse.number - 1 == at
  }

  length = chapters.last() else return []
  verses_of(chapters[..chapters.size - 1])
    + range_list(1, length + 1).map(number => Verse { chapter: chapters.size, number })
}

pub spec fn Span.has(self, at: Int) -> Bool { @start <= at < @end }

// What a reader takes the range to mean, which needs no table.
pub spec fn Range.includes(self, chapter: Int, verse: Int) -> Bool {
  has_begun =
    chapter > @first.chapter or (chapter == @first.chapter and verse >= (@first.verse else verse))
  has_ended =
    chapter > @last.chapter or (chapter == @last.chapter and verse > (@last.verse else verse))
  has_begun and not has_ended
}

pub spec fn Range.has(self, verse: Verse) -> Bool { @includes(verse.chapter, verse.number) }

// How many of the table's verses are in the range.
pub spec fn Range.verse_count(self, chapters: Chapters) -> Int {
  verses_of(chapters).count(verse => @has(verse))
}

// Whether the table has both of its ends, in order.
pub spec fn Range.is_possible(self, chapters: Chapters) -> Bool {
  has_verse(chapters, @first.chapter, @first.verse else 1)
    and has_verse(chapters, @last.chapter, @last.verse else 1)
    and @includes(@first.chapter, @first.verse else 1)
}

// Returns why the range is impossible, or none if it's a good one.
pub fn Range.fault(self, chapters: Chapters) -> Fault? {
  claim (result is none) == @is_possible(chapters)

  if @first.fault(chapters) is some(fault) { return fault }
  if @last.fault(chapters) is some(fault) { return fault }
  if @last.chapter < @first.chapter { return :backwards }
  if @last.chapter == @first.chapter
      and @last.verse is some(last)
      and last < (@first.verse else 1) {
    return :backwards
  }

  none
}

fn Place.fault(self, chapters: Chapters) -> Fault? {
  if not (1 <= @chapter <= chapters.size) { return :no_chapter(@chapter) }
  verse = try @verse
  length = chapters[@chapter - 1]
  if 1 <= verse <= length { none } else { :no_verse(@chapter, verse, length) }
}

// Returns the verses that the tables have between the range's ends. An end may be missing from
// them, if they've been corrected since the range was accepted.
pub fn Range.span(self, chapters: Chapters) -> Span {
  claim every chapter: Int, verse: Int {
    if has_verse(chapters, chapter, verse) {
      result.has(position(chapters, chapter, verse)) == @includes(chapter, verse)
    }
  }

  claim result.end <= chapters.sum()

  verses_skipped = if @first.verse is some(verse) and verse > 1 { verse - 1 } else { 0 }
  Span {
    start: count_through(chapters, @first.chapter, verses_skipped),
    end: count_through(chapters, @last.chapter, @last.verse),
  }
}

// Counts the book's verses up to and including this one, or with no verse, to the chapter's end.
fn count_through(chapters: Chapters, chapter: Int, verse: Int?) -> Size {
  if chapter < 1 { return 0 }
  if chapter > chapters.size { return chapters.sum() }
  length = chapters[chapter - 1]
  chapters[..chapter - 1].sum() + (verse else length).clamp(0, length)
}

pub fn Span.size(self) -> Size { max(@end - @start, 0) }

pub proof fn span_counts_verses(range: Range, chapters: Chapters) {
  claim range.span(chapters).size() == range.verse_count(chapters)

  span = range.span(chapters)
  count_by_position(verses_of(chapters), verse => range.has(verse), at => span.has(at))
  count_span(span, chapters.sum())
}

pub proof fn count_by_position(
  verses: [Verse],
  by_verse: fn(Verse) -> Bool,
  by_position: fn(Int) -> Bool,
) {
  require every at, verse in verses { by_verse(verse) == by_position(at) }
  claim verses.count(by_verse) == range_list(0, verses.size).count(by_position)
}

proof fn count_span(span: Span, size: Int) {
  require size >= 0
  claim range_list(0, size).count(at => span.has(at)) == max(min(span.end, size) - span.start, 0)
}

// Counts the verses that are in both.
pub fn Span.shared_with(self, other: Span) -> Size {
  claim (result > 0) == any at: Int { @has(at) and other.has(at) }
  claim result == range_list(0, other.end).count(at => @has(at) and other.has(at))

  proof count_shared(self, other, other.end)
  max(min(@end, other.end) - max(@start, other.start), 0)
}

proof fn count_shared(one: Span, other: Span, size: Int) {
  require size >= 0
  claim range_list(0, size).count(at => one.has(at) and other.has(at))
    == max(min(min(one.end, other.end), size) - max(one.start, other.start), 0)
}

// The usual way to write it, as in 1:26-2:3.
pub fn Range.text(self) -> Text {
  if @first == @last { return @first.text() }
  if @first.chapter == @last.chapter and @first.verse is not none {
    return if @last.verse is some(verse) { "{@first.text()}-{verse}" } else { "{@first.text()}ff" }
  }

  if @ends_in_words() { return "{@first.text()} to chapter {@last.chapter}" }
  "{@first.text()}-{@last.text()}"
}

// Whether it runs from a verse to the end of a later chapter. Its own numbers can't say so, since
// the 2 of 1:1-2 is a verse.
fn Range.ends_in_words(self) -> Bool {
  @first.verse is not none and @last.verse is none and @last.chapter > @first.chapter
}

// Turns "1:26 to chapter 2" into 1:26-2:25, so long as the table has that chapter.
pub fn Range.in_numbers(self, chapters: Chapters) -> Range {
  if not @ends_in_words() { return self }
  length = chapters.get(@last.chapter - 1) else return self
  Range { first: @first, last: Place { chapter: @last.chapter, verse: length } }
}

fn Place.text(self) -> Text {
  if @verse is some(verse) { "{@chapter}:{verse}" } else { "{@chapter}" }
}
