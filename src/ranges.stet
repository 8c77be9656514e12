// Reads the ranges that follow a work's name, as in "1:26-2:3, 5; 3". It doesn't ask whether the
// tables have them.
import ./library { Library }
import ./mentions
import ./numbers { Joiner, Point }
import ./tokens { Token }
import ./verses { Chapters, Range }

// The one work that a citation's numbers are in.
pub data CitedWork { id: Text, name: Text, chapters: Chapters, commentator: Text? }

// One range of a citation, from the token `start` up to `end`. `range` is none if its numbers can't
// be read.
pub data Item { start: Size, end: Size, range: Range?, crosses_books: Bool, runs_on: Bool }

// Every position below is an index into `tokens`. `is_list` is whether the text has only citations,
// and no prose.
pub data Reader { tables: read Library, tokens: [Token], work: read CitedWork, is_list: Bool }

// A range as it's written. `to` is none if it's a single verse or chapter.
data Ends { start: Size, from: Point, to: Point? = none, crosses_books: Bool = false }

fn Ends.next(self) -> Size { (@to else @from).next }

fn Ends.in_words(self) -> Bool { @from.in_words or @to?.in_words == true }

// Reads each range of the citation that begins at `start`, and whose first numbers are `point`.
pub fn Reader.items(self, start: Size, point: Point) -> List<Item> {
  // In a book of one chapter, such as Obadiah, a lone number is a verse.
  only_chapter: Int? = if @work.chapters.size == 1 { 1 } else { none }
  var items = List<Item>(), ends = @ends(start, point, only_chapter), chapter = only_chapter
  loop {
    (range, end) = (numbers.range_of(ends.from, ends.to, chapter), ends.next())
    runs_on = range is some(readable) and @runs_on(end, readable)
    items.push(Item { start: ends.start, end, range, crosses_books: ends.crosses_books, runs_on })

    // In Gen 1:1, 3; 4, the 3 is a verse and the 4 is a chapter.
    last_written = if ends.to is none { range?.first } else { range?.last }
    verse = if @tokens.get(end)?.key == ";" { none } else { last_written?.verse }
    chapter = if verse is none { only_chapter } else { last_written?.chapter }
    ends = @next_in_list(ends, chapter, verse) else return items
  }
}

// Reads the other end of the range that `from` begins, if it has one. A lone number is a verse of
// `chapter` if there is one.
fn Reader.ends(self, start: Size, from: Point, chapter: Int?) -> Ends {
  // A range keeps its far end, unless that's the start of a name.
  claim if @tokens.get(from.next) is some(between)
      and between.gap is not :line_break
      and between.is_one_of(["-", "–", "to", "through"])
      and mentions.cited_at(@tables, @tokens, from.next + 1) is none
      and numbers.far_end_at(@tokens, from.next + 1, from.place(chapter)?.verse, from.in_words)
        is some(far)
      and far.ending is :plain {
    result == Ends { start, from, to: far }
  }

  single = Ends { start, from }
  (joiner, at) = numbers.joiner_at(@tokens, from.next) else return single
  if mentions.cited_at(@tables, @tokens, at) is some(mention) {
    if mention.commentator is not none and mention.commentator != @work.commentator {
      return single
    }

    is_same_book = mention.works.any(((id, _)) => id == @work.id)
    if joiner is :dash or (is_same_book and @joins_names(start, joiner)) {
      to = mention.point(@tokens).map(point => point.after_name(@work.chapters.size))
      return Ends { start, from, to, crosses_books: not is_same_book }
    }

    return single
  }

  to = numbers.far_end_at(@tokens, at, from.place(chapter)?.verse, from.in_words) else return single

  // As in "Gen 1:1 — 3 ways to read it".
  is_prose = joiner is :pause and (to.minor is none or to.ending is :time)
  if is_prose or to.ending is :ordinal { single } else { Ends { start, from, to } }
}

// Tells "from Gen 1:27 to Gen 2:7", which is a range, from "Compare Gen 1:27 to Gen 2:7".
fn Reader.joins_names(self, start: Size, joiner: Joiner) -> Bool {
  joiner is :through or (joiner is :to and (@is_list or @tokens.get(start - 1)?.key == "from"))
}

// Reads what follows a comma, a semicolon or "and", if it belongs to the same citation. It carries
// on from `chapter` and `verse`, where the list has reached those.
fn Reader.next_in_list(self, last: Ends, chapter: Int?, verse: Int?) -> Ends? {
  var start = last.next()
  if @tokens.get(start)?.key is some("," | ";") { start += 1 }
  if @tokens.get(start)?.key is some("and" | "&") { start += 1 }
  if start == last.next() { return none }
  @ends(start, try @point_in_list(start, verse, last.in_words()), chapter)
}

// The 2 of "2nd" or "2 pm" doesn't carry on the citation before it.
fn Reader.point_in_list(self, at: Size, verse: Int?, in_words: Bool) -> Point? {
  point = try numbers.continuation_at(@tokens, at, verse, in_words)
  if point.ending is :time | :ordinal { return none }
  Point { ..point, in_words: in_words or point.in_words }
}

// As 1:1-3 does in 1:1-3-5.
fn Reader.runs_on(self, end: Size, range: Range) -> Bool {
  numbers.joiner_at(@tokens, end) is some((:dash, at))
    and @tokens[end].gap is :touching
    and numbers.far_end_at(@tokens, at, range.last.verse, in_words: false) is not none
}
