// Finds the citations in a text, and checks each against the rabbi's tables.
import ./asides { Asides }
import ./layout
import ./library { Library, Passage }
import ./mentions
import ./mistakes { Advice, Problem }
import ./numbers { Joiner, Point }
import ./tokens { Token }
import ./verses { Chapters, Range }

// An aside is introduced by words such as "cf.".
pub data Citation { written: Text, passage: Passage, is_aside: Bool = false }

pub data Scan { citations: List<Citation> = [], problems: List<Problem> = [] }

pub spec fn are_possible(tables: Library, citations: [Citation]) -> Bool {
  every citation in citations { tables.has_passage(citation.passage) }
}

// This is false of a text on which the reader panics or never ends.
pub spec fn has_no_mistake(tables: Library, text: Str) -> Bool {
  scan(tables, text) returns _ and if scan(tables, text) returns found { found.problems.is_empty() }
}

// Reads prose, which may have citations anywhere in it.
pub fn scan(tables: Library, text: Str) -> Scan {
  claim are_possible(tables, result.citations)

  source = Source { tables, text, tokens: layout.split(tables, text) }
  var found = Scan {}, at: Size = 0, open = Asides()
  while at < source.tokens.size {
    count = found.citations.size
    end = source.read_citation(at, edit found)
    is_aside = open.read(source.tokens, at, is_cited: end is not none)
    for edit citation in found.citations[count..] { citation.is_aside = is_aside }

    // A citation may have a bracket or a line break in it.
    next = end else at + 1
    for rest in at + 1..next { _ = open.read(source.tokens, rest, is_cited: true) }
    at = next
  }

  found
}

// Reads a text that has to be one or more citations, and nothing else. They have to be of the
// commentary with this id, or with none, of books.
pub fn scan_list(tables: Library, text: Str, commentary: Text? = none) -> Scan {
  claim are_possible(tables, result.citations)

  source = Source { tables, text, tokens: layout.split(tables, text), is_list: true }
  var found = Scan {}, at: Size = 0
  while at < source.tokens.size {
    token = source.tokens[at]
    if token.kind is :blank_line or token.is_one_of([";", ",", ".", "and", "&"]) {
      at += 1
      continue
    }

    count = found.citations.size
    end = source.read_citation(at, edit found) else {
      found.problems.push(source.problem(at, source.tokens.size, mistakes.not_a_list))
      break
    }

    if found.citations.get(count) is some(first)
        and tables.commentary_of(first.passage) != commentary {
      advice = mistakes.wrong_work(commentary.map(id => tables.work(id).name))
      found.problems.push(source.problem(at, end, advice))
    }

    at = end
  }

  if found == Scan {} {
    Advice { code, message } = mistakes.not_a_list
    found.problems.push(Problem { written: text, at: 0, code, message })
  }

  found
}

// Every position below is an index into `tokens`. A list has only citations, and no prose.
type Source { tables: read Library, text: Str, tokens: List<Token>, is_list: Bool = false }

// The one work that a citation's numbers are in.
data Cited { id: Text, name: Text, chapters: Chapters, commentator: Text? }

// One range of a citation, as it's written. `to` is none if it's a single verse or chapter.
data Item { start: Size, from: Point, to: Point? = none, crosses_books: Bool = false }

fn Item.next(self) -> Size { (@to else @from).next }

fn Item.in_words(self) -> Bool { @from.in_words or @to?.in_words == true }

// Reads the citation that begins here, if one does, and returns where it ends.
fn Source.read_citation(self, start: Size, edit found: Scan) -> Size? {
  claim if are_possible(@tables, old found.citations) { are_possible(@tables, found.citations) }

  mention = mentions.cited_at(@tables, @tokens, start) else {
    end = try mentions.unknown_name_at(@tokens, start)
    found.problems.push(@problem(start, end, mistakes.unknown_name))
    return end
  }

  point = try mention.point(@tokens)

  // Pass over the whole name, or "Ibn Ezra 1089-1167" would go on to cite Ezra.
  if mention.works.size == 1 and mention.is_commentator() and point.minor is none {
    return if @is_list { none } else { mention.name_end(@tokens, start) }
  }

  if not mention.is_citation(@tokens, start, point) { return none }

  [(id, work)] = mention.works else {
    advice = mistakes.ambiguous_name(mention.works.map(((_, choice)) => choice.name))
    found.problems.push(@problem(start, point.next, advice))
    return point.next
  }

  chapters = work.chapters else {
    found.problems.push(@problem(start, point.next, mistakes.names_no_book(work.name)))
    return point.next
  }

  @read_items(
    start,
    point,
    Cited { id, name: work.name, chapters, commentator: mention.commentator },
    edit found,
  )
}

// Reads each range in a citation's list, and returns where the list ends.
fn Source.read_items(self, start: Size, point: Point, work: Cited, edit found: Scan) -> Size {
  proved require @tables.table_of(work.id) == work.chapters
  claim if are_possible(@tables, old found.citations) { are_possible(@tables, found.citations) }

  // In a book of one chapter, such as Obadiah, a lone number is a verse.
  only_chapter: Int? = if work.chapters.size == 1 { 1 } else { none }
  var item = @item(start, point, only_chapter, work), chapter = only_chapter
  loop {
    range = numbers.range_of(item.from, item.to, chapter)
    @record(item, range, work, edit found)

    // In Gen 1:1, 3; 4, the 3 is a verse and the 4 is a chapter.
    end = item.next()
    last_written = if item.to is none { range?.first } else { range?.last }
    verse = if @tokens.get(end)?.key == ";" { none } else { last_written?.verse }
    chapter = if verse is none { only_chapter } else { last_written?.chapter }
    item = @next_item(item, chapter, verse, work) else return end
  }
}

// Reads the other end of the range that `from` begins, if it has one. A lone number is a verse of
// `chapter` if there is one.
fn Source.item(self, start: Size, from: Point, chapter: Int?, work: Cited) -> Item {
  // A range keeps its far end, unless that's the start of a name.
  claim if @tokens.get(from.next) is some(between)
      and between.gap is not :line_break
      and between.is_one_of(["-", "–", "to", "through"])
      and mentions.cited_at(@tables, @tokens, from.next + 1) is none
      and numbers.far_end_at(@tokens, from.next + 1, from.place(chapter)?.verse, from.in_words)
        is some(far)
      and far.ending is :plain {
    result == Item { start, from, to: far }
  }

  single = Item { start, from }
  (joiner, at) = numbers.joiner_at(@tokens, from.next) else return single
  if mentions.cited_at(@tables, @tokens, at) is some(mention) {
    if mention.commentator is not none and mention.commentator != work.commentator { return single }
    is_same_book = mention.works.any(((id, _)) => id == work.id)
    if joiner is :dash or (is_same_book and @joins_names(start, joiner)) {
      to = mention.point(@tokens).map(point => point.after_name(work.chapters.size))
      return Item { start, from, to, crosses_books: not is_same_book }
    }

    return single
  }

  to = numbers.far_end_at(@tokens, at, from.place(chapter)?.verse, from.in_words) else return single

  // As in "Gen 1:1 — 3 ways to read it".
  is_prose = joiner is :pause and (to.minor is none or to.ending is :time)
  if is_prose or to.ending is :ordinal { single } else { Item { start, from, to } }
}

// Tells "from Gen 1:27 to Gen 2:7", which is a range, from "Compare Gen 1:27 to Gen 2:7".
fn Source.joins_names(self, start: Size, joiner: Joiner) -> Bool {
  joiner is :through or (joiner is :to and (@is_list or @tokens.get(start - 1)?.key == "from"))
}

// Reads what follows a comma, a semicolon or "and", if it belongs to the same citation. It carries
// on from `chapter` and `verse`, where the list has reached those.
fn Source.next_item(self, last: Item, chapter: Int?, verse: Int?, work: Cited) -> Item? {
  var start = last.next()
  if @tokens.get(start)?.key is some("," | ";") { start += 1 }
  if @tokens.get(start)?.key is some("and" | "&") { start += 1 }
  if start == last.next() { return none }
  @item(start, try @point_in_list(start, verse, last.in_words()), chapter, work)
}

// The 2 of "2nd" or "2 pm" doesn't carry on the citation before it.
fn Source.point_in_list(self, at: Size, verse: Int?, in_words: Bool) -> Point? {
  point = try numbers.continuation_at(@tokens, at, verse, in_words)
  if point.ending is :time | :ordinal { return none }
  Point { ..point, in_words: in_words or point.in_words }
}

// Adds the item as a citation if the tables have it, and otherwise as a problem.
fn Source.record(self, item: Item, range: Range?, work: Cited, edit found: Scan) {
  // Nothing is passed over in silence, and nothing is changed to make it fit.
  claim if range is some(readable)
      and readable.is_possible(work.chapters)
      and not item.crosses_books
      and not @runs_on(item.next(), readable) {
    found.problems == old found.problems
      and found.citations.map(it => it.passage)
        == (old found.citations).map(it => it.passage)
          + [Passage { work: work.id, range: readable, commentator: work.commentator }]
  } else {
    found.citations == old found.citations and found.problems.size == old found.problems.size + 1
  }

  advice = if item.crosses_books {
    mistakes.crosses_books
  } else if range is some(readable) and not @runs_on(item.next(), readable) {
    fault = readable.fault(work.chapters) else {
      passage = Passage { work: work.id, range: readable, commentator: work.commentator }
      return found.citations.push(Citation { written: @written(item.start, item.next()), passage })
    }

    mistakes.impossible_range(fault, work.name, work.chapters.size)
  } else {
    mistakes.unreadable_numbers
  }

  found.problems.push(@problem(item.start, item.next(), advice))
}

// As 1:1-3 does in 1:1-3-5.
fn Source.runs_on(self, end: Size, range: Range) -> Bool {
  numbers.joiner_at(@tokens, end) is some((:dash, at))
    and @tokens[end].gap is :touching
    and numbers.far_end_at(@tokens, at, range.last.verse, in_words: false) is not none
}

fn Source.written(self, start: Size, end: Size) -> Str {
  @text[@tokens[start].start..@tokens[end - 1].end]
}

fn Source.problem(self, start: Size, end: Size, advice: Advice) -> Problem {
  at = @text[..@tokens[start].start].char_count()
  Problem { written: @written(start, end), at, code: advice.code, message: advice.message }
}
