// Finds the citations in a text, and checks each against the rabbi's tables.
import unicode
import ./asides { Asides }
import ./layout
import ./library { Library, Passage, Work }
import ./mistakes { Advice, Problem }
import ./names { Name }
import ./numbers { chapter_words, Joiner, Point }
import ./tokens { Token }
import ./verses { Chapters, Range }

// An aside is introduced by words such as "cf.".
pub data Citation { written: Text, passage: Passage, is_aside: Bool = false }

pub data Scan { citations: List<Citation> = [], problems: List<Problem> = [] }

pub spec fn are_possible(tables: Library, citations: [Citation]) -> Bool {
  every citation in citations { tables.has_passage(citation.passage) }
}

// This is false of a text on which the reader panics or never ends.
pub spec fn has_no_mistake(tables: Library, text: Str) -> Bool {
  scan(tables, text) returns _ and if scan(tables, text) returns found { found.problems.is_empty() }
}

// Reads prose, which may have citations anywhere in it.
pub fn scan(tables: Library, text: Str) -> Scan {
  claim are_possible(tables, result.citations)

  source = Source { tables, text, tokens: tokens_of(tables, text) }
  var found = Scan {}, at: Size = 0, open = Asides()
  while at < source.tokens.size {
    count = found.citations.size
    end = source.read_citation(at, edit found)
    is_aside = open.read(source.tokens, at, is_cited: end is not none)
    for edit citation in found.citations[count..] { citation.is_aside = is_aside }

    // A citation may have a bracket or a line break in it.
    next = end else at + 1
    for rest in at + 1..next { _ = open.read(source.tokens, rest, is_cited: true) }
    at = next
  }

  found
}

// Reads a text that has to be one or more citations, and nothing else. They have to be of the
// commentary with this id, or with none, of books.
pub fn scan_list(tables: Library, text: Str, commentary: Text? = none) -> Scan {
  claim are_possible(tables, result.citations)

  source = Source { tables, text, tokens: tokens_of(tables, text), is_list: true }
  var found = Scan {}, at: Size = 0
  while at < source.tokens.size {
    token = source.tokens[at]
    if token.kind is :blank_line or token.is_one_of([";", ",", ".", "and", "&"]) {
      at += 1
      continue
    }

    count = found.citations.size
    end = source.read_citation(at, edit found) else {
      found.problems.push(source.problem(at, source.tokens.size, mistakes.not_a_list))
      break
    }

    if found.citations.get(count) is some(first)
        and tables.commentary_of(first.passage) != commentary {
      advice = mistakes.wrong_work(commentary.map(id => tables.work(id).name))
      found.problems.push(source.problem(at, end, advice))
    }

    at = end
  }

  if found == Scan {} {
    Advice { code, message } = mistakes.not_a_list
    found.problems.push(Problem { written: text, at: 0, code, message })
  }

  found
}

// Every position below is an index into `tokens`. A list has only citations, and no prose.
type Source { tables: read Library, text: Str, tokens: List<Token>, is_list: Bool = false }

// After a colon and a space, "to" or "through", a number that begins a name is no longer a
// `number`, so nothing takes it for a chapter or a verse.
fn tokens_of(tables: Library, text: Str) -> List<Token> {
  var source = Source { tables, text, tokens: layout.split(text) }
  for at in 1..source.tokens.size {
    (previous, token) = (source.tokens[at - 1], source.tokens[at])
    may_be_name = token.kind is :number
      and (previous.is_one_of(["to", "through"]) or (previous.key == ":" and token.gap is :space))
    if may_be_name and source.mention_at(at, before_number: false) is not none {
      source.tokens[at].kind = :number_in_name
    }
  }

  source.tokens
}

// A name in the text, which may mean any of `works`. `says_chapter` is whether a chapter word
// follows it, and `has_period` is whether a period comes before any such word.
data Mention {
  name: Name,
  works: List<(Text, Work)>,
  next: Size,
  says_chapter: Bool,
  has_period: Bool,
  commentator: Text? = none,
}

fn Mention.is_full_name(self) -> Bool {
  @works.any(((_, work)) => Name.read(work.name) == some(@name))
}

// A period after any other name may only say that it's short.
fn Mention.ends_sentence(self) -> Bool { @has_period and @is_full_name() }

// Whether it's written as the rabbi gave it, and isn't cut down.
fn Mention.is_listed_name(self) -> Bool { @works.any(((_, work)) => work.names().has(@name)) }

// Whether it can only mean a commentary that's cited by a book's verses.
fn Mention.is_commentator(self) -> Bool { @works.all(((_, work)) => work.chapters is none) }

// The one work that a citation's numbers are in.
data Cited { id: Text, name: Text, chapters: Chapters, commentator: Text? }

// One range of a citation, as it's written. `to` is none if it's a single verse or chapter.
data Item { start: Size, from: Point, to: Point? = none, crosses_books: Bool = false }

fn Item.next(self) -> Size { (@to else @from).next }

fn Item.in_words(self) -> Bool { @from.in_words or @to?.in_words == true }

// Reads the citation that begins here, if one does, and returns where it ends.
fn Source.read_citation(self, start: Size, edit found: Scan) -> Size? {
  claim if are_possible(@tables, old found.citations) { are_possible(@tables, found.citations) }

  mention = @cited_work_at(start) else return @read_unknown_name(start, edit found)
  point = try @point_after(mention)

  // Pass over the whole name, or "Ibn Ezra 1089-1167" would go on to cite Ezra.
  if mention.works.size == 1 and mention.is_commentator() and point.minor is none {
    return if @is_list { none } else { start + without_lead_in(@tokens[start..mention.next]).size }
  }

  if not @is_citation(start, mention, point) { return none }

  [(id, work)] = mention.works else {
    advice = mistakes.ambiguous_name(mention.works.map(((_, choice)) => choice.name))
    found.problems.push(@problem(start, point.next, advice))
    return point.next
  }

  chapters = work.chapters else {
    found.problems.push(@problem(start, point.next, mistakes.names_no_book(work.name)))
    return point.next
  }

  @read_items(
    start,
    point,
    Cited { id, name: work.name, chapters, commentator: mention.commentator },
    edit found,
  )
}

// Reads each range in a citation's list, and returns where the list ends.
fn Source.read_items(self, start: Size, point: Point, work: Cited, edit found: Scan) -> Size {
  proved require @tables.table_of(work.id) == work.chapters
  claim if are_possible(@tables, old found.citations) { are_possible(@tables, found.citations) }

  // In a book of one chapter, such as Obadiah, a lone number is a verse.
  only_chapter: Int? = if work.chapters.size == 1 { 1 } else { none }
  var item = @item(start, point, only_chapter, work), chapter = only_chapter
  loop {
    range = numbers.range_of(item.from, item.to, chapter)
    @record(item, range, work, edit found)

    // In Gen 1:1, 3; 4, the 3 is a verse and the 4 is a chapter.
    end = item.next()
    last_written = if item.to is none { range?.first } else { range?.last }
    verse = if @tokens.get(end)?.key == ";" { none } else { last_written?.verse }
    chapter = if verse is none { only_chapter } else { last_written?.chapter }
    item = @next_item(item, chapter, verse, work) else return end
  }
}

// Returns the name that begins here and is followed by a number. It may be a book's name that comes
// after a commentator's, as in "Rashi on Gen 1:1".
fn Source.cited_work_at(self, start: Size) -> Mention? {
  claim result is not some(mention) or @tables.has_works(mention.works)

  direct = @mention_at(start, before_number: true)
  if direct is some(mention) and not mention.is_commentator() { return direct }
  @book_after_commentator(start) else direct
}

// If the commentator's name fits several, the mention's `works` are those.
fn Source.book_after_commentator(self, start: Size) -> Mention? {
  first = try @mention_at(start, before_number: false)
  if not first.is_commentator() or first.ends_sentence() { return none }
  has_preposition = (try @tokens.get(first.next)).is_one_of(["on", "to", "al", "על"])
  if not has_preposition and @tokens[first.next - 1].key == "." { return none }

  // The ram of "a ram (Gen 22:13)" isn't short for Ramban.
  may_be_short = has_preposition and not unicode.is_lower(@tokens[start].first_char)
  if not may_be_short and not first.is_listed_name() { return none }

  book =
    try @mention_at(if has_preposition { first.next + 1 } else { first.next }, before_number: true)
  if book.works.any(((_, work)) => work.is_commentary) { return none }
  [(commentator, _)] = first.works else return Mention { ..book, works: first.works }
  Mention { ..book, commentator }
}

// Returns the longest name that begins here. If it's a work of one chapter, its number may have a
// verse word before it.
fn Source.mention_at(self, start: Size, before_number: Bool) -> Mention? {
  claim result is not some(mention) or @tables.has_works(mention.works)

  if not @tables.may_open_a_name((try @tokens.get(start)).key) { return none }
  for next in reverse start + 1..min(start + names.max_tokens, @tokens.size) + 1 {
    lacks_number = before_number and @tokens.get(next)?.kind is not some(:number)
    if lacks_number and numbers.verse_at(@tokens, next) is none { continue }

    // What looks like a lead-in may be the end of the name, as in "2 Ch".
    for end in start + without_lead_in(@tokens[start..next]).size..=next {
      name = Name.of(@tokens[start..end]) else continue
      works = @tables.works_called(name)
      if works.any(((_, work)) => not lacks_number or work.chapters?.size == 1) {
        lead_in = @tokens[end..next]
        word_at = lead_in.find_where(token => token.is_one_of(chapter_words))
        has_period = lead_in[..word_at else lead_in.size].any(token => token.key == ".")
        return Mention { name, works, next, says_chapter: word_at is not none, has_period }
      }
    }
  }

  none
}

// Reads the numbers that follow a name. "Obadiah, v. 15" is Obadiah 1:15.
fn Source.point_after(self, mention: Mention) -> Point? {
  if numbers.verse_at(@tokens, mention.next) is some(point) {
    return if point.minor is none { Point { ..point, major: 1, minor: point.major } } else { point }
  }

  Point { ..try numbers.chapter_at(@tokens, mention.next), says_chapter: mention.says_chapter }
}

// Drops what may stand between a name and its numbers, as in "Genesis (1:1)" or "Genesis ch. 1".
fn without_lead_in(parts: [Token]) -> [Token] {
  last = parts.find_last_where(token => {
    not token.is_one_of([".", ",", "*", "_", "(", "["]) and not token.is_one_of(chapter_words)
  })

  if last is some(at) { parts[..at + 1] } else { parts }
}

// Tells "Am 2" from "I am 2", "Genesis 3" from "…in Genesis. 3 people agreed", and "Obad. verse 3"
// from "…in Obadiah. Verse 3 of the psalm".
fn Source.is_citation(self, start: Size, mention: Mention, point: Point) -> Bool {
  is_in_words = mention.says_chapter or @tokens[mention.next].kind is :word
  if is_in_words and mention.ends_sentence() { return false }

  first_word = @tokens[start..].first_where(token => token.kind is :word) else return false
  is_lower_case = unicode.is_lower(first_word.first_char)
  if point.minor is not none { return not (is_lower_case and point.ending is :time) }

  if mention.says_chapter { return true }

  last = @tokens[mention.next - 1]
  is_detached = @tokens[mention.next].gap is :line_break
    or (last.kind is :mark and (mention.is_full_name() or last.key != "."))
  not is_lower_case and not is_detached and point.ending is not :time | :ordinal
}

// These often begin a sentence, as in "In 12:10 he leaves".
const ordinary_words: [Str; 28] = [
  "after", "also", "and", "at", "before", "but", "by", "cf", "chapter", "compare", "for", "from",
  "in", "like", "now", "of", "on", "see", "since", "so", "then", "to", "unlike", "until", "verse",
  "verses", "with", "yet",
]

// Any other capitalized word before a chapter and verse is likely to be a misspelled book. If it
// were passed over, the note would silently be missing from that book's pages.
fn Source.read_unknown_name(self, start: Size, edit found: Scan) -> Size? {
  word = @tokens[start]
  if word.kind is not :word or not unicode.is_upper(word.first_char) { return none }
  at = if @tokens.get(start + 1)?.key == "." { start + 2 } else { start + 1 }
  point = try numbers.point_at(@tokens, at)
  has_colon =
    point.minor is not none and @tokens[at + 1].key == ":" and @tokens[at + 2].gap is :touching
  if not has_colon or point.ending is :time or @tokens[at].gap is :line_break { return none }
  if word.is_one_of(ordinary_words) { return none }

  found.problems.push(@problem(start, point.next, mistakes.unknown_name))
  point.next
}

// Reads the other end of the range that `from` begins, if it has one. A lone number is a verse of
// `chapter` if there is one.
fn Source.item(self, start: Size, from: Point, chapter: Int?, work: Cited) -> Item {
  // A range keeps its far end, unless that's the start of a name.
  claim if @tokens.get(from.next) is some(between)
      and between.gap is not :line_break
      and between.is_one_of(["-", "–", "to", "through"])
      and @cited_work_at(from.next + 1) is none
      and numbers.far_end_at(@tokens, from.next + 1, from.place(chapter)?.verse, from.in_words)
        is some(far)
      and far.ending is :plain {
    result == Item { start, from, to: far }
  }

  single = Item { start, from }
  (joiner, at) = numbers.joiner_at(@tokens, from.next) else return single
  if @cited_work_at(at) is some(mention) {
    if mention.commentator is not none and mention.commentator != work.commentator { return single }
    is_same_book = mention.works.any(((id, _)) => id == work.id)
    if joiner is :dash or (is_same_book and @joins_names(start, joiner)) {
      to = @point_after(mention).map(point => point.after_name(work.chapters.size))
      return Item { start, from, to, crosses_books: not is_same_book }
    }

    return single
  }

  to = numbers.far_end_at(@tokens, at, from.place(chapter)?.verse, from.in_words) else return single

  // As in "Gen 1:1 — 3 ways to read it".
  is_prose = joiner is :pause and (to.minor is none or to.ending is :time)
  if is_prose or to.ending is :ordinal { single } else { Item { start, from, to } }
}

// Tells "from Gen 1:27 to Gen 2:7", which is a range, from "Compare Gen 1:27 to Gen 2:7".
fn Source.joins_names(self, start: Size, joiner: Joiner) -> Bool {
  joiner is :through or (joiner is :to and (@is_list or @tokens.get(start - 1)?.key == "from"))
}

// Reads what follows a comma, a semicolon or "and", if it belongs to the same citation. It carries
// on from `chapter` and `verse`, where the list has reached those.
fn Source.next_item(self, last: Item, chapter: Int?, verse: Int?, work: Cited) -> Item? {
  var start = last.next()
  if @tokens.get(start)?.key is some("," | ";") { start += 1 }
  if @tokens.get(start)?.key is some("and" | "&") { start += 1 }
  if start == last.next() { return none }
  @item(start, try @point_in_list(start, verse, last.in_words()), chapter, work)
}

// The 2 of "2 Samuel", "2nd" or "2 pm" doesn't carry on the citation before it.
fn Source.point_in_list(self, at: Size, verse: Int?, in_words: Bool) -> Point? {
  point = try numbers.continuation_at(@tokens, at, verse, in_words)
  if point.ending is :time | :ordinal or @mention_at(at, before_number: false) is not none {
    return none
  }

  Point { ..point, in_words: in_words or point.in_words }
}

// Adds the item as a citation if the tables have it, and otherwise as a problem.
fn Source.record(self, item: Item, range: Range?, work: Cited, edit found: Scan) {
  // Nothing is passed over in silence, and nothing is changed to make it fit.
  claim if range is some(readable)
      and readable.is_possible(work.chapters)
      and not item.crosses_books
      and not @runs_on(item.next(), readable) {
    found.problems == old found.problems
      and found.citations.map(it => it.passage)
        == (old found.citations).map(it => it.passage)
          + [Passage { work: work.id, range: readable, commentator: work.commentator }]
  } else {
    found.citations == old found.citations and found.problems.size == old found.problems.size + 1
  }

  advice = if item.crosses_books {
    mistakes.crosses_books
  } else if range is some(readable) and not @runs_on(item.next(), readable) {
    fault = readable.fault(work.chapters) else {
      passage = Passage { work: work.id, range: readable, commentator: work.commentator }
      return found.citations.push(Citation { written: @written(item.start, item.next()), passage })
    }

    mistakes.impossible_range(fault, work.name, work.chapters.size)
  } else {
    mistakes.unreadable_numbers
  }

  found.problems.push(@problem(item.start, item.next(), advice))
}

// As 1:1-3 does in 1:1-3-5.
fn Source.runs_on(self, end: Size, range: Range) -> Bool {
  numbers.joiner_at(@tokens, end) is some((:dash, at))
    and @tokens[end].gap is :touching
    and numbers.far_end_at(@tokens, at, range.last.verse, in_words: false) is not none
}

fn Source.written(self, start: Size, end: Size) -> Str {
  @text[@tokens[start].start..@tokens[end - 1].end]
}

fn Source.problem(self, start: Size, end: Size, advice: Advice) -> Problem {
  at = @text[..@tokens[start].start].char_count()
  Problem { written: @written(start, end), at, code: advice.code, message: advice.message }
}
