// Finds the citations in a text, and checks each against the rabbi's tables.
//
// src/layout.stet makes the tokens, src/mentions.stet finds a work's name among them, and
// src/ranges.stet reads the numbers after it. src/asides.stet says which citations are asides, and
// src/mistakes.stet has the words for those that go back for correction.
import ./asides { Asides }
import ./layout
import ./library { Library, Passage }
import ./mentions
import ./mistakes { Advice, Problem }
import ./ranges { CitedWork, Item }
import ./tokens { Token }

// An aside is introduced by words such as "cf.".
pub data Citation { written: Text, passage: Passage, is_aside: Bool = false }

pub data Scan { citations: List<Citation> = [], problems: List<Problem> = [] }

pub spec fn are_possible(tables: Library, citations: [Citation]) -> Bool {
  every citation in citations { tables.has_passage(citation.passage) }
}

// This is false of a text on which the reader panics or never ends.
pub spec fn has_no_mistake(tables: Library, text: Str) -> Bool {
  scan(tables, text) returns _ and if scan(tables, text) returns found { found.problems.is_empty() }
}

// Reads prose, which may have citations anywhere in it.
pub fn scan(tables: Library, text: Str) -> Scan {
  claim are_possible(tables, result.citations)

  source = Source { tables, text, tokens: layout.split(tables, text) }
  var found = Scan {}, at: Size = 0, open = Asides()
  while at < source.tokens.size {
    phrase = source.phrase_at(at)
    end = phrase?.end else at + 1
    is_aside = open.read(source.tokens, at, end, is_cited: phrase is not none)
    if phrase is some(cited) { source.record(cited, is_aside, edit found) }
    at = end
  }

  found
}

// Reads a text that has to be one or more citations, and nothing else. They have to be of the
// commentary with this id, or with none, of books.
pub fn scan_list(tables: Library, text: Str, commentary: Text? = none) -> Scan {
  claim are_possible(tables, result.citations)

  source = Source { tables, text, tokens: layout.split(tables, text), is_list: true }
  var found = Scan {}, at: Size = 0
  while at < source.tokens.size {
    token = source.tokens[at]
    if token.kind is :blank_line or token.is_one_of([";", ",", ".", "and", "&"]) {
      at += 1
      continue
    }

    phrase = source.phrase_at(at) else {
      found.problems.push(source.problem(at, source.tokens.size, mistakes.not_a_list))
      break
    }

    count = found.citations.size
    source.record(phrase, is_aside: false, edit found)
    if found.citations.get(count) is some(first)
        and tables.commentary_of(first.passage) != commentary {
      advice = mistakes.wrong_work(commentary.map(id => tables.work(id).name))
      found.problems.push(source.problem(at, phrase.end, advice))
    }

    at = phrase.end
  }

  if found == Scan {} {
    Advice { code, message } = mistakes.not_a_list
    found.problems.push(Problem { written: text, at: 0, code, message })
  }

  found
}

// Every position below is an index into `tokens`. A list has only citations, and no prose.
type Source { tables: read Library, text: Str, tokens: List<Token>, is_list: Bool = false }

// Some tokens that are read together, since they're a citation or look like one.
data Phrase { start: Size, end: Size, content: Content }

type Content = ranges(CitedWork, List<Item>) | mistake(Advice) | name_alone

// Whether its work's chapters are the ones in the tables.
spec fn Phrase.fits(self, tables: Library) -> Bool {
  @content is not :ranges(work, _) or tables.table_of(work.id) == work.chapters
}

// Returns none if what begins here is only prose.
fn Source.phrase_at(self, start: Size) -> Phrase? {
  claim result is not some(phrase) or phrase.fits(@tables)

  mention = mentions.cited_at(@tables, @tokens, start) else {
    end = try mentions.unknown_name_at(@tokens, start)
    return Phrase { start, end, content: :mistake(mistakes.unknown_name) }
  }

  point = try mention.point(@tokens)

  // Pass over the whole name, or "Ibn Ezra 1089-1167" would go on to cite Ezra.
  if mention.works.size == 1 and mention.is_commentator() and point.minor is none {
    if @is_list { return none }
    return Phrase { start, end: mention.name_end(@tokens, start), content: :name_alone }
  }

  if not mention.is_citation(@tokens, start, point) { return none }

  [(id, work)] = mention.works else {
    advice = mistakes.ambiguous_name(mention.works.map(((_, choice)) => choice.name))
    return Phrase { start, end: point.next, content: :mistake(advice) }
  }

  chapters = work.chapters else return Phrase {
    start,
    end: point.next,
    content: :mistake(mistakes.names_no_book(work.name)),
  }

  cited = CitedWork { id, name: work.name, chapters, commentator: mention.commentator }
  reader = ranges.Reader { tables: @tables, tokens: @tokens, work: cited, is_list: @is_list }
  items = reader.items(start, point)
  Phrase { start, end: items[items.size - 1].end, content: :ranges(cited, items) }
}

fn Source.record(self, phrase: Phrase, is_aside: Bool, edit found: Scan) {
  proved require phrase.fits(@tables)
  claim if are_possible(@tables, old found.citations) { are_possible(@tables, found.citations) }

  match phrase.content {
    :ranges(work, items) => for item in items { @record_item(item, work, is_aside, edit found) }
    :mistake(advice) => found.problems.push(@problem(phrase.start, phrase.end, advice))
    :name_alone => {}
  }
}

// Adds the item as a citation if the tables have it, and otherwise as a problem.
fn Source.record_item(self, item: Item, work: CitedWork, is_aside: Bool, edit found: Scan) {
  // Nothing is passed over in silence, and nothing is changed to make it fit.
  claim if item.range is some(range)
      and range.is_possible(work.chapters)
      and not item.crosses_books
      and not item.runs_on {
    found.problems == old found.problems
      and found.citations.map(it => it.passage)
        == (old found.citations).map(it => it.passage)
          + [Passage { work: work.id, range, commentator: work.commentator }]
  } else {
    found.citations == old found.citations and found.problems.size == old found.problems.size + 1
  }

  advice = if item.crosses_books {
    mistakes.crosses_books
  } else if item.range is some(range) and not item.runs_on {
    fault = range.fault(work.chapters) else {
      written = @written(item.start, item.end)
      passage = Passage { work: work.id, range, commentator: work.commentator }
      return found.citations.push(Citation { written, passage, is_aside })
    }

    mistakes.impossible_range(fault, work.name, work.chapters.size)
  } else {
    mistakes.unreadable_numbers
  }

  found.problems.push(@problem(item.start, item.end, advice))
}

fn Source.written(self, start: Size, end: Size) -> Str {
  @text[@tokens[start].start..@tokens[end - 1].end]
}

fn Source.problem(self, start: Size, end: Size, advice: Advice) -> Problem {
  at = @text[..@tokens[start].start].char_count()
  Problem { written: @written(start, end), at, code: advice.code, message: advice.message }
}
