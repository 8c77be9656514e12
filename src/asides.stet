// Works out how far an aside lasts, after "cf.", "e.g." or "see also". README.md has the rules.
import ./tokens { Token }

// If this token ends one of those, returns how many words it has.
fn opener_at(all: [Token], at: Int) -> Int? {
  match (try all.get(at)).key {
    "cf" => 1
    "g" if all.get(at - 2)?.key == "e" and all[at - 1].kind is :mark => 2
    "also" if all.get(at - 1)?.key == "see" => 2
    else => none
  }
}

fn opens_aside(all: [Token], at: Int) -> Bool { opener_at(all, at) is not none }

// What follows the opener that ends here, apart from its punctuation.
fn after_opener(all: [Token], at: Size) -> read Token? {
  all[at + 1..].first_where(token => {
    token.gap is :line_break or not token.is_one_of([".", ",", ":", "-", "–", "—"])
  })
}

// Whether an opener ends here and ends its line too, so that a list may follow.
pub fn may_open_list(all: [Token], at: Size) -> Bool {
  opens_aside(all, at) and after_opener(all, at)?.gap is some(:line_break)
}

// How far an aside that isn't in brackets lasts. A `run` is citations and what joins them.
type Extent = list | sentence | run

// Follows a text from its start, a token at a time.
pub type Asides {
  closers: List<Text> = [],  // for the brackets that are open
  depth: Size? = none,       // how many of those an aside began inside
  extent: Extent? = none,
  words: Int = 0,  // so far in this sentence
  is_after_stop: Bool = false,
}

pub fn Asides.new() -> Asides { Asides {} }

// Takes the next token of prose, or all those of a citation, and returns whether the first is in an
// aside. The rest count for what follows, since a citation may have a bracket or a line break in
// it.
pub fn Asides.read(edit self, all: [Token], start: Size, end: Size, is_cited: Bool) -> Bool {
  @follow(all, start, is_cited)
  is_aside = @depth is not none or @extent is not none
  for at in start + 1..end { @follow(all, at, is_cited) }
  is_aside
}

fn Asides.follow(edit self, all: [Token], at: Size, is_cited: Bool) {
  token = all[at]
  if @extent is some(:run) and not is_cited and not continues_run(all, at) { @extent = none }
  if token.kind is :blank_line {
    self = Asides { extent: if @extent is some(:sentence) { none } else { @extent } }
  } else {
    @follow_sentence(token, is_stop: not is_cited and is_stop(all, at))
    @follow_list(token)
    @follow_brackets(token)
    if not is_cited and opener_at(all, at) is some(words) {
      @open(
        begins_sentence: @words == words,
        is_heading: after_opener(all, at)?.kind == :blank_line,
      )
    }
  }
}

// A heading has no sentence of its own, so it takes the citations that begin the next paragraph.
fn Asides.open(edit self, begins_sentence: Bool, is_heading: Bool) {
  if not @closers.is_empty() {
    @depth = @depth else @closers.size
  } else if @extent is none {
    @extent = if begins_sentence and not is_heading { :sentence } else { :run }
  }
}

// A sentence ends at the space after a stop, with only marks such as a closing quote between them.
fn Asides.follow_sentence(edit self, token: Token, is_stop: Bool) {
  if @is_after_stop and token.gap is not :touching {
    @words = 0
    @is_after_stop = false
    if @extent is some(:sentence) { @extent = none }
  }

  if token.kind is not :mark | :bullet { @words += 1 }
  is_closing = token.kind is :mark and not token.is_one_of([",", ";", ":"])
  @is_after_stop = is_stop or (@is_after_stop and is_closing)
}

// A list inside brackets ends with them.
fn Asides.follow_list(edit self, token: Token) {
  if token.kind is :bullet and @depth is none {
    @extent = :list
  } else if token.gap is :line_break and @extent is some(:list) {
    @extent = none
  }
}

fn Asides.follow_brackets(edit self, token: Token) {
  if token.key == "(" { @closers.push(")") }
  if token.key == "[" { @closers.push("]") }
  if @closers.last() == token.key {
    if @depth == @closers.size { @depth = none }
    _ = @closers.pop()
  }
}

fn is_stop(all: [Token], at: Size) -> Bool {
  if all[at].key != "." { return all[at].is_one_of(["?", "!"]) }
  is_inside_opener = opens_aside(all, at + 1) and all[at + 1].key == "g"
  not is_inside_opener and not opens_aside(all, at - 1)
}

// A period ends a run, unless it's the one in "cf." or "e.g.". So does a blank line, unless it's
// just after a heading such as "See also:". Italics are gone by now, so a star or an underscore
// here is punctuation, as in "e.g. Gen 1:1 * Gen 1:3".
fn continues_run(all: [Token], at: Size) -> Bool {
  token = all[at]
  if token.kind is :blank_line { return all[at - 1].key == ":" or opens_aside(all, at - 1) }
  if token.key == "." { return opens_aside(all, at - 1) }
  token.is_one_of([",", ";", ":", "and", "&", "or", "also", "*", "_", "(", "["])
}
