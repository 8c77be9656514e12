// Finds the stars and underscores that put words in italics or bold.
import ./tokens { Token }

// What touches one side of some stars or underscores.
table Side | weight: Int {
  space    | 0
  mark     | 1
  word     | 2
  number   | 2
}

fn Side.of(token: Token) -> Side {
  match token.kind {
    :word => :word
    :number => :number
    else => :mark
  }
}

// Stars in a row, or underscores. `start` and `end` are indexes of tokens.
data Run { start: Size, end: Size, before: Side, after: Side }

fn Run.size(self) -> Int { @end - @start }
fn Run.opens(self) -> Bool { @before.weight < @after.weight }
fn Run.closes(self) -> Bool { @before.weight > @after.weight }
fn Run.is_inside_a_word(self) -> Bool { @before is :word | :number and @after is :word | :number }

// As in "a * b" and "2*3".
fn Run.is_around_nothing(self) -> Bool { @before == @after and @before is :space | :number }

fn runs_of(all: [Token], key: Str) -> List<Run> {
  var runs = List<Run>(), end: Size = 0
  for start, token in all {
    if start < end or token.key != key { continue }
    end = start + 1
    while all.get(end) is some(next) and next.key == key and next.gap is :touching { end += 1 }
    before: Side = if token.gap is :touching { Side.of(all[start - 1]) } else { :space }
    after: Side = if all.get(end)?.gap is some(:touching) { Side.of(all[end]) } else { :space }
    runs.push(Run { start, end, before, after })
  }

  runs.filter(run => not run.is_around_nothing())
}

// Whether it's a star that begins a line, and that no later one closes.
fn is_bullet(all: [Token], stars: [Run], at: Size) -> Bool {
  stars[at].size() == 1
    and all[stars[at].start].gap is :line_break
    and stars[at + 1..].first_where(run => run.size() % 2 == 1)?.before is none | some(:space)
}

// Whether it joins words, as in a web address. In "_Gen 1:26_ff" it doesn't, since the underscore
// beside it has no other partner.
fn joins_words(underscores: [Run], at: Size) -> Bool {
  is_opened = underscores.get(at - 1)?.opens() == true
  is_closed = underscores.get(at + 1)?.closes() == true
  underscores[at].is_inside_a_word() and is_opened == is_closed
}

// Returns their byte offsets. One that has lost its partner usually counts too, so that a stray
// star can't spoil the italics after it.
pub fn offsets(text: Str) -> Set<Int> {
  if not text.has('*') and not text.has('_') { return Set() }

  all = tokens.split(text)
  (stars, underscores) = (runs_of(all, "*"), runs_of(all, "_"))
  var runs = List<Run>()
  for at, run in stars {
    if not is_bullet(all, stars, at) { runs.push(run) }
  }

  for at, run in underscores {
    if not joins_words(underscores, at) { runs.push(run) }
  }

  Set.of(runs.flat_map(run => all[run.start..run.end].map(token => Int(token.start))))
}
