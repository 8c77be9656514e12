// Draws prose with citations in it, and checks that the way it's laid out and formatted has just
// the effect on them that README.md gives.
import random { Rng }
import ./citations
import ./drawing { meaning, pick }
import ./library { Passage }
import ./mistakes { Mistake }
import ./samples

// Italics may begin or end at a space or a bar. A caret is between a letter and a digit, where
// Markdown only takes stars.
const phrases: [Str; 26] = [
  "Genesis 1|:|26 through Genesis 2|:|3",
  "from Gen|. 1|:|26 to Gen|. 2|:|3",
  "Gen 2|:|3|-|Gen 1|:|26",
  "Gen 1|:|26|-|28|, 30|; 2|:|4^a and 6",
  "Gen 1|:|26^ff|.|; 2",
  "Genesis chapter 1|, verse 26 to ch|. 2|, v|. 3",
  "Genesis 3",
  "Gen^3",
  "Ex 99",
  "2 Samuel 3|:|4",
  "Genesis 1|: 2 Samuel 3",
  "Song of Songs 2|:|1",
  "Gen|. Rab|. 2|:|1",
  "Rashi on Genesis 1|:|1",
  "Rashi (|Gen 1|:|1|)",
  "Obadiah|, v|. 15",
  "ברא|' 1|:|26",
  "Genisis 1|:|1",
  "Tuesday 7|:|30 pm",
  "`Gen99:1`",
  "cf|. Gen 1|:|1",
  "(|e|.|g|.|, Berakhot 2^a|; Ex 1|)",
  "See also|:\n1|. Gen 1|:|1|, first\n2|. Ex 2",
  "See also|:\n- Gen 1|:|1\nEx 2",
  "We finished Genesis|. 3 stayed",
  "I am 2",
]

fn prose(edit rng: Rng) -> Text {
  var text = pick(edit rng, phrases)
  for _ in 0..rng.below(3) {
    text.add(pick(edit rng, [" ", "|. ", "|, ", "|; ", " and ", " to ", "\n", "\n\n"]))
    text.add(pick(edit rng, phrases))
  }

  text
}

// Puts some stretches of the text in italics or bold, and returns it without its bars.
fn emphasized(edit rng: Rng, text: Str) -> Text {
  (italic, bold) = (pick(edit rng, ["*", "_"]), pick(edit rng, ["", "**", "__"]))
  barred = text.replace("^", if (italic + bold).has('_') { "" } else { "|" })
  var pieces = barred.replace(" ", "| |").replace("\n", "|\n|").split('|').map(piece => copy piece)
  words = List.filled_by(pieces.size, at => at).filter(at => not pieces[at].is_blank())
  for marks in [italic, bold] {
    var at = rng.below(3)
    while words.get(at) is some(first) {
      at = min(at + rng.below(4), words.size - 1)
      pieces[first] = marks + pieces[first]
      pieces[words[at]].add(marks)
      at += rng.between(1, 4)
    }
  }

  pieces.join("")
}

test "italics and bold never change how a text is read" (seed: u64) {
  tables = samples.tanakh()
  var rng = random.new(seed)
  for _ in 0..20 {
    drawn = prose(edit rng)
    (plain, text) = (drawn.replace("|", "").replace("^", ""), emphasized(edit rng, drawn))
    found = citations.scan(tables, text)
    expect (text, meaning(found)) == (text, meaning(citations.scan(tables, plain)))
    expect (text, meaning(citations.scan_list(tables, text)))
      == (text, meaning(citations.scan_list(tables, plain)))

    // A correction still points at the author's own words.
    for problem in found.problems {
      expect text.char_list()[problem.at..].starts_with(problem.written.char_list())
    }
  }
}

fn passages(found: citations.Scan) -> List<(Passage, Text)> {
  found.citations.map(it => (it.passage, it.written))
}

fn problems(found: citations.Scan) -> List<(Mistake, Text)> {
  found.problems.map(it => (it.code, it.written))
}

test "wherever a blank line is put, the text cites just what its two parts do" (seed: u64) {
  tables = samples.tanakh()
  var rng = random.new(seed)
  text = prose(edit rng).replace("^", "|").replace(" ", "| ")
  for at, byte in text.bytes {
    if byte != '|' { continue }

    (first, second) = (text[..at].replace("|", ""), text[at..].replace("|", ""))
    whole = first + pick(edit rng, ["\n\n", "\r\n\r\n", "\n \t\n", " \n\u{a0}\n\n"]) + second
    found = citations.scan(tables, whole)
    (upper, lower) = (citations.scan(tables, first), citations.scan(tables, second))
    expect (whole, passages(found)) == (whole, passages(upper) + passages(lower))
    expect (whole, problems(found)) == (whole, problems(upper) + problems(lower))

    // A reading may have several paragraphs too.
    for citation in citations.scan_list(tables, whole).citations {
      expect (whole, citation.written.count("\n") <= 1) == (whole, true)
    }
  }
}
