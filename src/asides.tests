// How long an aside lasts, by README.md's four rules. The first tests draw notes whose author knows
// which citations are asides.
import random { Rng }
import ./citations
import ./drawing { pick, pick_in_any_case }
import ./samples

type Author { rng: Rng, text: Text = "", meant: List<Bool> = [] }

fn Author.write(edit self, choices: [Str]) { @text.add(pick(edit @rng, choices)) }

fn Author.cite(edit self, is_aside: Bool) {
  @write(["Gen 1:1", "Ex. 2", "Gen. Rab. 2:1", "Rashi (Gen 1:2-3)", "Obad. v. 3", "*Genesis* 1.4"])
  @meant.push(is_aside)
}

// Writes citations among other things. None of `others` may end what they're in.
fn Author.mix(edit self, is_aside: Bool, others: [Str] = []) {
  for at in 0..@rng.between(1, 4) {
    if at > 0 { @write(["; ", ", ", " and ", " or ", " — "]) }
    match @rng.below(4) {
      0 => @write(["Berakhot 2a", "`Berakhot 1:1`", "Kimhi on it", "(a gloss)", "[sic]", "a.org"])
      1 if not others.is_empty() => @write(others)
      else => @cite(is_aside)
    }
  }
}

fn Author.open_aside(edit self) {
  @write(["cf.", "Cf", "e.g.,", "E. g.", "see also", "**See also:**"])
}

const nested: [Str; 3] = ["cf. this", "(cf. that)", "e.g. those"]

fn Author.bracketed(edit self) {
  (open, close) = [("(", ")"), ("[", "]")][@rng.below(2)]
  @text.add("So {open}")
  @mix(is_aside: false)
  @write([", ", ". "])
  @open_aside()
  @write([" ", "\n"])
  @mix(is_aside: true, others: ["Yes. No", "why? So", "a\nline", "(a (b) c)", "(cf. that)"])
  @write([close, close, "\n\n"])
  @text.add(" says ")
}

fn Author.listed(edit self) {
  @write(["", "So, "])
  @open_aside()
  @write(["\n", "\n\n"])
  for at in 0..@rng.between(1, 3) {
    @write(["{at + 1}. ", "{at + 1}) ", "- ", "• ", "* ", "  - ", "-", "•"])
    @mix(is_aside: true, others: nested + ["Yes. No", "Yes. Cf. this"])
    @write(["\n", ",\n", ";\n", " and\n", " to\n\n", ".\r\n", "\n \n"])
  }

  @write(["So ", "*So* "])
}

fn Author.sentence(edit self) {
  @write(["", "\"", "> "])
  @open_aside()
  @write([" ", "\n"])
  @mix(is_aside: true, others: nested + ["a\nline"])
  @write([". ", "? ", "!\n", ".\" ", "\n\n"])
}

fn Author.run(edit self) {
  @text.add("Some verses, ")
  @open_aside()
  @write([" Gen 1:1, ", " Rashi on Gen. 1:2 and "])
  @meant.push(true)
  @cite(is_aside: true)
  @write([", prepare for ", " - Berakhot 2a; ", ". "])
}

test "an aside takes in all that its brackets, list or sentence do, and no more" (seed: u64) {
  tables = samples.tanakh()
  for stream in 0..10 {
    var author = Author { rng: random.stream(seed, stream) }
    for _ in 0..author.rng.between(1, 3) {
      match author.rng.below(4) {
        0 => author.bracketed()
        1 => author.listed()
        2 => author.sentence()
        else => author.run()
      }

      author.mix(is_aside: false)
      author.write([". ", ".\n", "\n\n"])
    }

    found = citations.scan(tables, author.text)
    expect (author.text, found.citations.map(it => it.is_aside)) == (author.text, author.meant)
    expect (author.text, found.problems.size) == (author.text, 0)
  }
}

type Length = Int where 1 <= it <= 3
type Sentences = List<(Bool, Length)> where it.size <= 4

test "a citation is an aside just if its own sentence says so" (seed: u64, sentences: Sentences) {
  var rng = random.stream(seed, 0), text = "", expected = List<Bool>()
  for (is_aside, length) in sentences {
    if is_aside {
      text.add(pick_in_any_case(edit rng, ["cf. ", "cf ", "e.g., ", "see also ", "see also:\n\n"]))
    }

    (open, close) = [("", ""), ("(", ")"), ("[", "]"), ("*", "*")][rng.below(4)]
    text.add(open)
    for at in 0..length {
      if at > 0 {
        text.add(pick(edit rng, [", ", "; ", ";\n", " and ", " or ", ", and also "]))
      }

      text.add(pick(edit rng, ["Gen 1:1", "Ex. 2", "Rashi on Gen 1:2-3", "Obad. v. 3"]))
      expected.push(is_aside)
    }

    text.add(close + pick(edit rng, [". ", " says so. ", "\n\n", "\r\n\r\n"]))
  }

  expect (text, citations.scan(samples.tanakh(), text).citations.map(it => it.is_aside))
    == (text, expected)
}

// What the text cites, with a "cf." before each aside.
fn read(text: Str) -> Text {
  found = citations.scan(samples.tanakh(), text)
  expect found.problems.is_empty()
  found.citations.map(it => if it.is_aside { "cf. {it.written}" } else { it.written }).join(" | ")
}

test "an aside takes in brackets and alternatives, and ends with its sentence or paragraph" {
  expect read("Gen 1:3. See also Ex 1:1, 2; Amos 1:1 and Ezra 1:1.")
    == "Gen 1:3 | cf. Ex 1:1 | cf. 2 | cf. Amos 1:1 | cf. Ezra 1:1"
  expect read("Ex 1:1 is my subject, but cf. (Gen 1:3).") == "Ex 1:1 | cf. Gen 1:3"
  expect read("Ex 1:1 is my subject. See also Ex 2:1 or Gen 1:3.")
    == "Ex 1:1 | cf. Ex 2:1 | cf. Gen 1:3"
  expect read(each("Cf. Ex 1:1. But Gen 1:3 differs.", "Cf. Ex 1:1\n\nGen 1:3 is my subject."))
    == "cf. Ex 1:1 | Gen 1:3"
}

test "the number of a list's line is never a chapter or a verse" {
  line = each("Gen 1:1,", "Gen 1:1;", "Gen 1:1 to", "Gen 1:1-", "Gen 1:1 in Ex chapter")
  expect read("See also:\n1. {line}\n{each("2.", "2)", "99.")} Ex 2") == "cf. Gen 1:1 | cf. Ex 2"
}

test "a star that begins a line is a bullet, unless it begins italics" {
  expect read("See also:\n*Gen 1:1\n*Gen 1:3\n*Ex* 2 matters too.")
    == "cf. Gen 1:1 | cf. Gen 1:3 | Ex* 2"
}

test "a list in brackets ends with them, and not with the bracket of its number" {
  expect read("Ex 1 (see also:\n1) Gen 1:1\n2) Gen 1:3) leads to Ex 2")
    == "Ex 1 | cf. Gen 1:1 | cf. Gen 1:3 | Ex 2"
}

test "a blank line ends an aside, unless it's just after a heading" {
  expect read("{each("(cf.", "See also")} Gen 1:1:\n\nEx 2") == "cf. Gen 1:1 | Ex 2"
  expect read("Sad :(\n\nSome, e.g. Gen 1:1, lead to Ex 2") == "cf. Gen 1:1 | Ex 2"
  expect read("See also:\n\nGen 1:1; Gen 1:3 but mainly Ex 2") == "cf. Gen 1:1 | cf. Gen 1:3 | Ex 2"
}

test "a sentence ends where README.md guesses that it does" {
  expect read("See also Gen. Rab. 2:1, etc., and Gen 1:26ff. and Ex 1. 2 Sam 3 is next")
    == "cf. Gen. Rab. 2:1 | cf. Gen 1:26ff. | cf. Ex 1 | 2 Sam 3"
  expect read("See also Sanh. 2a; Gen 1:1") == "Gen 1:1"
  expect read("Ex 2\nSee also Berakhot 2a; Gen 1:1") == "Ex 2 | Gen 1:1"
}
