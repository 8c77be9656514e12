// Reads the citations in a request's fields, and collects all that has to go back for correction.
import json { Json }
import server/http { Response }
import ./citations { Citation }
import ./library { Library, Passage }
import ./mistakes { Mistake, Problem }

data Correction is Json { field: Text, written: Text, at: Int, code: Mistake, message: Text }
data Refusal is Json { error: Text, message: Text, corrections: List<Correction> }

pub type Corrections { found: List<Correction> = [] }

pub fn Corrections.new() -> Corrections { Corrections {} }

fn Corrections.add(edit self, field: Str, problem: Problem) {
  Problem { written, at, code, message } = problem
  @found.push(Correction { field, written, at, code, message })
}

// Returns the good citations in some prose.
pub fn Corrections.citations_in(
  edit self,
  tables: Library,
  field: Str,
  text: Str,
) -> List<Citation> {
  claim @found.size > old @found.size or citations.has_no_mistake(tables, text)
  claim @found.size == old @found.size or not citations.has_no_mistake(tables, text)

  scan = citations.scan(tables, text)
  for problem in scan.problems { @add(field, problem) }
  scan.citations
}

// Returns the good passages in a list of them, which are verses unless a commentary is given.
pub fn Corrections.passages_in(
  edit self,
  tables: Library,
  field: Str,
  text: Str,
  commentary: Text? = none,
) -> List<Passage> {
  scan = citations.scan_list(tables, text, commentary)
  for problem in scan.problems { @add(field, problem) }
  scan.citations.map(citation => citation.passage)
}

// Returns none if there's nothing to correct.
pub fn Corrections.refusal(self) -> Response? {
  if @found.is_empty() { return none }
  message = "Nothing was saved. Correct these citations and send it again."
  http.json(422, json.encode(Refusal { error: "bad_citation", message, corrections: @found }))
}
