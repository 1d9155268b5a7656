// An input file is a list of clauses, one to a line, as in "[Art. 4] raise 3% on 2027-07-01".
import unicode

pub type Source = current | offer | guarantee | roster

pub data ClauseId { source: Source, line_number: Int }

// `label` is the name that the agreement gives it, and `wording` is the rest of the line.
pub data Clause { id: ClauseId, label: Text, wording: Text }

// A mistake in an input file.
pub data Problem { source: Source, line_number: Int?, message: Text }

pub fn ClauseId.problem(self, message: Str) -> Problem {
  Problem { source: @source, line_number: @line_number, message }
}

pub fn Clause.citation(self) -> Text { "{@id.source.name} [{@label}] {@wording}" }

pub fn split(text: Str, source: Source) -> List<Clause> {
  var found = List<Clause>()
  for index, line in text.trim_prefix("\u{feff}").lines() {
    id = ClauseId { source, line_number: index + 1 }
    if line.has('\r') { fail id.problem("lines have to end with LF or CR LF") }
    content = without_comment(line)
    if not content.is_empty() { found.push(labeled(content, id)) }
  }

  found
}

// A # inside a line only starts a comment if it stands alone, so a grade can be called "Clerk #2".
// Text that's pasted from a document often has no-break spaces.
fn without_comment(line: Str) -> Text {
  spaced = line.replace("\u{a0}", " ")
  if unicode.trim(spaced).starts_with("#") { return "" }
  words = spaced.words().list()
  words[..words.find("#") else words.size].join(" ")
}

fn labeled(content: Str, id: ClauseId) -> Clause {
  // Clauses are quoted in the report, where such a character could hide a finding.
  if content.char_list().any(char => char.is_unsafe_to_print()) {
    fail id.problem("there's a control character in this line")
  }

  rest = content.strip_prefix("[")
    else return Clause { id, label: "line {id.line_number}", wording: content }
  (label, some(wording)) = rest.cut(']') else fail id.problem("the label has no closing ]")
  Clause { id, label: label.trim(), wording: wording.trim() }
}
