// Takes the LaTeX out of a table's source.

// These go along with all of the brackets that follow them.
const layout: List<Text> = [`\begin`, `\end`, `\caption`]

// These go, and what's in their braces stays.
const styling: List<Text> = [
  `\centering`,
  `\textbf`,
  `\mathbf`,
  `\underline`,
  `\textit`,
  `\textsc`,
  `\emph`,
  `{`,
  `}`,
  "$",
]

// Each row as plain text, with an & between its cells. As in LaTeX, several spaces count as one.
pub fn rows(source: Str) -> List<Text> {
  var plain = without_layout(source.lines().map(line => without_comment(line)).join(" "))
  plain = plain.replace(`_{\pm`, "±").replace(`\pm`, "±").replace(`\%`, "%")
  for command in styling { plain = plain.replace(command, "") }

  plain.split_text(`\\`).list().map(row => row.words().list().join(" "))
}

// A % just after a digit is taken for a percent sign whose backslash was left off.
fn without_comment(line: Str) -> Str {
  var is_escaped = false
  for at, byte in line.bytes {
    if byte == '%' and not is_escaped and not (at > 0 and line[at - 1].is_digit()) {
      return line[..at]
    }

    is_escaped = byte == '\\' and not is_escaped
  }

  line
}

const special = ascii_set(`\~`)

fn without_layout(text: Str) -> Text {
  var kept = "", rest = text
  while rest.bytes.find_in(special) is some(at) {
    kept += rest[..at]
    rest = rest[at..]
    if rest.strip_prefix("~") is some(next) {
      kept += " "
      rest = next
    } else if rest.strip_prefix(`\\`) is some(next) {
      // A row may end with the space to leave below it, as in \\[2pt] or \\*[2pt].
      kept += `\\`
      rest = after_length(next.strip_prefix("*") else next) else next
    } else if after_unprinted(rest) is some(next) {
      rest = next
    } else {
      // In \~n, the ~ is an accent.
      size = if rest.starts_with(`\~`) { 2 } else { 1 }
      kept += rest[..size]
      rest = rest[size..]
    }
  }

  kept + rest
}

const letters = ascii_set_where(c => c is 'a'..='z' | 'A'..='Z')

// What follows the command that the text begins with, and its arguments. It's none unless that's a
// command that goes along with them.
fn after_unprinted(text: Str) -> Str? {
  end = text.bytes.skip(1, letters)
  (name, rest) = (text[1..end], text[end..])
  unstarred = rest.strip_prefix("*") else rest
  match name {
    "toprule" | "midrule" | "bottomrule" | "hline" | "addlinespace" => after_length(rest) else rest
    "cmidrule" | "cline" => after_argument(rest).map(next => after_length(next) else next)
    "cite" | "citep" | "citet" | "label" | "vspace" => after_argument(unstarred)
    _ if layout.any(command => text.starts_with(command)) => after_groups(unstarred)
    else => none
  }
}

// What follows one argument in braces, and any options before it. Later brackets are a name's.
fn after_argument(text: Str) -> Str? {
  var rest = text.trim_start()
  while (after_group(rest, '[', ']') else after_group(rest, '(', ')')) is some(next) {
    rest = next.trim_start()
  }

  after_group(rest, '{', '}')
}

fn after_groups(text: Str) -> Str {
  var rest = text
  loop {
    rest = after_group(rest, '{', '}')
      else after_group(rest, '[', ']')
      else after_group(rest, '(', ')')
      else return rest
  }
}

// What follows a length in square brackets. It's none if the text begins otherwise, as with [CLS].
fn after_length(text: Str) -> Str? {
  start = text.trim_start()
  rest = try after_group(start, '[', ']')
  if is_length(start[1..start.size - rest.size - 1]) { rest } else { none }
}

const number_bytes = ascii_set("0123456789.,+- ")
const units: List<Text> = ["pt", "ex", "em", "mm", "cm", "in", "pc", "bp", "dd", "cc", "sp", "px"]

// As in 2pt, -.5 ex, 1em plus 2pt, \smallskipamount or 0.5\baselineskip.
fn is_length(text: Str) -> Bool {
  start = text.bytes.skip(0, number_bytes)
  (number, rest) = (text[..start], text[start..].lower_ascii())
  is_command = rest.starts_with(`\`)
  end = rest.bytes.skip(if is_command { 1 } else { 0 }, letters)
  (unit, more) = (rest[..end], rest[end..].trim())
  if unit == `\dimexpr` { return true }
  (is_command or (units.has(unit) and number.bytes.any(byte => byte.is_digit())))
    and (more.is_empty() or ["plus", "minus", "+", "-"].any(word => more.starts_with(word)))
}

// What follows the brackets that the text begins with. It's none if they aren't there or never
// close.
fn after_group(text: Str, open: u8, close: u8) -> Str? {
  if text.bytes.first() != open { return none }
  var depth = 0
  for at, byte in text.bytes {
    if byte == open { depth += 1 }
    if byte == close { depth -= 1 }
    if depth == 0 { return text[at + 1..] }
  }

  none
}
