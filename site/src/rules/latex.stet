// Takes the LaTeX out of a table's source.

// These go along with their arguments.
const layout: List<Text> = [
  `\begin`,
  `\end`,
  `\caption`,
  `\label`,
  `\cmidrule`,
  `\cline`,
  `\addlinespace`,
  `\vspace`,
]

// These go, and what's in their braces stays.
const styling: List<Text> = [
  `\centering`,
  `\toprule`,
  `\midrule`,
  `\bottomrule`,
  `\hline`,
  `\textbf`,
  `\mathbf`,
  `\underline`,
  `\textit`,
  `\textsc`,
  `\emph`,
  `{`,
  `}`,
  "$",
]

// Each row as plain text, with an & between its cells.
pub fn rows(source: Str) -> List<Text> {
  var plain = without_layout(source.lines().map(line => without_comment(line)).join(" "))
  plain = plain.replace(`_{\pm`, "±").replace(`\pm`, "±").replace(`\%`, "%")
  for command in styling { plain = plain.replace(command, "") }

  plain.split_text(`\\`).list().map(row => Text(row))
}

// A % just after a digit is taken for a percent sign whose backslash was left off.
fn without_comment(line: Str) -> Str {
  var is_escaped = false
  for at, byte in line.bytes {
    if byte == '%' and not is_escaped and not (at > 0 and line[at - 1].is_digit()) {
      return line[..at]
    }

    is_escaped = byte == '\\' and not is_escaped
  }

  line
}

fn without_layout(text: Str) -> Text {
  var kept = "", rest = text
  while rest.find('\\') is some(at) {
    kept += rest[..at]
    rest = rest[at..]
    if layout.any(command => rest.starts_with(command)) {
      rest = after_command(rest)
    } else if rest.strip_prefix(`\\`) is some(next) {
      // A row may end with the space to leave below it, as in \\[2pt].
      kept += `\\`
      rest = after_group(next, '[', ']') else next
    } else {
      kept += rest[..1]
      rest = rest[1..]
    }
  }

  kept + rest
}

const command_letters = ascii_set_where(c => c is 'a'..='z' | 'A'..='Z' | '*')

// What follows the command that the text begins with, and its arguments.
fn after_command(text: Str) -> Str {
  var rest = text[text.bytes.skip(1, command_letters)..]
  loop {
    rest = after_group(rest, '{', '}')
      else after_group(rest, '[', ']')
      else after_group(rest, '(', ')')
      else return rest
  }
}

// What follows the brackets that the text begins with. It's none if they aren't there or never
// close.
fn after_group(text: Str, open: u8, close: u8) -> Str? {
  if text.bytes.first() != open { return none }
  var depth = 0
  for at, byte in text.bytes {
    if byte == open { depth += 1 }
    if byte == close { depth -= 1 }
    if depth == 0 { return text[at + 1..] }
  }

  none
}
