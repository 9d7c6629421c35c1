// Takes the LaTeX out of a table's source.

// A `:whole_name` has to match up to the first character that isn't a letter, so \cite isn't found
// in \citeauthor. A `:beginning` needn't, so \endhead is taken for \end.
type Matching = whole_name | beginning

// A command either goes along with its arguments, or is replaced and leaves them.
type Effect = goes_with(Arguments) | becomes(Text)

// A length is in square brackets, and may be left out.
type Arguments = length | one | one_and_length | all_brackets

data Command { source: Text, matching: Matching, effect: Effect }

fn goes(source: Str, matching: Matching, arguments: Arguments) -> Command {
  Command { source, matching, effect: :goes_with(arguments) }
}

// What's replaced always goes by its beginning, so \emphasis leaves "asis".
fn becomes(source: Str, printed: Str) -> Command {
  Command { source, matching: :beginning, effect: :becomes(printed) }
}

// All that's understood, apart from the punctuation % ~ & and \\. Any other command stays.
const commands: List<Command> = [
  goes(`\toprule`, :whole_name, :length),
  goes(`\midrule`, :whole_name, :length),
  goes(`\bottomrule`, :whole_name, :length),
  goes(`\hline`, :whole_name, :length),
  goes(`\addlinespace`, :whole_name, :length),
  goes(`\cmidrule`, :whole_name, :one_and_length),
  goes(`\cline`, :whole_name, :one_and_length),
  goes(`\cite`, :whole_name, :one),
  goes(`\citep`, :whole_name, :one),
  goes(`\citet`, :whole_name, :one),
  goes(`\label`, :whole_name, :one),
  goes(`\vspace`, :whole_name, :one),
  goes(`\begin`, :beginning, :all_brackets),
  goes(`\end`, :beginning, :all_brackets),
  goes(`\caption`, :beginning, :all_brackets),
  // These are replaced in this order, once those above have gone.
  becomes(`_{\pm`, "±"),
  becomes(`\pm`, "±"),
  becomes(`\%`, "%"),
  becomes(`\centering`, ""),
  becomes(`\textbf`, ""),
  becomes(`\mathbf`, ""),
  becomes(`\underline`, ""),
  becomes(`\textit`, ""),
  becomes(`\textsc`, ""),
  becomes(`\emph`, ""),
  becomes(`{`, ""),
  becomes(`}`, ""),
  becomes("$", ""),
]

// Each row as plain text, with an & between its cells. As in LaTeX, several spaces count as one.
pub fn rows(source: Str) -> List<Text> {
  var plain = without_unprinted(source.lines().map(line => without_comment(line)).join(" "))
  for command in commands {
    if command.effect is :becomes(printed) { plain = plain.replace(command.source, printed) }
  }

  plain.split_text(`\\`).list().map(row => row.words().list().join(" "))
}

// A % just after a digit is taken for a percent sign whose backslash was left off.
fn without_comment(line: Str) -> Str {
  var is_escaped = false
  for at, byte in line.bytes {
    if byte == '%' and not is_escaped and not (at > 0 and line[at - 1].is_digit()) {
      return line[..at]
    }

    is_escaped = byte == '\\' and not is_escaped
  }

  line
}

const special = ascii_set(`\~`)

fn without_unprinted(text: Str) -> Text {
  var kept = "", rest = text
  while rest.bytes.find_in(special) is some(at) {
    (printed, next) = read_special(rest[at..])
    kept += rest[..at]
    kept += printed
    rest = next
  }

  kept + rest
}

// What to keep for the \ or ~ that the text begins with, and the text that's left to read.
fn read_special(text: Str) -> (Str, Str) {
  // A tie is a space, but in \~n, the ~ is an accent.
  if text.strip_prefix("~") is some(rest) { return (" ", rest) }
  if text.strip_prefix(`\~`) is some(rest) { return (`\~`, rest) }

  // A row may end with the space to leave below it, as in \\[2pt] or \\*[2pt].
  if text.strip_prefix(`\\`) is some(rest) {
    return (`\\`, after_length(unstarred(rest)) else rest)
  }

  if after_command(text) is some(rest) { ("", rest) } else { (`\`, text[1..]) }
}

const letters = ascii_set_where(c => c is 'a'..='z' | 'A'..='Z')

// What follows the command that the text begins with, and its arguments. It's none unless that's a
// command that goes along with them.
fn after_command(text: Str) -> Str? {
  end = text.bytes.skip(1, letters)
  (name, rest) = (text[..end], text[end..])
  command = try commands.first_where(it => it.is_found_in(name))
  :goes_with(arguments) = command.effect else return none
  match arguments {
    :length => after_length(rest) else rest
    :one => after_argument(unstarred(rest))
    :one_and_length => after_argument(rest).map(next => after_length(next) else next)
    :all_brackets => after_groups(unstarred(rest))
  }
}

fn Command.is_found_in(self, name: Str) -> Bool {
  match @matching {
    :whole_name => name == @source
    :beginning => name.starts_with(@source)
  }
}

fn unstarred(text: Str) -> Str { text.strip_prefix("*") else text }

// What follows one argument in braces, and any options before it. Later brackets are a name's.
fn after_argument(text: Str) -> Str? {
  var rest = text.trim_start()
  while (after_group(rest, '[', ']') else after_group(rest, '(', ')')) is some(next) {
    rest = next.trim_start()
  }

  after_group(rest, '{', '}')
}

fn after_groups(text: Str) -> Str {
  var rest = text
  loop {
    rest = after_group(rest, '{', '}')
      else after_group(rest, '[', ']')
      else after_group(rest, '(', ')')
      else return rest
  }
}

// What follows a length in square brackets. It's none if the text begins otherwise, as with [CLS].
fn after_length(text: Str) -> Str? {
  start = text.trim_start()
  rest = try after_group(start, '[', ']')
  if is_length(start[1..start.size - rest.size - 1]) { rest } else { none }
}

const number_bytes = ascii_set("0123456789.,+- ")
const units: List<Text> = ["pt", "ex", "em", "mm", "cm", "in", "pc", "bp", "dd", "cc", "sp", "px"]

// As in 2pt, -.5 ex, 1em plus 2pt, \smallskipamount or 0.5\baselineskip.
fn is_length(text: Str) -> Bool {
  start = text.bytes.skip(0, number_bytes)
  (number, rest) = (text[..start], text[start..].lower_ascii())
  is_command = rest.starts_with(`\`)
  end = rest.bytes.skip(if is_command { 1 } else { 0 }, letters)
  (unit, more) = (rest[..end], rest[end..].trim())
  if unit == `\dimexpr` { return true }
  (is_command or (units.has(unit) and number.bytes.any(byte => byte.is_digit())))
    and (more.is_empty() or ["plus", "minus", "+", "-"].any(word => more.starts_with(word)))
}

// What follows the brackets that the text begins with. It's none if they aren't there or never
// close.
fn after_group(text: Str, open: u8, close: u8) -> Str? {
  if text.bytes.first() != open { return none }
  var depth = 0
  for at, byte in text.bytes {
    if byte == open { depth += 1 }
    if byte == close { depth -= 1 }
    if depth == 0 { return text[at + 1..] }
  }

  none
}
