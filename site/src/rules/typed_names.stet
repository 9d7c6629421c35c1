// Matches the names that she types into a claim with the study's methods or datasets. Two names are
// the same if they differ only in the case of A to Z.
import text_search
import unicode

// `offered` are the names that a field lists. She can also type any of `all`, which is each name in
// the study, and saving the claim then says what's wrong with it.
pub data Names { offered: List<Text>, all: List<Text> }

pub spec fn is_among(name: Text, names: [Text]) -> Bool {
  any each in names { each.lower_ascii() == name.lower_ascii() }
}

pub spec fn are_different(names: [Text]) -> Bool {
  every i, name in names { not is_among(name, names[..i]) }
}

// Each name once, as it's first spelled.
pub fn distinct(names: [Text]) -> List<Text> {
  claim every name in names { is_among(name, result) }
  claim every name in result { names.has(name) }
  claim are_different(result)

  var found = List<Text>()
  for name in names {
    if not found.any(it => it.equals_no_case_ascii(name)) { found.push(name) }
  }

  found
}

// Another metric's results may have other capitals, so the spelling that's on offer comes first.
fn Names.spelling_of(self, name: Str) -> Text? {
  @offered.first_where(it => it.equals_no_case_ascii(name))
    else @all.first_where(it => it.equals_no_case_ascii(name))
}

// The name that she has typed in full.
pub fn Names.in_full(self, typed: Str) -> Text? {
  spec wanted = unicode.trim(typed).lower_ascii()
  claim if result is some(name) { name.lower_ascii() == wanted }
  claim (result is none)
    == (wanted.is_empty() or every name in @offered + @all { name.lower_ascii() != wanted })

  trimmed = unicode.trim(typed)
  if trimmed.is_empty() { return none }
  @spelling_of(trimmed)
}

// What a field lists as she types. Enter takes the first, so that's the name that she has typed in
// full, even if it isn't on offer.
pub fn Names.matching(self, typed: Str) -> List<Text> {
  claim if @in_full(typed) is some(name) { result.first() == name }

  matching = @offered.filter(name => text_search.contains(name, typed))
  whole = @in_full(typed) else return matching
  [whole] + matching.filter(name => not name.equals_no_case_ascii(whole))
}

// Each name that she entered, once, and spelled as her results have it if they do.
pub fn Names.chosen(self, entered: [Text]) -> List<Text> {
  claim every name in entered { is_among(name, result) }
  claim every name in result { is_among(name, entered) }
  claim are_different(result)

  distinct(entered.map(name => @spelling_of(name) else name))
}
