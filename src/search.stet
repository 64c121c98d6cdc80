// Finds gaugings from typed fragments of their site, party or date.
import unicode
import extra/fuzzy
import ./gauging { Gauging }

pub type Query { fragments: List<Fragment> }

type Fragment =
  | letters(Letters)
  // Digits are matched exactly, since as scattered characters 2025 would also find 2024-05-20.
  | digits(Text)
  // A word and the number after it, such as "site 2", which one site or party has to match.
  | numbered_name(Letters, Text)

// Whether a number belongs to the word before it depends on the names in the whole file.
pub fn Query.new(typed: Str, gaugings: [Gauging]) -> Query {
  var fragments = List<Fragment>()

  // A capital would make a fuzzy query heed case.
  for word in unicode.words(unicode.lower(typed)) {
    if fragments.last() is some(:letters(letters)) and word.bytes.all(byte => byte.is_digit()) {
      pair = Fragment.numbered_name(letters, word)
      if gaugings.any(gauging => pair.best_score([gauging.site, gauging.party]) is not none) {
        fragments[fragments.size - 1] = pair
        continue
      }
    }

    fragments.push(Fragment.new(word))
  }

  Query { fragments }
}

fn Fragment.new(word: Str) -> Fragment {
  is_numeric = word.bytes.all(byte => byte.is_digit() or byte == '-')
  if is_numeric { :digits(word) } else { :letters(Letters.new(word)) }
}

// Returns the indexes of the gaugings that match every fragment, with the best first. Ties keep
// their order.
pub fn Query.find(self, gaugings: [Gauging]) -> List<Size> {
  claim every index in result { index < gaugings.size }
  claim every index, gauging in gaugings { result.has(index) == (@score(gauging) is not none) }
  claim result.all_distinct(index => index)

  var scored = List<(Size, Int)>()
  for index, gauging in gaugings {
    // The list has only matches, and every match so far.
    invariant every entry in scored { entry.0 < index and @score(gaugings[entry.0]) is not none }
    invariant scored.all_distinct(entry => entry.0)
    invariant every at in 0..index {
      if @score(gaugings[at]) is not none {
        any entry in scored { entry.0 == at }
      }
    }

    if @score(gauging) is some(score) { scored.push((index, score)) }
  }

  scored.sort_by_int(((_, score)) => -score)
  scored.map(((index, _)) => index)
}

// A fragment has to match within one field, so that it can't begin in a site and end in a party.
fn Query.score(self, gauging: Gauging) -> Int? {
  date = "{gauging.date}"
  fields: [Str; 3] = [gauging.site, gauging.party, date]
  var total = 0
  for fragment in @fragments {
    total += try fragment.best_score(
      if fragment is :numbered_name(..) { fields[..2] } else { fields[..] }
    )
  }

  total
}

fn Fragment.best_score(self, fields: [Str]) -> Int? {
  fields.filter_map(field => @score(field)).max()
}

fn Fragment.score(self, field: Str) -> Int? {
  match self {
    :letters(letters) => letters.score(field)
    :digits(digits) => if field.contains(digits) { 0 } else { none }
    :numbered_name(letters, number) => {
      _ = try find_number(field, number)
      letters.score(field)
    }
  }
}

// Returns where the name first has this number with no other digit beside it.
fn find_number(name: Str, number: Str) -> Int? {
  var start = 0
  for run in name.bytes.chunks_by(byte => byte.is_digit()) {
    if run == number.bytes { return start }
    start += run.size
  }

  none
}

// Returns the byte offsets of the field's characters that match a fragment.
pub fn Query.match_offsets(self, field: Str) -> List<Size> {
  @fragments.flat_map(fragment => fragment.match_offsets(field))
}

fn Fragment.match_offsets(self, field: Str) -> List<Size> {
  match self {
    :letters(letters) => letters.match_offsets(field)
    :digits(digits) => offsets_from(field.find_bytes(digits) else return [], digits.size)
    :numbered_name(letters, number) => {
      start = find_number(field, number) else return []
      if letters.score(field) is none { return [] }
      letters.match_offsets(field) + offsets_from(start, number.size)
    }
  }
}

fn offsets_from(start: Int, count: Size) -> List<Size> {
  List.filled_by(count, at => Size(start + at))
}

// A word that matches its letters in order, and takes any apostrophe for any other.
type Letters { query: fuzzy.Query }

fn Letters.new(word: Str) -> Letters { Letters { query: fuzzy.query(straightened(word)) } }

fn Letters.score(self, field: Str) -> Int? {
  // This runs on every field at every key, and most of them needn't be copied.
  if field.is_ascii() { @query.score(field) } else { @query.score(straightened(field)) }
}

// A curly apostrophe has more bytes than a straight one, so each offset is moved back to the field.
fn Letters.match_offsets(self, field: Str) -> List<Size> {
  straight = straightened(field)
  @query.match_offsets(straight).map(at => field.first_chars(straight[..at].char_count()).size)
}

fn straightened(text: Str) -> Text { text.replace("‘", "'").replace("’", "'") }
