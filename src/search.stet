// Finds gaugings from typed fragments of their site, party or date.
import unicode
import extra/fuzzy
import ./gauging { Gauging }

pub type Query { fragments: List<Fragment> }

// Digits are matched exactly, since as scattered characters 2025 would also find 2024-05-20.
type Fragment = letters(fuzzy.Query) | digits(Text)

pub fn Query.new(typed: Str) -> Query {
  // A capital would make a fuzzy query heed case.
  Query { fragments: unicode.words(unicode.lower(typed)).map(word => Fragment.new(word)) }
}

fn Fragment.new(word: Str) -> Fragment {
  is_numeric = word.bytes.all(byte => byte.is_digit() or byte == '-')
  if is_numeric { :digits(word) } else { :letters(fuzzy.query(word)) }
}

// Returns the indexes of the gaugings that match every fragment, with the best first. Ties keep
// their order.
pub fn Query.find(self, gaugings: [Gauging]) -> List<Size> {
  claim every index in result { index < gaugings.size }
  claim every index, gauging in gaugings { result.has(index) == (@score(gauging) is not none) }

  var scored = List<(Size, Int)>()
  for index, gauging in gaugings {
    invariant every entry in scored { entry.0 < index and @score(gaugings[entry.0]) is not none }
    invariant every at in 0..index {
      if @score(gaugings[at]) is not none {
        any entry in scored { entry.0 == at }
      }
    }

    if @score(gauging) is some(score) { scored.push((index, score)) }
  }

  scored.sort_by_int(((_, score)) => -score)
  scored.map(((index, _)) => index)
}

// A fragment has to match within one field, so that it can't begin in a site and end in a party.
fn Query.score(self, gauging: Gauging) -> Int? {
  date = "{gauging.date}"
  fields: [Str; 3] = [gauging.site, gauging.party, date]
  var total = 0
  for fragment in @fragments {
    total += try fields.filter_map(field => fragment.score(field)).max()
  }

  total
}

fn Fragment.score(self, field: Str) -> Int? {
  match self {
    :letters(letters) => letters.score(field)
    :digits(digits) => if field.contains(digits) { 0 } else { none }
  }
}

// Returns the byte offsets of the field's characters that match a fragment.
pub fn Query.match_offsets(self, field: Str) -> List<Size> {
  @fragments.flat_map(fragment => fragment.match_offsets(field))
}

fn Fragment.match_offsets(self, field: Str) -> List<Size> {
  match self {
    :letters(letters) => letters.match_offsets(field)
    :digits(digits) => {
      start = field.find_bytes(digits) else return []
      List.filled_by(digits.size, at => Size(start + at))
    }
  }
}
