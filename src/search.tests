import ./helpers { brook_gaugings, sample_gaugings }

fn found_in(gaugings: [Gauging], typed: Str) -> List<Size> {
  Query.new(typed, gaugings).find(gaugings)
}

fn found(typed: Str) -> List<Size> { found_in(sample_gaugings(), typed) }

test "with nothing typed, every gauging is found in date order" {
  expect found(each("", "  ")) == [0, 1, 2, 3, 4]
}

test "a site or a party is found by some of its letters, in any case and without accents" {
  expect found("mbr") == [0, 2]
  expect found("OKAF") == [1, 2]
  expect found(each("muller", "MÜLLER")) == [3]
}

test "a straight apostrophe and a curly one find each other" {
  expect found_in(brook_gaugings(), each("o'neil", "o’neil", "o‘neil")) == [2, 3]
}

test "digits find only the dates that have them side by side" {
  expect found("2025") == [3, 4]
  expect found("2024-1") == [2]
  expect found("-05-") == [1]
}

test "every fragment has to match, in any order, and each within one field" {
  expect found(each("reid 2024 mill", "mill reid")) == [0]
  expect found(each("ford okafor", "fordreid")).is_empty()
}

test "any kind of space separates fragments" {
  space = each("\u{a0}", "\u{202f}", "\u{3000}")
  expect found("mill{space}2024-11{space}") == [2]
}

test "the best match comes first" { expect found("for") == [4, 1, 2] }

test "every fragment counts toward the best match, whichever is typed last" {
  expect found(each("for 202", "202 for")) == [4, 1, 2]
}

test "digits are found in a site or a party too" {
  first = sample_gaugings()[0]
  gaugings = [Gauging { ..first, site: "Weir 37" }, first, Gauging { ..first, party: "Crew 37" }]
  expect found_in(gaugings, "37") == [0, 2]
}

test "a word and a number find just the site or party that has both" {
  expect found_in(brook_gaugings(), "site 2") == [1, 3]
  expect found_in(brook_gaugings(), each("site 1", "team 2")) == [0]
  expect found_in(brook_gaugings(), "site 2 2025") == [3]
}

test "a number that no name holds, or that follows no word, is found anywhere" {
  expect found_in(brook_gaugings(), "site 2025") == [3, 4]
  expect found_in(brook_gaugings(), "site 22") == [2]
  expect found_in(brook_gaugings(), "2") == [0, 1, 2, 3, 4]
}

test "a number belongs to its word even if the other words then leave nothing" {
  expect found_in(brook_gaugings(), "site 12 2025").is_empty()
  expect found_in(brook_gaugings(), "2024 site 3").is_empty()
}

// With so few characters, words often match.
table Symbol | written: Str | plain: Char {
  small_a    | "a"          | 'a'
  capital_a  | "A"          | 'a'
  accented_a | "Ä"          | 'a'
  small_b    | "b"          | 'b'
  two        | "2"          | '2'
  five       | "5"          | '5'
  hyphen     | "-"          | '-'
}

type Word = List<Symbol> where 1 <= it.size <= 3
type Name = [Symbol; 5]

fn written(symbols: [Symbol]) -> Text { symbols.map(symbol => symbol.written).join("") }
fn plain(symbols: [Symbol]) -> Text { symbols.map(symbol => "{symbol.plain}").join("") }

fn is_plainly_numeric(word: Str) -> Bool { word.trim_chars(ascii_set("0123456789-")).is_empty() }

fn plainly_matches(word: Str, field: Str) -> Bool {
  if is_plainly_numeric(word) { return field.contains(word) }
  var matched = 0
  for byte in field.bytes {
    if word.get(matched) == byte { matched += 1 }
  }

  matched == word.size
}

fn plainly_holds(name: Str, number: Str) -> Bool {
  name.split_in(ascii_set_where(byte => byte is not '0'..='9')).has(number)
}

// Compares a search with the rules in README.md. Each row has a site and a party.
fn expect_plain_search(rows: [(Name, Name)], words: [Word]) {
  first = sample_gaugings()[0]
  gaugings =
    rows.map(((site, party)) => Gauging { ..first, site: written(site), party: written(party) })
  names = rows.map(((site, party)) => [plain(site), plain(party)])
  typed = words.map(word => plain(word))
  var expected = names.map(([site, party]) => typed.all(word => {
    [site, party, "{first.date}"].any(field => plainly_matches(word, field))
  }))

  for at in 1..typed.size {
    (word, number) = (typed[at - 1], typed[at])
    if is_plainly_numeric(word) { continue }
    has_pair = names.map(pair => {
      pair.any(name => plainly_matches(word, name) and plainly_holds(name, number))
    })

    for index, is_named in has_pair {
      if has_pair.has(true) and not is_named { expected[index] = false }
    }
  }

  indexes = found_in(gaugings, words.map(word => written(word)).join(" "))
  for index, is_expected in expected { expect indexes.has(index) == is_expected }
}

test "a search finds just the gaugings that a plain one does" (
  names: [(Name, Name); 6],
  words: [Word; 2],
) {
  expect_plain_search(names, words)
}

// Words of any symbols are seldom a number that a name holds.
test "a number finds just what a plain search does, before or after any word" (
  names: [(Name, Name); 6],
  symbols: [Symbol; 2],
) {
  (word, other): (Word, Word) = ([symbols[0]], [symbols[1]])
  number: Word = each([:two], [:five], [:two, :five], [:two, :two])
  expect_plain_search(names, [word, number])
  expect_plain_search(names, [number, word])
  expect_plain_search(names, [word, other, number])
  expect_plain_search(names, [word, number, other])
  expect_plain_search(names, [word, number, other, [:five]])
}

test "the characters that matched are known" {
  expect Query.new("mb 05", []).match_offsets("Mill Bridge") == [0, 5]
  expect Query.new("mb 05", []).match_offsets("2024-05-20") == [5, 6]
}

test "a word and its number are marked only in a name that has both" {
  site = "Site 12, bay 2"
  query = Query.new("si 2", [Gauging { ..sample_gaugings()[0], site }])
  expect query.match_offsets(site) == [0, 1, 13]
  expect query.match_offsets(each("Site 12", "Team 2", "2024-02-02")).is_empty()
}

table Apostrophe | written: Str {
  straight       | "'"
  opening        | "‘"
  closing        | "’"
}

// Returns which characters are marked, by their positions among the name's characters.
fn marked_characters(query: Query, name: Str) -> List<Int> {
  query.match_offsets(name).map(offset => name[..offset].char_count())
}

test "the kind of apostrophe changes neither what's found, nor its order, nor what's marked" (
  parts: [(Word, Apostrophe, Symbol, Apostrophe, Symbol); 6],
  symbol: Symbol,
  typed: Apostrophe,
) {
  first = sample_gaugings()[0]
  sites = parts.map(((a, b, c, d, e)) => "{written(a)}{b.written}{c.written}{d.written}{e.written}")
  plain_sites = parts.map(((a, _, c, _, e)) => "{written(a)}'{c.written}'{e.written}")
  gaugings = sites.map(site => Gauging { ..first, site })
  plain_gaugings = plain_sites.map(site => Gauging { ..first, site })

  after = each("", " 2")
  query = Query.new("{typed.written}{symbol.written}{after}", gaugings)
  plain_query = Query.new("'{symbol.written}{after}", plain_gaugings)
  expect query.find(gaugings) == plain_query.find(plain_gaugings)
  for at, site in sites {
    expect marked_characters(query, site) == marked_characters(plain_query, plain_sites[at])
  }
}

test "whatever is typed, no gauging is found twice" (typed: Text) {
  indexes = found(typed)
  expect Set.of(indexes).size == indexes.size and indexes.all(index => index < 5)
}
