import ./helpers { day, sample_gaugings }

fn choices_of(toggled: [Size]) -> Choices {
  var rating = Rating.new(sample_gaugings())
  for index in toggled { rating.toggle(index) }
  Choices.of(rating, [])
}

test "saved choices bring back the same rating" (rows: List<(Gauging, Bool)>, shifts: List<Shift>) {
  gaugings = rows.map(row => row.0)
  before = Rating.with_choices(gaugings, rows.map(row => row.1), shifts)
  after = Choices.from_json(Choices.of(before, []).to_json()).restore(gaugings)
  expect after.missing.is_empty() and after.rating.shifts == shifts

  // Identical rows can't be told apart, so this counts them.
  for gauging in gaugings {
    expect Choices.of(after.rating, []).selected.count(other => other == gauging)
      == rows.count(row => row == (gauging, true))
  }
}

test "a new row starts unselected, and doesn't disturb the selection" {
  var gaugings = sample_gaugings()
  gaugings.insert(0, Gauging { ..gaugings[0], date: day("2023-01-01") })
  expect choices_of([0, 2]).restore(gaugings).rating.selected
    == [false, true, false, true, false, false]
}

test "one saved gauging selects only one of two identical rows" {
  first = sample_gaugings()[0]
  expect choices_of([0]).restore([first, first]).rating.selected == [true, false]
}

test "a gauging that was corrected is left out of the fit, but not forgotten" {
  var gaugings = sample_gaugings()
  gaugings[2].discharge = 41.0
  restored = choices_of([0, 2]).restore(gaugings)
  expect restored.rating.selected == [true, false, false, false, false]
  expect restored.missing == [sample_gaugings()[2]]
  expect Choices.of(restored.rating, restored.missing) == choices_of([0, 2])
}

// The claims on `restore` rely on `identity`, so they can't tell if it leaves a value out.
test "a row that differs in any one value isn't taken for the saved gauging" {
  saved = sample_gaugings()[0]
  other = each(
    Gauging { ..saved, site: "Mill bridge" },
    Gauging { ..saved, party: "Reed" },
    Gauging { ..saved, date: day("2024-01-16") },
    Gauging { ..saved, stage: 0.701 },
    Gauging { ..saved, discharge: 2.500001 },
  )
  expect choices_of([0]).restore([other, saved]).rating.selected == [false, true]
}

test "other JSON isn't taken for empty choices" {
  expect Choices.from_json(each("", `{}`, `{"name":"x"}`)) fails json.Error { .. }
}

test "saved choices bring back the breaks" (breaks: Breaks) {
  before = Rating.with_choices(sample_gaugings(), List.filled(5, true), [], breaks)
  expect Choices.from_json(Choices.of(before, []).to_json()).restore(sample_gaugings()).rating
    == before
}

test "a file from before there were breaks opens with none, and is written as it was" {
  earlier = """
    \{
      "selected": [],
      "datum_shifts": [
        \{
          "from": "2025-01-01",
          "millimetres": 60
        }
      ]
    }
    """
  rating = Choices.from_json(earlier).restore(sample_gaugings()).rating
  expect rating.breaks.is_empty() and Choices.of(rating, []).to_json() == "{earlier}\n"
}

fn json_with_breaks(stages: Str) -> Text {
  `{"selected":[],"datum_shifts":[],"breaks":[STAGES]}`.replace("STAGES", stages)
}

test "a file with breaks that couldn't have been entered is refused" {
  expect Choices.from_json(json_with_breaks("-1,0,1.001")).breaks is some(breaks)
    and breaks.size == 3
  stages = each("1,2,3,4", "2,1", "1,1", "1.2345", "1000000.001")
  expect Choices.from_json(json_with_breaks(stages)) fails json.Error { .. }
}
