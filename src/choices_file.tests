import system { FakeDisk, FakeLog }
import tasks
import ./datum { Shift }
import ./helpers { day, sample_gaugings }

with Fs, Disk = FakeDisk.new(), Log = FakeLog.new()

test "a save that failed halfway isn't later taken for another program's" {
  run_as_written()
  var (file, rating) = open("choices.json", sample_gaugings())
  for index, good_syncs in [each(0, 1), each(0, 1)] {
    rating.toggle(index)
    Fs.syncs_before_failure = good_syncs
    expect file.save("choices.json", rating) fails io.Error { .. }
  }

  // The file may hold a failed save, so going back to the first choices needs a save too.
  rating.toggle_each(Set.of([0, 1]))
  expect file.is_behind(rating)
  Fs.syncs_before_failure = none
  file.save("choices.json", rating)
  expect not file.is_behind(rating) and open("choices.json", sample_gaugings()).1 == rating
}

test "of three saves at once, just one succeeds, and the file holds that one" {
  opened = open("choices.json", sample_gaugings())
  were_saved = simulate(only: [], () => tasks.map_index(3, index => {
    var (file, rating) = copy opened
    rating.toggle(index)
    file.save("choices.json", rating) catch _ { return false }
    true
  }))

  expect were_saved.count(was_saved => was_saved) == 1
  expect open("choices.json", sample_gaugings()).1.selected[..3] == were_saved
}

type Step =
  | toggle(SampleIndex)
  | shift(FewMillimetres)
  | remove_shift
  | toggle_break(FewMillimetres)
  | save
  | reopen

type SampleIndex = Int where 0 <= it < 5
type FewMillimetres = Int where 1 <= it <= 2

test "the file is behind just when the next session would start differently" (steps: [Step; 12]) {
  run_as_written()
  var (file, rating) = open("choices.json", sample_gaugings())
  var last_saved = copy rating
  for step in steps {
    match step {
      :toggle(index) => rating.toggle(index)
      :shift(millimetres) => rating.add_shift(Shift { from: day("2025-01-01"), millimetres })
      :remove_shift => if not rating.shifts.is_empty() { rating.remove_shift(0) }
      :toggle_break(millimetres) => {
        stage = gauging.RecordedStage(gauging.Metres.units(millimetres))
        if rating.breaks.find(stage) is some(at) {
          rating.remove_break(Size(at))
        } else if rating.breaks.size < 3 {
          rating.add_break(stage)
        }
      }
      :save => {
        file.save("choices.json", rating)
        last_saved = rating
      }
      :reopen => (file, rating) = open("choices.json", sample_gaugings())
    }

    expect file.is_behind(rating) == (rating != last_saved)
    expect open("choices.json", sample_gaugings()).1 == last_saved
  }
}

// A session has a CSV file of its own, with any number of copies of each of two gaugings.
type Session { copies: [Copies; 2], toggled: [Bool; 6] }
type Copies = Int where 0 <= it <= 3

fn selected_copies(rating: Rating, gauging: Gauging) -> Int {
  Choices.of(rating, []).selected.count(other => other == gauging)
}

test "whatever rows the CSV file has had, reopening it gives the selection that was saved" (
  sessions: [Session; 4],
) {
  run_as_written()
  kinds = sample_gaugings()
  for session in sessions {
    rows = List.filled(session.copies[0], kinds[0]) + List.filled(session.copies[1], kinds[1])
    var (file, rating) = open("choices.json", rows)
    for index in 0..rows.size {
      if session.toggled[index] { rating.toggle(index) }
    }

    file.save("choices.json", rating)
    reopened = open("choices.json", rows).1
    for kind in kinds {
      expect selected_copies(reopened, kind) == selected_copies(rating, kind)
    }
  }
}

test "a session on the wrong CSV file loses nothing, even if it saves" {
  run_as_written()
  var (file, rating) = open("choices.json", sample_gaugings())
  rating.toggle_each(Set.of([0, 2, 4]))
  file.save("choices.json", rating)

  other_river = [Gauging { ..sample_gaugings()[0], site: "Elsewhere" }]
  var (wrong_file, wrong_rating) = open("choices.json", other_river)
  wrong_rating.toggle(0)
  wrong_file.save("choices.json", wrong_rating)
  expect open("choices.json", sample_gaugings()).1 == rating
}

test "what another program wrote is never overwritten, however often the save is tried" {
  run_as_written()
  var (file, rating) = open("choices.json", sample_gaugings())
  if each(false, true) { file.save("choices.json", rating) }
  if each(false, true) { (file, rating) = open("choices.json", sample_gaugings()) }

  theirs = each("", `{"selected":[],"datum_shifts":[]}`)
  Fs.files["choices.json"] = copy theirs.bytes
  for index in 0..2 {
    rating.toggle(index)
    expect file.save("choices.json", rating) fails ChangedElsewhere {}
    expect Fs.files["choices.json"] == theirs and file.is_behind(rating)
  }
}

test "a file that may not be read isn't taken for a missing one" {
  run_as_written()
  Fs.files["choices.json"] = []
  Fs.denied = ["choices.json"]
  expect open("choices.json", sample_gaugings()) fails io.Error { reason: :denied, .. }
}
