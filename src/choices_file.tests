import system { FakeDisk, FakeLog }
import tasks
import ./helpers { day, sample_gaugings }

with Fs, Disk = FakeDisk.new(), Log = FakeLog.new()

test "a save that failed halfway isn't later taken for another program's" {
  run_as_written()
  var (file, rating) = open("choices.json", sample_gaugings())
  for index, good_syncs in [each(0, 1), each(0, 1)] {
    rating.toggle(index)
    Fs.syncs_before_failure = good_syncs
    expect file.save("choices.json", rating) fails io.Error { .. }
  }

  // The file may hold a failed save, so going back to the first choices needs a save too.
  rating.toggle_each(Set.of([0, 1]))
  expect file.is_behind(rating)
  Fs.syncs_before_failure = none
  file.save("choices.json", rating)
  expect not file.is_behind(rating) and open("choices.json", sample_gaugings()).1 == rating
}

test "of three saves at once, just one succeeds, and the file holds that one" {
  opened = open("choices.json", sample_gaugings())
  were_saved = simulate(only: [], () => tasks.map_index(3, index => {
    var (file, rating) = copy opened
    rating.toggle(index)
    file.save("choices.json", rating) catch _ { return false }
    true
  }))

  expect were_saved.count(was_saved => was_saved) == 1
  expect open("choices.json", sample_gaugings()).1.selected[..3] == were_saved
}

type Step = toggle(SampleIndex) | shift(FewMillimetres) | remove_shift | save | reopen
type SampleIndex = Int where 0 <= it < 5
type FewMillimetres = Int where 1 <= it <= 2

test "the file is behind just when the next session would start differently" (steps: [Step; 12]) {
  run_as_written()
  var (file, rating) = open("choices.json", sample_gaugings())
  var last_saved = copy rating
  for step in steps {
    match step {
      :toggle(index) => rating.toggle(index)
      :shift(millimetres) => rating.add_shift(Shift { from: day("2025-01-01"), millimetres })
      :remove_shift => if not rating.shifts.is_empty() { rating.remove_shift(0) }
      :save => {
        file.save("choices.json", rating)
        last_saved = rating
      }
      :reopen => (file, rating) = open("choices.json", sample_gaugings())
    }

    expect file.is_behind(rating) == (rating != last_saved)
    expect open("choices.json", sample_gaugings()).1 == last_saved
  }
}

test "a session on the wrong CSV file loses nothing, even if it saves" {
  run_as_written()
  var (file, rating) = open("choices.json", sample_gaugings())
  rating.toggle_each(Set.of([0, 2, 4]))
  file.save("choices.json", rating)

  other_river = [Gauging { ..sample_gaugings()[0], site: "Elsewhere" }]
  var (wrong_file, wrong_rating) = open("choices.json", other_river)
  wrong_rating.toggle(0)
  wrong_file.save("choices.json", wrong_rating)
  expect open("choices.json", sample_gaugings()).1 == rating
}

test "what another program wrote is never overwritten, however often the save is tried" {
  run_as_written()
  var (file, rating) = open("choices.json", sample_gaugings())
  if each(false, true) { file.save("choices.json", rating) }
  if each(false, true) { (file, rating) = open("choices.json", sample_gaugings()) }

  theirs = each("", `{"selected":[],"datum_shifts":[]}`)
  Fs.files["choices.json"] = copy theirs.bytes
  for index in 0..2 {
    rating.toggle(index)
    expect file.save("choices.json", rating) fails ChangedElsewhere {}
    expect Fs.files["choices.json"] == theirs and file.is_behind(rating)
  }
}

test "a file that may not be read isn't taken for a missing one" {
  run_as_written()
  Fs.files["choices.json"] = []
  Fs.denied = ["choices.json"]
  expect open("choices.json", sample_gaugings()) fails io.Error { reason: :denied, .. }
}
