import system { FakeDisk, FakeLog }
import tasks
import ./helpers { sample_gaugings }

with Fs, Disk = FakeDisk.new(), Log = FakeLog.new()

test "a save that failed halfway isn't later taken for another program's" {
  run_as_written()
  var (file, rating) = open("choices.json", sample_gaugings())
  for index, good_syncs in [each(0, 1), each(0, 1)] {
    rating.toggle(index)
    Fs.syncs_before_failure = good_syncs
    expect file.save("choices.json", rating) fails io.Error { .. }
  }

  // The file may hold a failed save, so going back to the first choices needs a save too.
  rating.toggle_each(Set.of([0, 1]))
  expect file.is_behind(rating)
  Fs.syncs_before_failure = none
  file.save("choices.json", rating)
  expect not file.is_behind(rating) and open("choices.json", sample_gaugings()).1 == rating
}

test "of three saves at once, just one succeeds, and the file holds that one" {
  opened = open("choices.json", sample_gaugings())
  were_saved = simulate(only: [], () => tasks.map_index(3, index => {
    var (file, rating) = copy opened
    rating.toggle(index)
    file.save("choices.json", rating) catch _ { return false }
    true
  }))

  expect were_saved.count(was_saved => was_saved) == 1
  expect open("choices.json", sample_gaugings()).1.selected[..3] == were_saved
}
