// The file that keeps the choices between sessions.
import io
import ./choices { Choices, Restored }
import ./gauging { Gauging }
import ./rating { Rating }

pub type ChoicesFile {
  // The selected gaugings that the CSV file no longer lists.
  pub readonly missing: List<Gauging>,
  // What the file held when it was last read or saved, or none if there was no file.
  contents: List<u8>?,
  // What the last save wrote, unless it succeeded. One that failed may still have reached the disk.
  unconfirmed: List<u8>? = none,
  // The rating when the file was last read or saved. Its gaugings are shared, and not copied.
  saved: Rating,
}

pub data ChangedElsewhere {}

ChangedElsewhere is Shown {
  fn text(self) -> LogLine { "another program has changed the choices file" }
}

// Returns the rating that the saved choices give. With no file, nothing is selected yet.
pub fn open(path: Path, take gaugings: List<Gauging>) -> (ChoicesFile, Rating) {
  claim if succeeds { identical(result.1.gaugings.value, old gaugings) }

  contents = read_if_present(path)
  Restored { rating, missing } = if contents is some(bytes) {
    Choices.from_json(bytes).restore(gaugings)
  } else {
    Restored { rating: Rating.new(gaugings), missing: [] }
  }

  (ChoicesFile { missing, contents, saved: rating }, rating)
}

fn read_if_present(path: Path) -> List<u8>? {
  io.read(path) catch io.Error { reason: :missing, .. } { return none }
}

pub fn ChoicesFile.is_behind(self, rating: Rating) -> Bool {
  @unconfirmed is not none or not rating.has_choices_of(@saved)
}

pub fn ChoicesFile.json_for(self, rating: Rating) -> Text { Choices.of(rating, @missing).to_json() }

// Refuses to overwrite what another program has saved, such as a second picker.
pub fn ChoicesFile.save(edit self, path: Path, rating: Rating) {
  wanted = @json_for(rating).into_bytes()
  io.update(path, wait: 2s, current => {
    if current is some(bytes) {
      if @contents != bytes and @unconfirmed != bytes { fail ChangedElsewhere {} }
      @contents = bytes
    }

    @unconfirmed = wanted
    wanted
  })

  (@contents, @unconfirmed, @saved) = (wanted, none, rating)
}
