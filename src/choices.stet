// What the hydrographer decided, in the form that's saved between sessions.
import json { Json }
import time
import ./datum { Shift }
import ./gauging { Gauging }
import ./rating { Rating }

// A gauging is saved as it was recorded, and not by its position, so rows can be added to the CSV
// file or moved in it without changing what's selected.
pub data Choices { selected: List<Gauging>, datum_shifts: List<Shift> }

pub Choices is Json { is_saved = true }

// `missing` has the selected gaugings that the CSV file no longer lists.
pub data Restored { rating: Rating, missing: List<Gauging> }

// The missing gaugings stay selected, so that opening the wrong CSV file can't erase a selection.
pub fn Choices.of(rating: Rating, missing: [Gauging]) -> Choices {
  var selected = List<Gauging>()
  for index, gauging in rating.gaugings.value {
    if rating.selected[index] { selected.push(gauging) }
  }

  selected.extend(missing)
  Choices { selected, datum_shifts: rating.shifts }
}

pub fn Choices.restore(self, take gaugings: List<Gauging>) -> Restored {
  // Rows can be identical, so each saved gauging claims just one of them.
  var unclaimed = Map<Identity, List<Size>>()
  for index, gauging in reverse gaugings {
    unclaimed.get_or_insert(identity(gauging), []).push(index)
  }

  var selected = List.filled(gaugings.size, false), missing = List<Gauging>()
  for gauging in @selected {
    if edit unclaimed.get(identity(gauging)) is some(indexes) and indexes.pop() is some(index) {
      selected[index] = true
    } else {
      missing.push(gauging)
    }
  }

  Restored { rating: Rating.with_choices(gaugings, selected, @datum_shifts), missing }
}

// A gauging as a Map's key, which can't hold a float.
type Identity = (Text, Text, time.Date, Int, u64)

fn identity(gauging: Gauging) -> Identity {
  (gauging.site, gauging.party, gauging.date, gauging.stage.units, gauging.discharge.bits())
}

pub fn Choices.to_json(self) -> Text { "{json.pretty(json.encode(self))}\n" }

pub fn Choices.from_json(contents: [u8]) -> Choices { json.decode_saved<Choices>(contents) }
