// What the hydrographer decided, in the form that's saved between sessions.
import json { Json }
import time
import ./datum { Shift }
import ./gauging { Gauging }
import ./rating { Rating }
import ./segments { Breaks }

// A gauging is saved as it was recorded, and not by its position, so rows can be added to the CSV
// file or moved in it without changing what's selected.
pub data Choices {
  selected: List<Gauging>,
  datum_shifts: List<Shift>,
  // This is none if there are no breaks, so that the file doesn't name them.
  breaks: Breaks? = none,
}

pub Choices is Json { is_saved = true }

// `missing` has the selected gaugings that the CSV file no longer lists.
pub data Restored { rating: Rating, missing: List<Gauging> }

// The missing gaugings stay selected, so that opening the wrong CSV file can't erase a selection.
// But one that's the duplicate of an unselected row would select that row in the next session.
pub fn Choices.of(rating: Rating, missing: [Gauging]) -> Choices {
  claim result.datum_shifts == rating.shifts and (result.breaks else []) == rating.breaks
  claim identical(
    result.selected[rating.selected_count()..],
    missing.filter(lost => not has_unselected_row(rating, lost)),
  )

  // Each selected gauging is there once, which leaves room for no other.
  claim every at, gauging in rating.gaugings.value {
    if rating.selected[at] {
      identical(result.selected[rating.selected[..at].count(is_selected => is_selected)], gauging)
    }
  }

  // Nothing else that's saved could select a row that was left out.
  claim every at, gauging in rating.gaugings.value {
    if not rating.selected[at] {
      every saved in result.selected[rating.selected_count()..] {
        identity(saved) != identity(gauging)
      }
    }
  }

  var selected = List<Gauging>(), left_out = Set<Identity>()
  for index, gauging in rating.gaugings.value {
    invariant every key: Identity {
      left_out.has(key) == any at in 0..index {
        not rating.selected[at] and identity(rating.gaugings[at]) == key
      }
    }

    if rating.selected[index] { selected.push(gauging) } else { left_out.add(identity(gauging)) }
  }

  prove every lost in missing {
    left_out.has(identity(lost)) == has_unselected_row(rating, lost)
  }

  selected.extend(missing.filter(lost => not left_out.has(identity(lost))))
  breaks = if rating.breaks.is_empty() { none } else { some(rating.breaks) }
  Choices { selected, datum_shifts: rating.shifts, breaks }
}

spec fn has_unselected_row(rating: Rating, gauging: Gauging) -> Bool {
  any at, row in rating.gaugings.value {
    rating.selected.get(at) == false and identity(row) == identity(gauging)
  }
}

pub fn Choices.restore(self, take gaugings: List<Gauging>) -> Restored {
  claim identical(result.rating.gaugings.value, old gaugings)
  claim result.rating.shifts == @datum_shifts and result.rating.breaks == (@breaks else [])

  // Only a gauging that was saved is selected.
  claim every at, gauging in old gaugings {
    if result.rating.selected[at] {
      any saved in @selected { identity(saved) == identity(gauging) }
    }
  }

  // None that was saved is forgotten.
  claim result.rating.selected_count() + result.missing.size == @selected.size
  claim every saved in @selected {
    is_accounted_for(saved, old gaugings, result.rating.selected, result.missing)
  }

  // A saved gauging is only reported missing if no row is left for it.
  claim every at, gauging in old gaugings {
    if not result.rating.selected[at] {
      every lost in result.missing { identity(lost) != identity(gauging) }
    }
  }

  // Rows can be identical, so each saved gauging claims just one of them.
  var unclaimed = Map<Identity, List<Size>>()
  for index, gauging in reverse gaugings {
    invariant lists_rows(unclaimed, gaugings)
    invariant every at in 0..gaugings.size {
      is_unclaimed(unclaimed, gaugings, at) == (at >= index)
    }

    unclaimed.get_or_insert(identity(gauging), []).push(index)
  }

  var selected = List.filled(gaugings.size, false), missing = List<Gauging>()
  for done, gauging in @selected {
    invariant selected.size == gaugings.size and lists_rows(unclaimed, gaugings)
    invariant every at in 0..gaugings.size { is_unclaimed(unclaimed, gaugings, at) != selected[at] }
    invariant selected.count(is_selected => is_selected) + missing.size == done
    invariant every saved in @selected[..done] {
      is_accounted_for(saved, gaugings, selected, missing)
    }

    invariant every at, row in gaugings {
      if selected[at] {
        any saved in @selected { identity(saved) == identity(row) }
      } else {
        every lost in missing { identity(lost) != identity(row) }
      }
    }

    if edit unclaimed.get(identity(gauging)) is some(indexes) and indexes.pop() is some(index) {
      selected[index] = true
    } else {
      missing.push(gauging)
    }
  }

  Restored {
    rating: Rating.with_choices(gaugings, selected, @datum_shifts, @breaks else []),
    missing,
  }
}

spec fn is_accounted_for(
  saved: Gauging,
  rows: [Gauging],
  selected: [Bool],
  missing: [Gauging],
) -> Bool {
  (any lost in missing { identical(lost, saved) }) or any at, row in rows {
    selected.get(at) == true and identity(row) == identity(saved)
  }
}

// Each list has rows of its own identity, from the last to the first.
spec fn lists_rows(unclaimed: Map<Identity, List<Size>>, gaugings: [Gauging]) -> Bool {
  every key, indexes in unclaimed {
    every at, index in indexes {
      index < gaugings.size
        and identity(gaugings[index]) == key
        and every earlier in 0..at { indexes[earlier] > index }
    }
  }
}

spec fn is_unclaimed(unclaimed: Map<Identity, List<Size>>, gaugings: [Gauging], at: Int) -> Bool {
  gaugings.get(at) is some(gauging)
    and unclaimed.get(identity(gauging)) is some(indexes)
    and indexes.any(index => index == at)
}

// A gauging as a Map's key, which can't hold a float.
type Identity = (Text, Text, time.Date, Int, u64)

fn identity(gauging: Gauging) -> Identity {
  (gauging.site, gauging.party, gauging.date, gauging.stage.units, gauging.discharge.bits())
}

pub fn Choices.to_json(self) -> Text { "{json.pretty(json.encode(self))}\n" }

pub fn Choices.from_json(contents: [u8]) -> Choices { json.decode_saved<Choices>(contents) }
