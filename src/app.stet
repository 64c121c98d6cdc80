// The state of the picker, and what the user can do to it. There are no ports here.
import ./forms { Form }
import ./order { Order }
import ./rating { Rating }
import ./search { Query }
import ./warnings { Warnings }

pub type App {
  pub readonly rating: Rating,
  pub readonly typed: Text = "",
  // This is kept for the view, since making it again could take a pass over every gauging.
  pub readonly query: Query,
  pub readonly order: Order = :as_found,
  // The table's rows, which are the indexes of the gaugings that match what's typed, in that order.
  pub readonly found: List<Size>,
  // The highlighted row.
  pub cursor: Size = 0,
  // This is none unless a dialog is open.
  pub form: Form? = none,
  // What was amiss in the files when they were opened.
  pub readonly warnings: Frozen<Warnings>,
  // Why the latest choices aren't saved.
  pub save_error: Text? = none,
}
  // The table has the rows that the search line asks for, each once.
  claim identical(@query, Query.new(@typed, @rating.gaugings))
  claim is_permutation(@found, @query.find(@rating.gaugings))
    and @found.all_distinct(index => index)
  // Their order is never out of date.
  claim if @order is :as_found { @found == @query.find(@rating.gaugings) }
  claim @order.is_kept_by(@found, @rating)

pub fn App.new(take rating: Rating, take warnings: Warnings = Warnings.new()) -> App {
  claim identical(result.rating, old rating)
  claim result.typed == "" and result.order is :as_found

  query = Query.new("", rating.gaugings)
  found = query.find(rating.gaugings)
  App { rating, query, found, warnings: Frozen.of(warnings) }
}

// Nothing differs but the rating, the order of the rows and the highlight.
spec fn App.keeps_rows_of(self, before: App) -> Bool {
  identical(self, App { ..before, rating: @rating, found: @found, cursor: @cursor })
    and is_permutation(@found, before.found)
    and if @order is :as_found { @found == before.found and @cursor == before.cursor }
}

spec fn App.keeps_highlight_of(self, before: App) -> Bool {
  @found.get(@cursor) == before.found.get(before.cursor)
}

// Where the highlight belongs after Ctrl-T, or a change to the shifts or breaks.
spec fn App.highlights_worst_or_same(self, before: App) -> Bool {
  if @order is :by_deviation { @cursor == 0 } else { @keeps_highlight_of(before) }
}

pub fn App.search(edit self, typed: Str) {
  claim identical(@rating, old @rating)
  claim @typed == typed and @order == old @order

  @list_rows(typed, Query.new(typed, @rating.gaugings), @order)
}

pub fn App.step_order(edit self) {
  claim identical(self, App { ..old self, order: (old @order).next(), found: @found, cursor: 0 })

  @list_rows(@typed, @query, @order.next())
}

// Lists the rows afresh for this search and order, and highlights the first.
fn App.list_rows(edit self, take typed: Text, take query: Query, order: Order) {
  proved require identical(query, Query.new(typed, @rating.gaugings))

  @found = order.sorted(query.find(@rating.gaugings), @rating)
  (@typed, @query, @order, @cursor) = (typed, query, order, 0)
}

pub fn App.toggle_highlighted(edit self) {
  claim @keeps_rows_of(old self) and @keeps_highlight_of(old self)
  claim identical(@rating.gaugings, old @rating.gaugings)
    and @rating.shifts == old @rating.shifts
    and @rating.breaks == old @rating.breaks
  claim every at, was_selected in old @rating.selected {
    (@rating.selected[at] != was_selected) == ((old @found).get(old @cursor) == at)
  }

  if @found.get(@cursor) is some(index) { @rating.toggle(index) }
  @order.sort_keeping_highlight(edit @found, edit @cursor, @rating)
}

pub fn App.toggle_found(edit self) {
  claim @keeps_rows_of(old self) and @highlights_worst_or_same(old self)
  claim identical(@rating.gaugings, old @rating.gaugings)
    and @rating.shifts == old @rating.shifts
    and @rating.breaks == old @rating.breaks
  claim every at, was_selected in old @rating.selected {
    (@rating.selected[at] != was_selected) == (old @found).has(at)
  }

  @rating.toggle_each(Set.of(@found))
  @order.sort_showing_worst(edit @found, edit @cursor, @rating)
}

// Applies the shift and closes the form, or leaves it open to be corrected.
pub fn App.submit_shift(edit self) {
  claim @keeps_rows_of(App { ..old self, form: @form })
  claim identical(@rating.gaugings, old @rating.gaugings)
    and @rating.selected == old @rating.selected
    and @rating.breaks == old @rating.breaks
  claim if old @form is some(:datum(_)) {
    @form is not some(:breaks(_))
  } else {
    identical(self, old self)
  }

  claim if old @form is some(:datum(form)) and form.shift() returns shift {
    @rating.shifts == old @rating.shifts + [shift]
      and @form is none
      and @highlights_worst_or_same(old self)
  } else {
    identical(self, App { ..old self, form: @form })
  }

  some(:datum(form)) = edit @form else return
  shift = form.shift() catch mistake {
    form.mistake = mistake
    return
  }

  @rating.add_shift(shift)
  @order.sort_showing_worst(edit @found, edit @cursor, @rating)
  @form = none
}

// The form closes, so that a key that's held down can't remove one shift after another.
pub fn App.remove_highlighted_shift(edit self) {
  claim @keeps_rows_of(App { ..old self, form: @form })
  claim identical(@rating.gaugings, old @rating.gaugings)
    and @rating.selected == old @rating.selected
    and @rating.breaks == old @rating.breaks
  claim if old @form is some(:datum(form)) {
    @rating.shifts == (old @rating.shifts)[..form.cursor] + (old @rating.shifts)[form.cursor + 1..]
      and @form is none
      and @highlights_worst_or_same(old self)
  } else {
    identical(self, old self)
  }

  some(:datum(form)) = @form else return
  @rating.remove_shift(form.cursor)
  @order.sort_showing_worst(edit @found, edit @cursor, @rating)
  @form = none
}

// Adds the break and closes the form, or leaves it open to be corrected.
pub fn App.submit_break(edit self) {
  claim @keeps_rows_of(App { ..old self, form: @form })
  claim identical(@rating.gaugings, old @rating.gaugings)
    and @rating.selected == old @rating.selected
    and @rating.shifts == old @rating.shifts
  claim if old @form is some(:breaks(_)) {
    @form is not some(:datum(_))
  } else {
    identical(self, old self)
  }

  claim if old @form is some(:breaks(form)) and form.new_break(old @rating.breaks) returns stage {
    @rating.breaks.size == old @rating.breaks.size + 1
      and @rating.breaks.has(stage)
      and (every earlier in old @rating.breaks { @rating.breaks.has(earlier) })
      and @form is none
      and @highlights_worst_or_same(old self)
  } else {
    identical(self, App { ..old self, form: @form })
  }

  some(:breaks(form)) = edit @form else return
  stage = form.new_break(@rating.breaks) catch mistake {
    form.mistake = mistake
    return
  }

  @rating.add_break(stage)
  @order.sort_showing_worst(edit @found, edit @cursor, @rating)
  @form = none
}

pub fn App.remove_highlighted_break(edit self) {
  claim @keeps_rows_of(App { ..old self, form: @form })
  claim identical(@rating.gaugings, old @rating.gaugings)
    and @rating.selected == old @rating.selected
    and @rating.shifts == old @rating.shifts
  claim if old @form is some(:breaks(form)) {
    @rating.breaks == (old @rating.breaks)[..form.cursor] + (old @rating.breaks)[form.cursor + 1..]
      and @form is none
      and @highlights_worst_or_same(old self)
  } else {
    identical(self, old self)
  }

  some(:breaks(form)) = @form else return
  @rating.remove_break(form.cursor)
  @order.sort_showing_worst(edit @found, edit @cursor, @rating)
  @form = none
}

// Nothing calls this. It proves that a second Enter can't land on another gauging, however the
// first has moved the rows.
pub fn entering_twice_restores(app: App) -> ProofOnly<Bool> {
  claim result

  var toggled = copy app
  toggled.toggle_highlighted()
  toggled.toggle_highlighted()
  proof_only(toggled.rating.selected == app.rating.selected)
}
