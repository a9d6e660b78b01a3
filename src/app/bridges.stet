// Offering the bridges for a warning, and adding one.
part of app

pub data Offer { warning: Warning, suggestion: Frozen<Suggestion>, selected: Size = 0 }

pub fn App.offer_bridges(edit self, row: Size) {
  // The claim that an offer is exact would also hold if none were ever made.
  claim if (old @warnings).get(row) is some(warning) {
    @dialog is some(:bridges(offer)) and offer.warning == warning
  }

  @select_warning(row)
  warning = @warnings.get(row) else return
  @dialog =
    :bridges(Offer { warning, suggestion: Frozen.of(bridges.suggest(@course.value, warning)) })
}

pub fn App.offer_bridges_here(edit self) {
  row = @warnings.find_where(warning => @cursor_for(warning) == @cursor)
    else return @say("There's no warning on this row, so it needs no bridge.")
  @offer_bridges(row)
}

pub fn App.select_bridge(edit self, row: Size) {
  if edit @dialog is some(:bridges(offer)) { offer.selected = row }
}

pub fn App.selected_bridge(self) -> Bridge? {
  some(:bridges(offer)) = @dialog else return none
  offer.suggestion.bridges.get(offer.selected)
}

pub fn App.add_bridge(edit self) {
  // The selected sentence goes in, and is within the limit there. Nothing else moves.
  claim if (old self).selected_bridge() is some(bridge) {
    is_with_sentence(
      @outline().lessons,
      (old self).outline().lessons,
      bridge.place,
      bridge.sentence,
    )
      and @outline().limits == (old self).outline().limits
      and not is_steep(@outline(), bridge.place)
  }

  bridge = @selected_bridge() else return

  // allow(slow-guard): one pass over the outline for one key.
  @change(cursor_on(bridge.place), outline => bridge.add_to(edit outline))
  @say("The bridge is in lesson {bridge.place.lesson + 1}. Press u to undo.")
}
