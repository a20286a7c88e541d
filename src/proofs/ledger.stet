// Why a year's losses never fall when its storms' insured losses rise, and why a layer's
// payments add up to the reinsurer's share.
part of ledger

pub proof fn recoveries_rise_slowly(less: [Gross], more: [Gross], tower: Tower) {
  require insure_less(less, more)

  spec rise = recovered(more, tower.layers) - recovered(less, tower.layers)
  claim 0 <= rise <= more.sum(storm => storm.insured) - less.sum(storm => storm.insured)

  lowest_layers_rise_slowly(less, more, tower, tower.layers.size)
}

pub spec fn insure_less(less: [Gross], more: [Gross]) -> Bool {
  less.size == more.size and every s in 0..less.size { less[s].insured <= more[s].insured }
}

// The top of the lowest `count` layers.
spec fn top_of(tower: Tower, count: Int) -> Int {
  if tower.layers.get(count - 1) is some(layer) { layer.attachment + layer.event_limit } else { 0 }
}

// The parts of the storms' insured losses that are below `height`.
spec fn below(storms: [Gross], height: Int) -> Int {
  storms.sum(storm => min(storm.insured, height))
}

proof fn lowest_layers_rise_slowly(less: [Gross], more: [Gross], tower: Tower, count: Int) {
  require insure_less(less, more), 0 <= count <= tower.layers.size

  spec rise = recovered(more, tower.layers[..count]) - recovered(less, tower.layers[..count])
  claim 0 <= rise <= below(more, top_of(tower, count)) - below(less, top_of(tower, count))

  decreases count

  if count > 0 {
    layer = tower.layers[count - 1]
    lowest_layers_rise_slowly(less, more, tower, count - 1)

    // The top layer's dues are the slice of the losses between its attachment and its top.
    rise_grows_with_height(less, more, layer.attachment, top_of(tower, count))
    layer_rises_slowly(less, more, layer)
    prove recovered(more, tower.layers[..count])
      == recovered(more, tower.layers[..count - 1])
        + percent_rounded_down(full_loss(more, layer), layer.share)
    prove recovered(less, tower.layers[..count])
      == recovered(less, tower.layers[..count - 1])
        + percent_rounded_down(full_loss(less, layer), layer.share)
  }
}

proof fn layer_rises_slowly(less: [Gross], more: [Gross], layer: Layer) {
  require insure_less(less, more)

  spec (low, high) = (layer.attachment, layer.attachment + layer.event_limit)
  spec rise = percent_rounded_down(full_loss(more, layer), layer.share)
    - percent_rounded_down(full_loss(less, layer), layer.share)
  claim 0 <= rise <= below(more, high) - below(less, high) - (below(more, low) - below(less, low))

  rise_grows_with_height(less, more, low, high)
  prove more.sum(storm => due(layer, storm.insured)) == below(more, high) - below(more, low)
  prove less.sum(storm => due(layer, storm.insured)) == below(less, high) - below(less, low)

  // Rounding the share down can't make it rise by more than the full loss does.
  money.percent_rises_slowly(full_loss(less, layer), full_loss(more, layer), layer.share)
}

proof fn rise_grows_with_height(less: [Gross], more: [Gross], low: Int, high: Int) {
  require insure_less(less, more), low <= high
  claim 0 <= below(more, low) - below(less, low) <= below(more, high) - below(less, high)
  claim below(more, high) - below(less, high)
    <= more.sum(storm => storm.insured) - less.sum(storm => storm.insured)
  decreases less.size

  if less.size > 0 {
    rise_grows_with_height(less[..less.size - 1], more[..less.size - 1], low, high)
  }
}

pub proof fn year_pays_its_share(year: Year, tower: Tower, i: Int) {
  require year.is_settled(tower), 0 <= i < tower.layers.size

  spec layer = tower.layers[i]
  claim paid_by(i, year.entries)
    == percent_rounded_down(full_loss_of(year.entries, layer), layer.share)
}

proof fn one_more_in_turn(earlier: [Entry], entries: [Entry], tower: Tower) {
  require entries.size == earlier.size + 1, entries[..earlier.size] == earlier
  require are_paid_in_turn(earlier, tower)
  require every i, layer in tower.layers {
    paid_by(i, entries) == percent_rounded_down(full_loss_of(entries, layer), layer.share)
  }

  claim are_paid_in_turn(entries, tower)
}
