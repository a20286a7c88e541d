// What a policy pays its account, and what the reinsurance layers pay the insurer.
import ./money { Amount, FourPlaces, Percent, max_amount, percent_of, percent_rounded_down }

// An account's terms, which apply to each storm's damage across all of its sites.
pub data Policy { deductible: Amount, limit: Amount }

pub fn Policy.payment(self, damage: Amount) -> Amount {
  claim result <= damage and result <= @limit

  // The owner bears the deductible, and more only when the limit is reached.
  claim if damage <= @deductible { result == 0 } else { damage - result >= @deductible }
  claim damage - result <= @deductible or result == @limit

  min(max(damage - @deductible, 0), @limit)
}

// One storm's cost to some accounts, before reinsurance.
pub data Gross { damage: Amount, insured: Amount } where insured <= damage

pub fn Gross.zero() -> Gross { Gross { damage: 0, insured: 0 } }

pub fn Gross.plus(self, other: Gross) -> Gross {
  claim result.damage == @damage + other.damage and result.insured == @insured + other.insured

  Gross { damage: @damage + other.damage, insured: @insured + other.insured }
}

// What it costs to reinstate a whole event limit, as a percent of the premium.
pub type Reinstatement = FourPlaces where 0 <= it <= 1000, "must be from 0 to 1000"

// Covers the part of a storm's insured loss from `attachment` up to `top()`. Its terms describe the
// whole layer, and what they come to is its *full loss*. The reinsurer pays `share` of that.
pub data Layer {
  name: Text,
  attachment: Amount,
  event_limit: Amount,
  yearly_cap: Amount,
  share: Percent = 100,
  reinstatement: Reinstatement = 0,
}

fn Layer.top(self) -> Int { @attachment + @event_limit }

// The layer's full loss for a year, which was `earlier`, after one more storm.
pub fn Layer.full_loss_after(self, earlier: Amount, insured: Amount) -> Amount {
  min(earlier + min(max(insured - @attachment, 0), @event_limit), @yearly_cap)
}

// Layers from the lowest to the highest. They don't overlap, so nothing is recovered twice.
pub type Tower { pub readonly layers: List<Layer> }
  claim every i in 1..@layers.size { @layers[i - 1].top() <= @layers[i].attachment }

pub data Overlap { lower: Text, upper: Text }

pub fn Tower.new(take layers: List<Layer>) -> Tower {
  claim if succeeds { is_permutation(result.layers, old layers) }

  // Layers that are all apart are accepted, in any order.
  claim if are_apart(old layers) { succeeds }

  layers.sort_by(layer => (layer.attachment, layer.event_limit, layer.name[..]))
  for i in 1..layers.size {
    if layers[i - 1].top() > layers[i].attachment {
      fail Overlap { lower: layers[i - 1].name, upper: layers[i].name }
    }
  }

  Tower { layers }
}

spec fn are_apart(layers: [Layer]) -> Bool {
  every j in 0..layers.size {
    every i in 0..j {
      layers[i].top() <= layers[j].attachment or layers[j].top() <= layers[i].attachment
    }
  }
}

// No layer pays for a storm whose insured loss is this or less.
pub fn Tower.lowest_attachment(self) -> Amount {
  claim every layer in @layers { result <= layer.attachment }

  @layers.first()?.attachment else max_amount
}

// A tower in the course of one year. For each layer, it has the full loss so far, and what the
// reinsurer has paid of that.
pub type Cover {
  pub readonly tower: Tower,
  pub readonly full_losses: List<Amount>,
  pub readonly paid: List<Amount>,
}
  claim @full_losses.size == @tower.layers.size and @paid.size == @tower.layers.size
  claim every i, layer in @tower.layers { @full_losses[i] <= layer.yearly_cap }
  claim every i, layer in @tower.layers {
    @paid[i] == percent_rounded_down(@full_losses[i], layer.share)
  }

pub fn Cover.new(take tower: Tower) -> Cover {
  claim result.tower == old tower
  claim every full_loss in result.full_losses { full_loss == 0 }
  claim every paid in result.paid { paid == 0 }

  nothing = List<Amount>.filled(tower.layers.size, 0)
  Cover { tower, full_losses: nothing, paid: nothing }
}

// Returns what the reinsurer pays under each layer for the year's next storm.
pub fn Cover.pay(edit self, insured: Amount) -> List<Amount> {
  claim @tower == old @tower and result.size == @paid.size
  claim every i in 0..result.size { @paid[i] == (old @paid)[i] + result[i] }

  // The reinsurer pays no more than the storm's full loss, which is within the layer's limits.
  claim every i, layer in @tower.layers {
    full_loss = @full_losses[i] - (old @full_losses)[i]
    result[i] <= full_loss
      and full_loss <= layer.event_limit
      and full_loss <= layer.yearly_cap - (old @full_losses)[i]
  }

  // The full loss is all of the loss above the attachment, unless the limit or the cap stops it.
  claim every i, layer in @tower.layers {
    full_loss = @full_losses[i] - (old @full_losses)[i]
    full_loss == max(insured - layer.attachment, 0)
      or (full_loss < insured - layer.attachment
        and (full_loss == layer.event_limit or @full_losses[i] == layer.yearly_cap))
  }

  // The insurer never gets back more than it paid.
  claim result.sum() <= insured
  claim @paid.sum() == (old @paid).sum() + result.sum()

  var payments = List<Amount>()
  for i, layer in @tower.layers {
    invariant payments.sum() <= if i == 0 { 0 } else { @tower.layers[i - 1].top() }

    // It's the year's total that's rounded, so that storms' fractions of a unit add up.
    full_loss = layer.full_loss_after(@full_losses[i], insured)
    paid = percent_of(full_loss, layer.share)
    proof money.percent_rises_slowly(@full_losses[i], full_loss, layer.share)
    payments.push(paid - @paid[i])
    (@full_losses[i], @paid[i]) = (full_loss, paid)
  }

  payments
}
