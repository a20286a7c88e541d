// What a policy pays its account, and what the reinsurance layers pay the insurer.
import ./money { Amount, max_amount }

// An account's terms, which apply to each storm's damage across all of its sites.
pub data Policy { deductible: Amount, limit: Amount }

pub fn Policy.payment(self, damage: Amount) -> Amount {
  claim result <= damage and result <= @limit

  // The owner bears the deductible, and more only when the limit is reached.
  claim if damage <= @deductible { result == 0 } else { damage - result >= @deductible }
  claim damage - result <= @deductible or result == @limit

  min(max(damage - @deductible, 0), @limit)
}

// One storm's cost to some accounts, before reinsurance.
pub data Gross { damage: Amount, insured: Amount } where insured <= damage

pub fn Gross.zero() -> Gross { Gross { damage: 0, insured: 0 } }

pub fn Gross.plus(self, other: Gross) -> Gross {
  claim result.damage == @damage + other.damage and result.insured == @insured + other.insured

  Gross { damage: @damage + other.damage, insured: @insured + other.insured }
}

// Covers the part of a storm's insured loss from `attachment` up to `top()`.
pub data Layer { name: Text, attachment: Amount, event_limit: Amount, yearly_cap: Amount }

fn Layer.top(self) -> Int { @attachment + @event_limit }

// Layers from the lowest to the highest. They don't overlap, so nothing is recovered twice.
pub type Tower { pub readonly layers: List<Layer> }
  claim every i in 1..@layers.size { @layers[i - 1].top() <= @layers[i].attachment }

pub data Overlap { lower: Text, upper: Text }

pub fn Tower.new(take layers: List<Layer>) -> Tower {
  claim if succeeds { is_permutation(result.layers, old layers) }

  // Layers that are all apart are accepted, in any order.
  claim if are_apart(old layers) { succeeds }

  layers.sort_by(layer => (layer.attachment, layer.event_limit, layer.name[..]))
  for i in 1..layers.size {
    if layers[i - 1].top() > layers[i].attachment {
      fail Overlap { lower: layers[i - 1].name, upper: layers[i].name }
    }
  }

  Tower { layers }
}

spec fn are_apart(layers: [Layer]) -> Bool {
  every j in 0..layers.size {
    every i in 0..j {
      layers[i].top() <= layers[j].attachment or layers[j].top() <= layers[i].attachment
    }
  }
}

// No layer pays for a storm whose insured loss is this or less.
pub fn Tower.lowest_attachment(self) -> Amount {
  claim every layer in @layers { result <= layer.attachment }

  @layers.first()?.attachment else max_amount
}

// A tower in the course of one year, with what each layer has paid so far.
pub type Cover { pub readonly tower: Tower, pub readonly paid: List<Amount> }
  claim @paid.size == @tower.layers.size
  claim every i, layer in @tower.layers { @paid[i] <= layer.yearly_cap }

pub fn Cover.new(take tower: Tower) -> Cover {
  claim result.tower == old tower
  claim every paid in result.paid { paid == 0 }

  paid = List<Amount>.filled(tower.layers.size, 0)
  Cover { tower, paid }
}

// Returns what each layer pays for the year's next storm.
pub fn Cover.pay(edit self, insured: Amount) -> List<Amount> {
  claim @tower == old @tower and result.size == @paid.size
  claim every i in 0..result.size { @paid[i] == (old @paid)[i] + result[i] }
  claim every i, layer in @tower.layers {
    result[i] <= layer.event_limit and result[i] <= layer.yearly_cap - (old @paid)[i]
  }

  // A layer pays all of the loss above its attachment, unless its limit or its cap stops it.
  claim every i, layer in @tower.layers {
    result[i] == max(insured - layer.attachment, 0)
      or (result[i] < insured - layer.attachment
        and (result[i] == layer.event_limit or @paid[i] == layer.yearly_cap))
  }

  // The insurer never gets back more than it paid.
  claim result.sum() <= insured
  claim @paid.sum() == (old @paid).sum() + result.sum()

  var payments = List<Amount>()
  for i, layer in @tower.layers {
    invariant payments.sum() <= if i == 0 { 0 } else { @tower.layers[i - 1].top() }

    due = min(max(insured - layer.attachment, 0), layer.event_limit)
    payment = min(due, layer.yearly_cap - @paid[i])
    @paid[i] += payment
    payments.push(payment)
  }

  payments
}
