// Spreads the most valuable accounts over several slots each.
part of block

// An account's damage is added up in a slot of floats, which is exact only below 2^52. So a giant
// account, one that's worth more than this, has several slots.
const slot_capacity = 4_000_000_000_000_000

claim slot_capacity < 1 << 52

// The slots from `first_slot` up to `end_slot`.
data Giant { account: Size, first_slot: Size, end_slot: Size }

// `sites` are in the order of their accounts, of which there are `slot_count` at first.
fn find_giants(edit sites: [Stake], edit slot_count: Size) -> List<Giant> {
  proved require every site in sites { site.account < slot_count }
  proved require every j in 0..sites.size {
    every i in 0..j { sites[i].account <= sites[j].account }
  }

  claim fill_slots(result, old slot_count, slot_count)
  claim identical(by_account(sites, old slot_count, result), old sites)
  claim every slot: u32 { worth_in(slot, sites) <= slot_capacity }
  claim are_apart(result, sites)

  var giants = List<Giant>(), start = 0
  while start < sites.size {
    invariant 0 <= start <= sites.size and identical(sites[start..], (old sites)[start..])
    invariant fill_slots(giants, old slot_count, slot_count)
    invariant every i in 0..start {
      sites[i].account < slot_count
        and identical(with_account(sites[i], old slot_count, giants), (old sites)[i])
    }

    invariant every slot: u32 { worth_in(slot, sites[..start]) <= slot_capacity }
    invariant every j in start..sites.size {
      (every i in 0..start { (old sites)[i].account < sites[j].account })
        and every giant in giants { giant.account < sites[j].account }
    }

    account = sites[start].account
    end = start
      + (sites[start..].find_where(site => site.account != account) else (sites.size - start))
    spec done = sites[..start]
    if sites[start..end].sum(site => site.value()) > slot_capacity {
      giants.push(spread_over_slots(edit sites[start..end], edit slot_count))
    }

    prove identical(sites[..end], done + sites[start..end])
    prove every slot: u32 { worth_in(slot, sites[start..end]) <= slot_capacity }
    prove every slot: u32 { worth_in(slot, sites[..end]) <= slot_capacity } by {
      slots_stay_apart(slot, done, sites[start..end])
    }

    start = end
  }

  giants
}

// Gives one account's sites new slots, in place of its number.
fn spread_over_slots(edit sites: [Stake], edit slot_count: Size) -> Giant {
  claim result
    == Giant { account: (old sites)[0].account, first_slot: old slot_count, end_slot: slot_count }
  claim old slot_count <= slot_count
  claim every i, site in sites {
    old slot_count <= site.account < slot_count
      and identical(site.in_account((old sites)[i].account), (old sites)[i])
  }

  claim every slot: u32 { worth_in(slot, sites) <= slot_capacity }

  (account, first_slot) = (sites[0].account, slot_count)
  var room = -1
  for i in 0..sites.size {
    invariant every slot: u32 {
      worth_in(slot, sites[..i]) <= slot_capacity
        and (slot < slot_count or worth_in(slot, sites[..i]) == 0)
    }

    invariant room < 0
      or (first_slot < slot_count and worth_in(slot_count - 1, sites[..i]) + room <= slot_capacity)

    if sites[i].value() > room { (slot_count, room) = (slot_count + 1, slot_capacity) }
    room -= sites[i].value()
    sites[i].account = u32(slot_count - 1)
  }

  Giant { account, first_slot, end_slot: slot_count }
}

fn Giant.take_damage(
  self,
  edit slots: [[F64; batch_size]],
  edit touched: [u8],
) -> [Amount; batch_size] {
  proved require are_marked(slots, touched)
  claim every s in 0..batch_size {
    result[s] == range_list(@first_slot, @end_slot).sum(slot => damage_at(slot, s, old slots))
  }

  claim are_marked(slots, touched)
  claim every i, mark in touched {
    mark == if @first_slot <= i < @end_slot { 0 } else { (old touched)[i] }
  }

  var damage: [Amount; batch_size] = [0; batch_size]
  for slot in @first_slot..@end_slot {
    touched[slot] = 0
    for s, amount in take_damage(edit slots[slot]) { damage[s] += amount }
  }

  damage
}

spec fn worth_in(slot: Int, sites: [Stake]) -> Int {
  sites.sum(site => if site.account == slot { site.value() } else { 0 })
}

// The giants' slots are those from `first` up to `end`, and none is shared.
spec fn fill_slots(giants: [Giant], first: Int, end: Int) -> Bool {
  first <= end
    and (every giant in giants { first <= giant.first_slot and giant.end_slot <= end })
    and (every j in 0..giants.size {
      every i in 0..j { giants[i].end_slot <= giants[j].first_slot }
    })
    and every slot in first..end {
      any giant in giants { giant.first_slot <= slot < giant.end_slot }
    }
}

// No account is two giants, and no giant has a site in the slot of its own number.
spec fn are_apart(giants: [Giant], sites: [Stake]) -> Bool {
  (every j in 0..giants.size {
    every i in 0..j { giants[i].account < giants[j].account }
  })
    and every giant in giants {
      every site in sites { site.account != giant.account }
    }
}

spec fn by_account(sites: [Stake], account_count: Int, giants: [Giant]) -> [Stake] {
  sites.map(site => with_account(site, account_count, giants))
}

spec fn with_account(site: Stake, account_count: Int, giants: [Giant]) -> Stake {
  if site.account < account_count { return site }
  giant = giants.first_where(one => one.first_slot <= site.account < one.end_slot) else return site
  site.in_account(u32.of(giant.account) else site.account)
}
