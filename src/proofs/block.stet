// The totals that `apply_policies` has reached partway through a block.
part of block

// `sums` are `before`, plus the losses of the accounts below `next`. `current` stands in for the
// one at `group`, and the later ones haven't changed.
spec fn has_reached(
  next: Int,
  group: Int,
  current: Sums,
  sums: [Sums],
  before: [Sums],
  policies: [Policy],
  ends: [Size],
  slots: [[F64; batch_size]],
) -> Bool {
  0 <= group < ends.size
    and sums.size == ends.size
    and before.size == ends.size
    and start_of(group, ends) <= next <= ends[group]
    and (every g in 0..group {
      sums[g].is_total(before[g], start_of(g, ends), ends[g], policies, slots)
    })
    and (every g in group + 1..ends.size { identical(sums[g], before[g]) })
    and current.is_total(before[group], start_of(group, ends), next, policies, slots)
}

proof fn skip_empty_slots(
  next: Int,
  account: Int,
  group: Int,
  later_group: Int,
  current: Sums,
  later: Sums,
  sums: [Sums],
  later_sums: [Sums],
  before: [Sums],
  policies: [Policy],
  ends: [Size],
  slots: [[F64; batch_size]],
) {
  require has_reached(next, group, current, sums, before, policies, ends, slots)
  require policies.size <= slots.size, ends.is_sorted(), group <= later_group < ends.size
  require next <= account, start_of(later_group, ends) <= account <= ends[later_group]
  require every a in next..min(account, policies.size) { is_empty(slots[a]) }
  require if later_group == group {
    identical(later, current) and identical(later_sums, sums)
  } else {
    identical(later_sums, sums.with_item_at(group, current)) and identical(later, sums[later_group])
  }

  claim has_reached(account, later_group, later, later_sums, before, policies, ends, slots)

  empty_slots_add_nothing(start_of(group, ends), next, min(account, ends[group]), policies, slots)
  prove every g in group + 1..later_group + 1 {
    before[g].is_total(before[g], start_of(g, ends), min(account, ends[g]), policies, slots)
  } by {
    empty_slots_add_nothing(
      start_of(g, ends),
      start_of(g, ends),
      min(account, ends[g]),
      policies,
      slots,
    )
  }
}

proof fn add_account(
  account: Int,
  sum: Sums,
  later: Sums,
  before: Sums,
  start: Int,
  policies: [Policy],
  slots: [[F64; batch_size]],
) {
  require 0 <= start <= account < policies.size <= slots.size
  require sum.is_total(before, start, account, policies, slots)
  require every s in 0..batch_size {
    later.damage[s] == sum.damage[s] + damage_in(slots[account][s])
      and later.insured[s]
        == sum.insured[s] + payment_of(policies[account], damage_in(slots[account][s]))
  }

  claim later.is_total(before, start, account + 1, policies, slots)
}

proof fn finish_groups(
  next: Int,
  group: Int,
  current: Sums,
  sums: [Sums],
  before: [Sums],
  policies: [Policy],
  ends: [Size],
  slots: [[F64; batch_size]],
) {
  require has_reached(next, group, current, sums, before, policies, ends, slots)
  require policies.size <= slots.size, ends.is_sorted()
  require every a in next..policies.size { is_empty(slots[a]) }
  claim every g, sum in sums.with_item_at(group, current) {
    sum.is_total(before[g], start_of(g, ends), ends[g], policies, slots)
  }

  empty_slots_add_nothing(start_of(group, ends), next, ends[group], policies, slots)
  prove every g in group + 1..ends.size {
    before[g].is_total(before[g], start_of(g, ends), ends[g], policies, slots)
  } by {
    empty_slots_add_nothing(start_of(g, ends), start_of(g, ends), ends[g], policies, slots)
  }
}

proof fn empty_slots_add_nothing(
  start: Int,
  end: Int,
  later_end: Int,
  policies: [Policy],
  slots: [[F64; batch_size]],
) {
  require 0 <= start, end <= later_end, policies.size <= slots.size
  require every a in max(start, end)..min(later_end, policies.size) { is_empty(slots[a]) }
  claim every s in 0..batch_size {
    total_damage(start, later_end, s, policies, slots)
        == total_damage(start, end, s, policies, slots)
      and total_insured(start, later_end, s, policies, slots)
        == total_insured(start, end, s, policies, slots)
  }

  decreases later_end - end

  if end < later_end {
    empty_slots_add_nothing(start, end, later_end - 1, policies, slots)
  }
}

proof fn slots_stay_apart(slot: Int, sites: [Stake], more: [Stake]) {
  require (every site in sites { site.account != slot })
    or every site in more { site.account != slot }
  claim worth_in(slot, sites + more) == max(worth_in(slot, sites), worth_in(slot, more))
}
