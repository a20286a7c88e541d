// A run of accounts, few enough that their damage can be added up in the processor's cache, and
// what a batch of storms does to them.
part giants, proofs/block

import masks
import ./contracts { Gross, Policy }
import ./curves { Curve }
import ./money { Amount, max_amount }
import ./tiles { Layout, Site, Stake, batch_size, empty_slot }
import ./wind { TrackPoint }

pub const most_accounts = 16384

// Accounts are numbered from 0 here. Each but a giant has the slot of its number.
pub type Block {
  pub readonly policies: List<Policy>,
  giants: List<Giant>,
  pub readonly slot_count: Size,
  layout: Layout,
}
  claim @policies.size <= @slot_count
  claim every slot in @policies.size..@slot_count {
    any giant in @giants { giant.first_slot <= slot < giant.end_slot }
  }

pub fn Block.new(
  take policies: List<Policy>,
  take sites: List<Stake>,
  all_curves: [Curve],
) -> Block {
  require policies.size <= most_accounts, sites.all(site => site.account < policies.size)
  claim result.is_for(all_curves) and result.policies == old policies
  claim is_permutation(result.stakes(), old sites)

  // The floats in a slot stay exact, and no account is in two places, to get its policy twice.
  claim every slot: u32 { worth_in(slot, result.layout.stakes()) <= slot_capacity }
  claim are_apart(result.giants, result.layout.stakes())

  var giants = List<Giant>(), slot_count: Size = policies.size
  if sites.sum(site => site.value()) > slot_capacity {
    sites.sort_by_int(site => site.account)
    giants = find_giants(edit sites, edit slot_count)
  } else {
    prove every slot: u32 { worth_in(slot, sites) <= slot_capacity }
    prove identical(by_account(sites, policies.size, giants), sites)
  }

  spec placed = sites[..]
  layout = Layout.new(sites, all_curves)
  proof permutation_map(layout.stakes(), placed, site => with_account(site, policies.size, giants))
  prove every slot: u32 { worth_in(slot, layout.stakes()) == worth_in(slot, placed) }
  Block { policies, giants, slot_count, layout }
}

// Its sites, each with the number of its account in place of its slot.
pub spec fn Block.stakes(self) -> [Stake] { by_account(@layout.stakes(), @policies.size, @giants) }

pub spec fn Block.is_for(self, all_curves: [Curve]) -> Bool { @layout.is_for(all_curves) }

// Room to add up a batch's damage, with a lane for each storm. It's empty between batches, so that
// one takes time only for the slots that are marked as `touched`.
pub type Tally { slots: List<[F64; batch_size]>, touched: List<u8> }
  claim @touched.size == @slots.size
  claim every i, slot in @slots { is_empty(slot) and @touched[i] == 0 }

spec fn is_empty(slot: [F64; batch_size]) -> Bool {
  every s in 0..batch_size { identical(slot[s], empty_slot) }
}

pub fn Tally.new(slot_count: Size) -> Tally {
  Tally {
    slots: List.filled(slot_count.round_up(64), [empty_slot; batch_size]),
    touched: List.filled(slot_count.round_up(64), u8(0)),
  }
}

// What each storm of a batch does to some accounts.
pub type Sums { damage: [Int; batch_size], insured: [Int; batch_size] }

pub inline fn Sums.zero() -> Sums { Sums { damage: [0; batch_size], insured: [0; batch_size] } }

pub inline fn Sums.gross(self, storm: Size) -> Gross {
  Gross { damage: @damage[storm], insured: @insured[storm] }
}

// No sum is more than the portfolio's value, but that rests on the floats in the slots. So it's
// checked, seldom enough to cost little and often enough that `add` can't wrap in between.
inline fn Sums.check(self) {
  claim every s in 0..batch_size { @damage[s] <= max_amount }

  var most = 0
  for s in 0..batch_size { most = max(most, @damage[s]) }
  if most > max_amount { panic("a storm did more damage than the portfolio is worth") }
}

spec fn Sums.are_within(self, limit: Int) -> Bool {
  every s in 0..batch_size { 0 <= @insured[s] <= @damage[s] <= limit }
}

inline fn Sums.add(edit self, policy: Policy, damage: [Amount; batch_size]) {
  proved require @are_within(2 * max_amount)
  claim every s in 0..batch_size {
    @damage[s] == (old @damage)[s] + damage[s]
      and @insured[s] == (old @insured)[s] + payment_of(policy, damage[s])
  }

  for s in 0..batch_size {
    @damage[s] = @damage[s] +% damage[s]
    @insured[s] = @insured[s] +% policy.payment(damage[s])
  }
}

spec fn payment_of(policy: Policy, damage: Int) -> Int {
  min(max(damage - policy.deductible, 0), policy.limit)
}

// Runs a batch of storms, and sets `sums` for each group of accounts. Group g ends at `ends[g]`,
// and the last one at the end of the block.
pub fn Block.run(
  self,
  tracks: [[TrackPoint]],
  all_curves: [Curve],
  ends: [Size],
  edit tally: Tally,
  edit sums: [Sums],
) {
  require sums.size == ends.size, tracks.size <= batch_size, ends.is_sorted()
  proved require @is_for(all_curves)
  claim Layout.strike.calls.size == 1
  claim before Layout.strike(tracks: batch) { identical(batch, tracks) }

  @layout.strike(
    tracks,
    all_curves,
    edit tally.slots[..@slot_count],
    edit tally.touched[..@slot_count],
  )
  sums.fill(Sums.zero())
  for g, giant in @giants {
    invariant every sum in sums { sum.are_within(max_amount) }
    invariant every i in @policies.size..tally.slots.size {
      tally.touched[i] == 0 or any later in @giants[g..] { later.first_slot <= i < later.end_slot }
    }

    damage = giant.take_damage(edit tally.slots, edit tally.touched)
    edit sum = sums[ends.partition_point(end => end <= giant.account)]
    sum.add(@policies[giant.account], damage)
    sum.check()
  }

  apply_policies(@policies, ends, edit tally.slots, edit tally.touched, edit sums)
}

// Each slot is either marked or empty.
spec fn are_marked(slots: [[F64; batch_size]], touched: [u8]) -> Bool {
  touched.size == slots.size
    and every i, slot in slots { touched[i] == 0xff or (touched[i] == 0 and is_empty(slot)) }
}

inline fn take_damage(edit slot: [F64; batch_size]) -> [Amount; batch_size] {
  claim is_empty(slot)
  claim every s in 0..batch_size { result[s] == damage_in((old slot)[s]) }

  var damage: [Amount; batch_size] = [0; batch_size]
  for s in 0..batch_size { damage[s] = Int(slot[s].bits() & 0xf_ffff_ffff_ffff) }
  slot = [empty_slot; batch_size]
  damage
}

spec fn damage_in(lane: F64) -> Int {
  claim 0 <= result < 1 << 52
  claim if identical(lane, empty_slot) { result == 0 }

  Int(lane.bits() & 0xf_ffff_ffff_ffff)
}

// These sums are `before`, plus the damage in the slots of the accounts from `start` up to `end`,
// and what each one's policy pays for it.
spec fn Sums.is_total(
  self,
  before: Sums,
  start: Int,
  end: Int,
  policies: [Policy],
  slots: [[F64; batch_size]],
) -> Bool {
  every s in 0..batch_size {
    @damage[s] == before.damage[s] + total_damage(start, end, s, policies, slots)
      and @insured[s] == before.insured[s] + total_insured(start, end, s, policies, slots)
  }
}

spec fn total_damage(
  start: Int,
  end: Int,
  s: Int,
  policies: [Policy],
  slots: [[F64; batch_size]],
) -> Int {
  decreases end

  if end <= max(start, 0) { return 0 }
  total_damage(start, end - 1, s, policies, slots)
    + if end <= policies.size { damage_at(end - 1, s, slots) } else { 0 }
}

spec fn total_insured(
  start: Int,
  end: Int,
  s: Int,
  policies: [Policy],
  slots: [[F64; batch_size]],
) -> Int {
  decreases end

  if end <= max(start, 0) { return 0 }
  total_insured(start, end - 1, s, policies, slots)
    + if end <= policies.size {
      payment_of(policies[end - 1], damage_at(end - 1, s, slots))
    } else {
      0
    }
}

spec fn damage_at(account: Int, s: Int, slots: [[F64; batch_size]]) -> Int {
  if 0 <= account < slots.size and 0 <= s < batch_size { damage_in(slots[account][s]) } else { 0 }
}

spec fn start_of(group: Int, ends: [Size]) -> Int { ends.get(group - 1) else 0 }

simd fn apply_policies(
  policies: [Policy],
  ends: [Size],
  edit slots: [[F64; batch_size]],
  edit touched: [u8],
  edit sums: [Sums],
) {
  proved require are_marked(slots, touched)
  proved require every i in policies.size..slots.size { touched[i] == 0 }
  proved require policies.size <= slots.size, sums.size == ends.size, ends.is_sorted()
  proved require every sum in sums { sum.are_within(max_amount) }
  claim every i, slot in slots { is_empty(slot) and touched[i] == 0 }

  // Each account is counted once, in its own group and under its own policy.
  claim every g, sum in sums {
    sum.is_total((old sums)[g], start_of(g, ends), ends[g], policies, old slots)
  }

  var group = 0, end = ends[0], sum = sums[0]
  spec var next = 0
  for first in 0..policies.size by 64 {
    invariant every i, slot in slots {
      if i < first {
        is_empty(slot) and touched[i] == 0
      } else {
        identical(slot, (old slots)[i]) and touched[i] == (old touched)[i]
      }
    }

    invariant 0 <= next <= first
      and 0 <= group < ends.size
      and end == ends[group]
      and sum.are_within(max_amount)
    invariant every a in next..min(first, policies.size) { is_empty((old slots)[a]) }

    // The accounts below `next` are in the sums, and the slots from there up to `first` were empty.
    invariant has_reached(next, group, sum, sums, old sums, policies, ends, old slots)

    edit marks = touched[first..first + 64]
    var rest = masks.bitmask_x64(k => marks[k] >= 0x80)
    for k in 0..64 { marks[k] = 0 }
    while rest != 0 {
      invariant every i, slot in slots {
        if i < first or (i < first + 64 and not has_bit(rest, i - first)) {
          is_empty(slot)
        } else {
          identical(slot, (old slots)[i])
        }
      }

      invariant 0 <= next <= first + 64 and 0 <= group < ends.size and end == ends[group]

      // Since the last check, at most 64 slots have been added.
      invariant sum.are_within(max_amount + max(next - first, 0) * (1 << 52))

      invariant every a in next..min(first + 64, policies.size) {
        (a >= first and has_bit(rest, a - first)) or is_empty((old slots)[a])
      }

      account = first + masks.first_set_bit(rest)
      rest = masks.clear_first_set_bit(rest)
      spec (last_group, last_sum, last_sums) = (group, sum, sums[..])
      if account >= end {
        sums[group] = sum
        while account >= ends[group] {
          invariant last_group <= group and (group == 0 or ends[group - 1] <= account)

          group += 1
        }

        (end, sum) = (ends[group], sums[group])
      }

      proof skip_empty_slots(
        next,
        account,
        last_group,
        group,
        last_sum,
        sum,
        last_sums,
        sums,
        old sums,
        policies,
        ends,
        old slots,
      )
      spec earlier_sum = sum
      sum.add(policies[account], take_damage(edit slots[account]))
      proof add_account(
        account,
        earlier_sum,
        sum,
        (old sums)[group],
        start_of(group, ends),
        policies,
        old slots,
      )
      spec next = account + 1
    }

    sum.check()
  }

  proof finish_groups(next, group, sum, sums, old sums, policies, ends, old slots)
  sums[group] = sum
}

// The sites of `accounts`, which get new numbers from `first_number` on.
pub fn Block.sites_of(self, accounts: [Size], first_number: Size) -> List<Site> {
  if accounts.is_empty() { return [] }
  var numbers = List.filled(@slot_count, tiles.unwanted)
  for i, account in accounts { numbers[account] = u32(first_number + i) }
  for giant in @giants {
    numbers[giant.first_slot..giant.end_slot].fill(numbers[giant.account])
  }

  @layout.sites(numbers)
}

// As `Book.ceilings`.
pub fn Block.ceilings(
  self,
  tracks: [[TrackPoint]],
  weights: [F64],
  all_curves: [Curve],
) -> List<F64> {
  var by_slot = List.filled(@slot_count, 0.0)
  @layout.add_ceilings(tracks, weights, all_curves, edit by_slot)
  for giant in @giants {
    by_slot[giant.account] = by_slot[giant.first_slot..giant.end_slot].sum()
  }

  by_slot.truncate(@policies.size)
  by_slot
}
