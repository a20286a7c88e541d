// A book of accounts: either the whole portfolio's, or a few that have been picked out of it.
import parallel
import ./block { Block, Sums, Tally }
import ./contracts { Gross, Policy }
import ./curves { Curve, Millionths, damage_of }
import ./tiles { Site, Stake, batch_size }
import ./wind { Position, TrackPoint }

// Block b has the accounts from b * block_size on.
pub type Book { block_size: Size, blocks: List<Block> }

// One list for a block would leave its smaller copies behind as it grew.
const chunk_size = 1024

// Sites, sorted into the blocks of their accounts. Each block's are in chunks.
pub type Intake {
  block_size: Size,
  pub readonly by_block: List<List<List<Stake>>>,
  pub readonly site_count: Size = 0,
}

pub fn Intake.new(account_count: Size, block_size: Size = block.most_accounts) -> Intake {
  require 1 <= block_size <= block.most_accounts

  Intake {
    block_size,
    by_block: List.filled(account_count.ceil_div(block_size), List<List<Stake>>()),
  }
}

pub fn Intake.add(edit self, sites: [Site]) {
  claim @block_size == old @block_size and @by_block.size == (old @by_block).size

  // Each block gains its own accounts' sites, in parts that suffer the same damage as they would.
  claim every b, chunks in @by_block {
    every blow: Blow {
      blow.damage_in(chunks)
        == blow.damage_in((old @by_block)[b]) + blow.damage_among(sites, b, @block_size)
    }
  }

  @site_count += sites.size
  for i, site in sites {
    invariant every b, chunks in @by_block {
      every blow: Blow {
        blow.damage_in(chunks)
          == blow.damage_in((old @by_block)[b]) + blow.damage_among(sites[..i], b, @block_size)
      }
    }

    b = site.account / u32(@block_size)
    add_site(edit @by_block[b], Site { ..site, account: site.account - b * u32(@block_size) })
  }
}

// How many accounts have a site, even one that's worth nothing.
pub fn Intake.accounts_with_sites(self) -> Size {
  counts = parallel.map(@by_block, chunks => {
    var has_site = List.filled(@block_size, false)
    for chunk in chunks {
      for stake in chunk { has_site[stake.account] = true }
    }

    has_site.count(has => has)
  })

  counts.sum()
}

inline fn add_site(edit chunks: List<List<Stake>>, site: Site) {
  claim every blow: Blow {
    blow.damage_in(chunks)
      == blow.damage_in(old chunks)
        + blow.damage_to(site.position, site.account, site.curve, site.value)
  }

  if site.whole() is some(stake) { return add_stake(edit chunks, stake) }
  parts = site.parts()
  for i, part in parts {
    invariant every blow: Blow {
      blow.damage_in(chunks)
        == blow.damage_in(old chunks)
          + if blow.hits(site.position, site.account, site.curve) {
            parts[..i].sum(stake => damage_of(stake.value(), blow.share))
          } else {
            0
          }
    }

    add_stake(edit chunks, part)
  }
}

inline fn add_stake(edit chunks: List<List<Stake>>, stake: Stake) {
  claim every blow: Blow {
    blow.damage_in(chunks)
      == blow.damage_in(old chunks)
        + blow.damage_to(stake.position, stake.account, stake.curve, stake.value())
  }

  if chunks.is_empty() or chunks[chunks.size - 1].size == chunk_size {
    chunks.push([])
    chunks[chunks.size - 1].reserve_exact(chunk_size)
  }

  chunks[chunks.size - 1].push(stake)
}

// For claims. It destroys a share of the sites with one place, account and curve, and no others.
data Blow { position: Position, account: u32, curve: u32, share: Millionths }

spec fn Blow.hits(self, position: Position, account: Int, curve: u32) -> Bool {
  identical(position, @position) and account == @account and curve == @curve
}

spec fn Blow.damage_to(self, position: Position, account: Int, curve: u32, value: Int) -> Int {
  if @hits(position, account, curve) { damage_of(value, @share) } else { 0 }
}

spec fn Blow.damage_in(self, chunks: [List<Stake>]) -> Int {
  chunks.sum(
    chunk => chunk.sum(
      stake => @damage_to(stake.position, stake.account, stake.curve, stake.value())
    )
  )
}

// Accounts are numbered from the start of block `b`.
spec fn Blow.damage_among(self, sites: [Site], b: Int, block_size: Size) -> Int {
  sites.sum(site => {
    account = site.account - b * block_size
    if 0 <= account < block_size {
      @damage_to(site.position, account, site.curve, site.value)
    } else {
      0
    }
  })
}

// Empties `intake` a block at a time, so that the sites are never all in memory twice.
pub fn Book.new(policies: [Policy], edit intake: Intake, all_curves: [Curve]) -> Book {
  claim result.is_for(all_curves) and result.block_size == old intake.block_size

  // Each block has its own accounts' policies, and each of their sites once.
  claim result.blocks.size == (old intake.by_block).size
  claim every b, one in result.blocks {
    one.policies == own_policies(b, result.block_size, policies)
      and is_permutation(one.stakes(), (old intake.by_block)[b].flat_map(chunk => chunk))
  }

  block_size = intake.block_size
  var work = List<Pending>()
  for b in 0..intake.by_block.size {
    invariant work.size == b and identical(intake.by_block[b..], (old intake.by_block)[b..])
    invariant every done in 0..b { identical(work[done].chunks, (old intake.by_block)[done]) }

    work.push(Pending { chunks: intake.by_block[b].take() })
  }

  spec given = work[..]
  work.parallel_each((b, edit one) => {
    invariant every done in 0..b {
      work[done].block is some(made)
        and made.is_for(all_curves)
        and made.policies == own_policies(done, block_size, policies)
        and is_permutation(made.stakes(), given[done].chunks.flat_map(chunk => chunk))
    }

    one.block =
      Block.new(copy policies.chunk_up_to(b, block_size), joined(one.chunks.take()), all_curves)
  })

  spec finished = work[..]
  var blocks = List<Block>()
  for b, one in take work {
    invariant blocks.size == b and every done in 0..b {
      finished[done].block is some(made) and identical(blocks[done], made)
    }

    blocks.push(take one.block else panic("each block was made"))
  }

  Book { block_size, blocks }
}

spec fn own_policies(b: Int, block_size: Size, policies: [Policy]) -> [Policy] {
  policies[min(max(b, 0) * block_size, policies.size)..].first_items(block_size)
}

// A block's sites, and then the block that's made from them.
data Pending { chunks: List<List<Stake>>, block: Block? = none }

fn joined(take chunks: List<List<Stake>>) -> List<Stake> {
  claim identical(result, (old chunks).flat_map(chunk => chunk))

  var sites = List<Stake>()
  sites.reserve_exact(chunks.size * chunk_size)
  for chunk in take chunks { sites.extend(chunk) }
  sites
}

// Its sites were laid out for these curves, so the winds that it rules out are harmless to them.
pub spec fn Book.is_for(self, all_curves: [Curve]) -> Bool {
  every one in @blocks { one.is_for(all_curves) }
}

// A book of just `accounts`, which are in rising order.
pub fn Book.select(self, accounts: [Size], all_curves: [Curve]) -> Book {
  claim result.is_for(all_curves)

  found = parallel.filled_by(@blocks.size, b => {
    start = accounts.partition_point(account => account < b * @block_size)
    end = accounts.partition_point(account => account < (b + 1) * @block_size)
    @blocks[b].sites_of(accounts[start..end].map(account => Size(account % @block_size)), start)
  })

  var intake = Intake.new(accounts.size, @block_size)
  for sites in take found { intake.add(sites) }
  policies = accounts.map(account => @blocks[account / @block_size].policies[account % @block_size])
  Book.new(policies, edit intake, all_curves)
}

// For each account, a ceiling on the sum over the storms of its damage times the storm's weight,
// even if each product is rounded up. The weights are from 0 to 1.
pub fn Book.ceilings(
  self,
  tracks: [[TrackPoint]],
  weights: [F64],
  all_curves: [Curve],
) -> List<F64> {
  parallel.map(@blocks, one => one.ceilings(tracks, weights, all_curves)).flatten()
}

// Runs the storms of `job`, which are positions in `tracks`. The accounts are divided into groups,
// of which group g ends at `ends[g]`. For each storm, `add` gets its place in the job, and then
// each damaged group and its loss, in order. A group's loss may come in several parts, also in
// order.
pub fn Book.run(
  self,
  tracks: [[TrackPoint]],
  job: [Size],
  ends: [Size],
  all_curves: [Curve],
  add: fn(Size, Size, Gross),
) {
  proved require @is_for(all_curves)

  own_tracks = job.map(storm => tracks[storm])
  var tally = Tally.new(@blocks.map(one => one.slot_count).max() else 0)
  for b, one in @blocks {
    (first, size) = (b * @block_size, one.policies.size)
    first_group = ends.partition_point(end => end <= first)
    last_group = ends.partition_point(end => end < first + size)
    own_ends = ends[first_group..=last_group].map(end => Size(min(end - first, size)))
    var sums = List.filled(own_ends.size, Sums.zero())
    for start in 0..job.size by batch_size {
      batch = own_tracks[start..].first_items(batch_size)
      one.run(batch, all_curves, own_ends, edit tally, edit sums)
      for g, sum in sums {
        for s in 0..batch.size {
          gross = sum.gross(s)
          if gross.damage > 0 { add(start + s, first_group + g, gross) }
        }
      }
    }
  }
}
