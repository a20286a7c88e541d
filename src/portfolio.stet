// The insured sites, and what storms do to the accounts that own them.
import parallel
import ./block { Block, Sums, Tally }
import ./contracts { Gross, Policy }
import ./curves { Curve }
import ./money { Amount, max_amount }
import ./neighbors { Spot }
import ./survey { Survey }
import ./tiles { Site, batch_size }
import ./wind { TrackPoint }

pub data Account { name: Text, policy: Policy }

// Block b has the accounts from b * block_size on.
pub type Portfolio {
  pub readonly account_names: List<Text>,
  pub readonly site_count: Size,
  pub readonly value: Amount,
  curves: List<Curve>,
  block_size: Size,
  blocks: List<Block>,
  survey: Survey,
}

pub fn Portfolio.new(
  take accounts: List<Account>,
  take curves: List<Curve>,
  sites: [Site],
  block_size: Size = block.most_accounts,
) -> Portfolio {
  require sites.sum(site => site.value) <= max_amount, 1 <= block_size <= block.most_accounts
  require every site in sites { site.account < accounts.size and site.curve < curves.size }

  var by_block = List.filled(accounts.size.ceil_div(block_size), List<Site>())
  for site in sites {
    by_block[site.account / block_size].push(Site {
      ..site,
      account: u32(site.account % block_size),
    })
  }

  Portfolio {
    account_names: accounts.map(account => account.name),
    site_count: sites.size,
    value: sites.sum(site => site.value),
    block_size,
    survey: Survey.new(by_block.map(own => own[..]), curves),
    blocks: parallel.filled_by(by_block.size, b => {
      Block.new(accounts.chunk_up_to(b, block_size).map(one => one.policy), by_block[b], curves)
    }),
    curves,
  }
}

// The storm does no more damage than this.
pub fn Portfolio.ceiling(self, track: [TrackPoint]) -> Amount { @survey.ceiling(track, @curves) }

// Divides the storms that may do damage into jobs for `run`, as positions in `tracks`. A batch
// takes less time when its storms strike the same sites, so those that are alike go together.
pub fn Portfolio.plan(self, tracks: [[TrackPoint]]) -> List<List<Size>> {
  var spots = List<Spot>()
  for i, footprint in parallel.map(tracks, track => @survey.footprint(track)) {
    if footprint is some(position) { spots.push(Spot { position, item: u32(i) }) }
  }

  neighbors.group(edit spots, batch_size)
  batches_in_job = (spots.size / (128 * batch_size)).clamp(1, 4)
  spots.chunks(batches_in_job * batch_size).map(job => job.map(spot => Size(spot.item)))
}

// Runs the storms of `job`. The accounts are divided into groups, of which group g ends at
// `ends[g]`. For each storm, `add` gets its place in the job, and then each damaged group and its
// loss, in order. A group's loss may come in several parts, also in the order of the accounts.
pub fn Portfolio.run(
  self,
  tracks: [[TrackPoint]],
  job: [Size],
  ends: [Size],
  add: fn(Size, Size, Gross),
) {
  own_tracks = job.map(storm => tracks[storm])
  var tally = Tally.new(@blocks.map(one => one.slot_count).max() else 0)
  for b, one in @blocks {
    (first, size) = (b * @block_size, one.policies.size)
    first_group = ends.partition_point(end => end <= first)
    last_group = ends.partition_point(end => end < first + size)
    own_ends = ends[first_group..=last_group].map(end => Size(min(end - first, size)))
    var sums = List.filled(own_ends.size, Sums.zero())
    for start in 0..job.size by batch_size {
      batch = own_tracks[start..].first_items(batch_size)
      one.run(batch, @curves, own_ends, edit tally, edit sums)
      for g, sum in sums {
        for s in 0..batch.size {
          gross = sum.gross(s)
          if gross.damage > 0 { add(start + s, first_group + g, gross) }
        }
      }
    }
  }
}
