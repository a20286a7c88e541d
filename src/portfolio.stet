// The insured sites, and what storms do to the accounts that own them.
import parallel
import ./book { Book, Intake }
import ./contracts { Policy }
import ./curves { Curve }
import ./grid { Grid }
import ./money { Amount }
import ./names { Names }
import ./neighbors { Spot }
import ./survey { Survey }
import ./tiles { batch_size }
import ./wind { TrackPoint }

pub data Account { name: Text, policy: Policy }

// There's a policy for each name.
pub data Accounts { names: Names, policies: List<Policy> }

pub fn Accounts.of(accounts: [Account]) -> Accounts {
  Accounts {
    names: Names.of(accounts.map(account => account.name)),
    policies: accounts.map(account => account.policy),
  }
}

pub type Portfolio {
  pub readonly account_names: Names,
  pub readonly site_count: Size,
  pub readonly accounts_with_sites: Size,
  pub readonly value: Amount,
  pub readonly curves: List<Curve>,
  pub readonly book: Book,
  pub readonly survey: Survey,
}
  claim @book.is_for(@curves)

pub fn Portfolio.new(
  take accounts: Accounts,
  take curves: List<Curve>,
  take sites: Intake,
) -> Portfolio {
  grid = Grid.new(sites.by_block.flat_map(chunks => chunks.map(chunk => chunk[..])), curves.size)
  (site_count, accounts_with_sites) = (sites.site_count, sites.accounts_with_sites())
  (book, survey) = parallel.both_complete(
    () => Book.new(accounts.policies, edit sites, curves),
    () => Survey.new(grid, curves),
  )

  Portfolio {
    account_names: take accounts.names,
    site_count,
    accounts_with_sites,
    value: survey.value,
    curves,
    book,
    survey,
  }
}

// A longer job is quicker for each batch, since `Book.run` sets up once and takes all of its
// batches past a block while that's in the cache. But the cores share out whole jobs, so a job is
// longer than one batch only if that leaves enough of them to keep every core busy to the end.
// Neither number changes an answer.
const enough_jobs = 128
const most_batches_in_job = 4

// Divides the storms that may do damage into jobs for `Book.run`, as positions in `tracks`. A batch
// takes less time when its storms strike the same sites, so those that are alike go together.
pub fn Portfolio.plan(self, tracks: [[TrackPoint]]) -> List<List<Size>> {
  var spots = List<Spot>()
  for i, footprint in parallel.map(tracks, track => @survey.footprint(track)) {
    if footprint is some(position) { spots.push(Spot { position, item: u32(i) }) }
  }

  neighbors.group(edit spots, batch_size)
  batches_in_job = (spots.size / (enough_jobs * batch_size)).clamp(1, most_batches_in_job)
  spots.chunks(batches_in_job * batch_size).map(job => job.map(spot => Size(spot.item)))
}
