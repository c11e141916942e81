// Drafts the next edition, by writing new files for the shards that a batch changes. No reader
// knows of those files until the draft is published.
import cores
import io
import parallel
import ./batch { Batch, Entry, Span, Tally }
import ./layout
import ./manifest { Edition, Listing, Manifest }
import ./splitting { Search }

// How many new shards are made at once, and so held in memory, when one shard turns into many.
const shards_per_round = 32

pub data Draft { next: Manifest, keys: Tally, shards: ShardCounts }

// Each shard of the published edition is kept or retired, and each of the next is kept or built.
pub data ShardCounts { kept: Int, retired: Int, built: Int }

// A shard and its changes. A table with no shards has one job, which has no shard.
data Job { listing: Listing?, span: Span }

// The shards that take a job's place in the next edition.
data Outcome { listings: List<Listing>, tally: Tally = Tally {} }

pub fn draft(folder: Path, published: Manifest, changes: Batch, search: Search) -> Draft {
  jobs = divide(published.shards, changes)
  outcomes = cores.map(jobs, job => run_job(folder, published, changes, search, job))

  var shards = List<Listing>(), tally = Tally {}
  for outcome in outcomes {
    shards.extend(outcome.listings)
    tally = tally.plus(outcome.tally)
  }

  next = Manifest { ..published, edition: next_edition(published), shards }
  kept = next.shards.count(listing => listing.built_in != next.edition)
  counts = ShardCounts {
    kept,
    retired: published.shards.size - kept,
    built: next.shards.size - kept,
  }

  Draft { next, keys: tally, shards: counts }
}

fn next_edition(published: Manifest) -> Edition { published.edition + 1 }

// Gives each change to its shard. The first shard also takes the routes below its own.
fn divide(shards: [Listing], changes: Batch) -> List<Job> {
  if shards.is_empty() {
    return [Job { listing: none, span: Span { start: 0, end: changes.size() } }]
  }

  var jobs = List<Job>(), start: Size = 0
  for i, listing in shards {
    end = if shards.get(i + 1) is some(after) {
      changes.count_before(after.first_route)
    } else {
      changes.size()
    }

    jobs.push(Job { listing, span: Span { start, end } })
    start = end
  }

  jobs
}

fn run_job(folder: Path, published: Manifest, changes: Batch, search: Search, job: Job) -> Outcome {
  // A shard that has no changes is kept, and its file isn't touched.
  claim if job.span.start == job.span.end and job.listing is some(listing) {
    succeeds
      and result.listings == [listing]
      and layout.read_shard never called
      and io.save never called
  }

  unchanged = Outcome { listings: if job.listing is some(listing) { [listing] } else { [] } }
  if job.span.start == job.span.end { return unchanged }

  hasher = published.hasher()
  var file = List<u8>(), stored = List<Entry>()
  if job.listing is some(listing) {
    size = layout.read_shard(folder, listing, edit file)
    records = layout.records_in(file[..size], listing)
    routes = hasher.routes(records.size, i => records[i].key)
    stored = List.filled_by(records.size, i => Entry { route: routes[i], record: records[i] })
  }

  merged = changes.merge(job.span, stored)
  if merged.tally == Tally {} { return unchanged }
  Outcome { listings: write_shards(folder, published, merged.entries, search), tally: merged.tally }
}

// The files aren't synced yet, since it's much quicker to sync them all together.
fn write_shards(
  folder: Path,
  published: Manifest,
  entries: [Entry],
  search: Search,
) -> List<Listing> {
  hasher = published.hasher()
  var listings = List<Listing>()
  for parts in splitting.split_to_size(entries, published.settings).chunks(shards_per_round) {
    for shards in parallel.map(parts, part => splitting.seal_or_split(part, hasher, search)) {
      for made in shards {
        listing = Listing {
          first_route: made.first_route,
          built_in: next_edition(published),
          summary: made.sealed.summary,
        }

        io.save("{folder}/{layout.shard_name(listing)}", made.sealed.file, durable: false)
        listings.push(listing)
      }
    }
  }

  listings
}
