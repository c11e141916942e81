// Drafts the next edition, by writing new files for the shards that a batch changes. No reader
// knows of those files until the draft is published.
import cores
import io
import parallel
import ./batch { Batch, Change, Entry, Mode, Span, Tally }
import ./bucket
import ./bulk { Bulk }
import ./hashing { Hasher, Route }
import ./intake { Intake }
import ./layout { Snapshot }
import ./manifest { Edition, Listing, Manifest, Patch, PatchFile }
import ./meaning { Pair }
import ./patch
import ./piece
import ./shard { Summary }
import ./sizes { Sizes }
import ./splitting { NewShard, Search }

// How many new shards are made at once, and so held in memory, when one shard turns into many.
const shards_per_round = 32

// How many changed shards a core takes at a time, and so how many patches can share a file.
const max_jobs_per_group = 32

// A shard is rebuilt in bulk if it has this many times more changes than a job should.
const bulk_factor = 4

// A shard is written whole again once its patch would be larger than this part of its file.
const patch_divisor = 8

pub data Draft { next: Manifest, keys: Tally, shards: ShardCounts }

// Each shard of the published edition is kept or retired, and each of the next is kept or built.
pub data ShardCounts { kept: Int, retired: Int, built: Int }

// A shard and its changes. A table with no shards has one job, which has no shard.
data Job { listing: Listing?, span: Span, mode: Mode }

// The shards that take a job's place in the next edition.
data Outcome { listings: List<Listing>, tally: Tally = Tally {} }

pub fn draft(
  folder: io.Folder,
  published: Manifest,
  changes: Intake,
  search: Search,
  sizes: Sizes,
) -> Draft {
  groups = group(published.shards, changes, sizes)
  outcomes = cores.map(groups, which => {
    if needs_bulk(published.shards, which.start, changes, sizes) { return none }
    some(run_group(folder, published, changes, search, which))
  })

  var shards = List<Listing>(), tally = Tally {}
  for i, done in outcomes {
    // A shard that's rebuilt in bulk gets all the cores.
    outcome = done else run_bulk(folder, published, changes, search, sizes, groups[i].start)
    shards.extend(outcome.listings)
    tally = tally.plus(outcome.tally)
  }

  next = Manifest { ..published, edition: next_edition(published), shards }
  kept = next.shards.count(listing => listing.changed_in() != next.edition)
  counts = ShardCounts {
    kept,
    retired: published.shards.size - kept,
    built: next.shards.size - kept,
  }

  Draft { next, keys: tally, shards: counts }
}

fn next_edition(published: Manifest) -> Edition { published.edition + 1 }

// The first shard also takes the routes below its own.
fn lowest_route(shards: [Listing], at: Size) -> Route {
  if at == 0 { 0 } else { shards[at].first_route }
}

fn highest_route(shards: [Listing], at: Size) -> Route {
  shards.get(at + 1).map(after => after.first_route - 1) else Int.max_value()
}

// The parts of a batch that may have changes for some neighboring shards.
fn parts_for(shards: [Listing], which: Span, changes: Intake) -> Span {
  claim every route: Route {
    every at in which.start..which.end {
      if manifest.are_in_order(shards)
          and manifest.takes(shards, at, route)
          and which.end <= max(shards.size, 1) {
        result.start <= piece.part_for(route, changes.part_count()) < result.end
      }
    }
  } by {
    if not shards.is_empty() { manifest.routes_rise(shards, which.start, at) }

    piece.parts_rise(lowest_route(shards, which.start), route, changes.part_count())
  }

  Span {
    start: changes.part_of(lowest_route(shards, which.start)),
    end: changes.part_of(highest_route(shards, which.end - 1)) + 1,
  }
}

// The first and last parts don't count, since they're loaded whole anyway.
fn needs_bulk(shards: [Listing], at: Size, changes: Intake, sizes: Sizes) -> Bool {
  parts = parts_for(shards, Span.only(at), changes)
  parts.size() > 2
    and would_fill(bulk_factor, Span { start: parts.start + 1, end: parts.end - 1 }, changes, sizes)
}

// Whether some parts have enough changes for this many jobs, by their number or by their bytes.
fn would_fill(job_count: Size, parts: Span, changes: Intake, sizes: Sizes) -> Bool {
  changes.count_in(parts) >= job_count * sizes.job_changes
    or changes.bytes_in(parts) >= job_count * sizes.job_bytes
}

// Shares the shards out evenly, by how many may have changes, and so that no group has too many
// changes to hold in memory. A shard that needs bulk is in a group by itself, and a table with no
// shards has one group, for the shard that it would have.
fn group(shards: [Listing], changes: Intake, sizes: Sizes) -> List<Span> {
  // Each shard is in exactly one group.
  claim follow_on(result, max(shards.size, 1))
  claim every which in result {
    which.size() == 1 or not needs_bulk(shards, which.start, changes, sizes)
  }

  may_change = List.filled_by(shards.size, at => {
    changes.mode == :replace or changes.count_in(parts_for(shards, Span.only(at), changes)) > 0
  })

  limit = (may_change.count(it => it) / 8).clamp(1, max_jobs_per_group)
  var groups = List<Span>(), start = 0, count = 0
  for end in 1..shards.size {
    invariant start < end and follow_on(groups, start)
    invariant start + 1 == end or not needs_bulk(shards, start, changes, sizes)
    invariant every which in groups {
      which.size() == 1 or not needs_bulk(shards, which.start, changes, sizes)
    }

    if may_change[end - 1] { count += 1 }

    // A part is loaded whole, so the last one isn't a reason to end a group.
    parts = parts_for(shards, Span { start, end }, changes)
    is_full = would_fill(1, Span { ..parts, end: parts.end - 1 }, changes, sizes)
    is_apart =
      needs_bulk(shards, end - 1, changes, sizes) or needs_bulk(shards, end, changes, sizes)
    if count == limit or is_full or is_apart {
      groups.push(Span { start, end })
      (start, count) = (end, 0)
    }
  }

  groups.push(Span { start, end: max(shards.size, 1) })
  groups
}

// The spans go from 0 to `end`, with no gap or overlap, and none is empty.
spec fn follow_on(spans: [Span], end: Int) -> Bool {
  (spans.last()?.end else 0) == end and every i, span in spans {
    span.start < span.end and span.start == if i == 0 { 0 } else { spans[i - 1].end }
  }
}

// The job is for this shard, and has just the changes whose routes it takes.
spec fn Job.is_for(self, shards: [Listing], at: Int, changes: Batch) -> Bool {
  @listing == shards.get(at)
    and @span.end <= changes.size()
    and every i, route in changes.routes() {
      (@span.start <= i < @span.end) == manifest.takes(shards, at, route)
    }
}

// Gives a shard its changes.
fn job_for(shards: [Listing], at: Size, changes: Batch, mode: Mode) -> Job {
  require at < max(shards.size, 1)
  claim result.is_for(shards, at, changes) and result.mode == mode

  start = changes.count_before(lowest_route(shards, at))
  end = if shards.get(at + 1) is some(after) {
    changes.count_before(after.first_route)
  } else {
    changes.size()
  }

  Job { listing: shards.get(at), span: Span { start, end }, mode }
}

// What a group's jobs share: a buffer for reading shards, and the file that their patches go in.
type Workspace { buffer: List<u8> = [], patch_file: PatchFile, patches: List<u8> = [] }

fn run_group(
  folder: io.Folder,
  published: Manifest,
  all_changes: Intake,
  search: Search,
  which: Span,
) -> Outcome {
  // Each shard is run once, in order, with its own changes.
  claim before run_job(_, _, given, _, job, _) {
    job.is_for(published.shards, which.start + run_job.calls.size, given)
      and job.mode == all_changes.mode
  }

  claim if succeeds { run_job.calls.size == which.size() }

  loaded = all_changes.load(parts_for(published.shards, which, all_changes))
  changes = all_changes.batch_of(loaded)
  first_route = published.shards.get(which.start)?.first_route else 0
  var space = Workspace { patch_file: PatchFile { built_in: next_edition(published), first_route } }
  var all = Outcome { listings: [] }
  for at in which.start..which.end {
    invariant run_job.calls.size == at - which.start

    job = job_for(published.shards, at, changes, all_changes.mode)
    outcome = run_job(folder, published, changes, search, job, edit space)
    all.listings.extend(outcome.listings)
    all.tally = all.tally.plus(outcome.tally)
  }

  if not space.patches.is_empty() {
    layout.write(folder, layout.patch_name(space.patch_file), space.patches)
  }

  all
}

fn run_job(
  folder: io.Folder,
  published: Manifest,
  changes: Batch,
  search: Search,
  job: Job,
  edit space: Workspace,
) -> Outcome {
  // An update keeps a shard that it has no changes for, and doesn't touch its file.
  claim if job.mode == :update and job.span.start == job.span.end and job.listing is some(listing) {
    succeeds
      and result.listings == [listing]
      and layout.read_shard never called
      and layout.write never called
      and space.patches == old space.patches
  }

  // A replacement patches no shard, and neither keeps nor drops one without checking it.
  claim if job.mode == :replace { try_patch never called }
  claim if succeeds and job.mode == :replace and job.listing is some(listing) {
    layout.entries_in(_, listing, _) returned _
  }

  // No key is patched into a shard whose range doesn't have its route.
  claim before try_patch(_, patched, _, given, _, _, _) {
    job.listing == patched
      and given == changes.all()[job.span.start..job.span.end]
      and every route in changes.routes()[job.span.start..job.span.end] {
        route > patched.first_route
      }
  }

  claim before try_patch(_, patched, bytes, _, _, _, _) {
    every disk: Snapshot {
      if disk.was_read() {
        patched.shard_in(bytes, published.hasher())
          == disk.shard(folder, patched, published.hasher())
      }
    }
  }

  // Otherwise the new shards get just what the changes leave of the old one.
  claim before write_shards(_, _, entries, _) {
    every disk: Snapshot {
      if disk.was_read() and job.is_sound(folder, published, changes, disk) {
        batch.are_sound(entries, published.hasher())
          and batch.are_in_order(entries)
          and job.leaves(batch.pairs(entries), folder, published, changes, disk)
      }
    }
  }

  // If it does neither, the changes leave the shard as it is.
  claim every disk: Snapshot {
    if succeeds and disk.was_read() and job.is_sound(folder, published, changes, disk) {
      (any try_patch returned patched { patched == result })
        or (any write_shards returned listings { listings == result.listings })
        or (result == job.unchanged()
          and job.leaves(job.stored(folder, published, disk), folder, published, changes, disk))
    }
  }

  if job.mode == :update and job.span.start == job.span.end { return job.unchanged() }

  var stored = List<Entry>()
  if job.listing is some(listing) {
    size = layout.read_shard(folder, listing, edit space.buffer)
    bytes = space.buffer[..size]

    // A shard is named for its lowest route, so it's written whole if that might change. And a
    // patch would keep the keys that a replacement doesn't mention.
    if job.mode == :update
        and job.span.start >= changes.count_before(listing.first_route + 1)
        and is_worth_patching(listing, job.span.end - job.span.start) {
      patched = try_patch(
        published,
        listing,
        bytes,
        changes.changes_in(job.span),
        search,
        space.patch_file,
        edit space.patches,
      )
      if patched is some(outcome) { return outcome }
    }

    stored = layout.entries_in(bytes, listing, published.hasher())
  }

  merged = changes.merge(job.span, stored, job.mode)
  if merged.tally == Tally {} { return job.unchanged() }
  Outcome { listings: write_shards(folder, published, merged.entries, search), tally: merged.tally }
}

fn Job.unchanged(self) -> Outcome {
  Outcome { listings: if @listing is some(listing) { [listing] } else { [] } }
}

// What's in the slots of the job's shard.
spec fn Job.stored(self, folder: io.Folder, published: Manifest, disk: Snapshot) -> List<Pair> {
  listing = @listing else return []
  disk.shard(folder, listing, published.hasher()).slots()
}

// The shard is as a builder leaves one, and isn't in the first format.
spec fn Job.is_sound(
  self,
  folder: io.Folder,
  published: Manifest,
  changes: Batch,
  disk: Snapshot,
) -> Bool {
  changes.is_routed(published.hasher())
    and @span.end <= changes.size()
    and if @listing is some(listing) {
      not listing.summary.is_first_format()
        and disk.shard(folder, listing, published.hasher()).is_perfect()
    }
}

spec fn Job.leaves(
  self,
  pairs: [Pair],
  folder: io.Folder,
  published: Manifest,
  changes: Batch,
  disk: Snapshot,
) -> Bool {
  @span.end <= changes.size()
    and batch.are_left(
      pairs,
      batch.base(@stored(folder, published, disk), @mode),
      changes.all()[@span.start..@span.end],
    )
}

fn run_bulk(
  folder: io.Folder,
  published: Manifest,
  changes: Intake,
  search: Search,
  sizes: Sizes,
  at: Size,
) -> Outcome {
  hasher = published.hasher()
  var buffer = List<u8>(), stored = List<Entry>(), unchanged = Outcome { listings: [] }
  if published.shards.get(at) is some(listing) {
    size = layout.read_shard(folder, listing, edit buffer)
    stored = layout.entries_in(buffer[..size], listing, hasher)
    stored.sort_by_int(entry => entry.route)
    unchanged.listings.push(listing)
  }

  (lowest, highest) = (lowest_route(published.shards, at), highest_route(published.shards, at))
  whole = Bulk { stored, lowest, highest, changes }
  census = whole.census()
  if census.tally == Tally {} { return unchanged }

  stretches = census.stretches(
    max(sizes.job_changes, published.settings.max_shard_keys),
    max(sizes.job_bytes, published.settings.max_shard_bytes),
  )
  listings = cores.map(stretches, stretch => {
    var made = List<Listing>()
    whole.each_run(census, stretch, published.settings.max_shard_keys, sizes, (edit entries) => {
      if splitting.seal_whole(entries, published.settings, hasher, search) is some(only) {
        made.push(write_shard(folder, published, only))
      } else {
        entries.sort_by_int(entry => entry.route)
        made.append(write_shards(folder, published, entries, search))
      }
    })

    made
  })

  Outcome { listings: listings.flatten(), tally: census.tally }
}

// A shard in an earlier format is written whole, since a lookup has to read all of one to check it.
fn is_worth_patching(listing: Listing, change_count: Size) -> Bool {
  listing.summary.lists_checksums
    and listing.summary.bucket_count is some(count)
    and change_count * patch_divisor <= count
}

// Adds a shard's patch to `patches`, or returns none if the shard has to be written whole or split.
fn try_patch(
  published: Manifest,
  listing: Listing,
  bytes: [u8],
  changes: [Change],
  search: Search,
  file: PatchFile,
  edit patches: List<u8>,
) -> Outcome? {
  spec hasher = published.hasher()
  spec before = listing.shard_in(bytes, hasher)
  claim patches.size >= old patches.size and patches[..old patches.size] == old patches

  // The new listing leads to a shard that has all of the changes, and a slot for each of its keys.
  claim if succeeds
      and result is some(outcome)
      and before.is_perfect()
      and batch.keys_differ(changes) {
    outcome.listings is [next]
      and ((next == listing and patch.follows(before, before, changes, outcome.tally))
        or (next.patch is some(its)
          and its.file == file
          and its.at + its.summary.size == patches.size
          and patch.follows(
            next.shard(
              meaning.part(bytes, 0, listing.summary.file_size),
              patches[its.at..],
              hasher,
            ),
            before,
            changes,
            outcome.tally,
          )))
  }

  // It's still the same file, and it isn't patched past the table's limit of keys.
  claim if succeeds and result is some(outcome) and outcome.listings is [next] {
    next.first_route == listing.first_route
      and next.built_in == listing.built_in
      and next.summary.key_count
        == listing.summary.key_count + outcome.tally.added - outcome.tally.deleted
      and (next == listing or next.summary.key_count <= published.settings.max_shard_keys)
  }

  contents = layout.contents_of(bytes, listing)
  outcome = patch.make(contents, changes, published.hasher(), search.effort.tries) catch _ {
    fail layout.damaged_shard(listing)
  }

  made = match outcome {
    :unchanged => return Outcome { listings: [listing] }
    :no_function => return none
    :patched(patched) => patched
  }

  key_count = listing.summary.key_count + made.tally.added - made.tally.deleted
  record_bytes = listing.summary.record_bytes + made.added_bytes
  if not (1 <= key_count <= published.settings.max_shard_keys)
      or not (0 <= record_bytes <= published.settings.max_shard_bytes)
      or made.bytes.size * patch_divisor > listing.summary.file_size {
    return none
  }

  next = Listing {
    ..listing,
    summary: Summary { ..listing.summary, key_count, record_bytes },
    patch: Patch { file, at: patches.size, summary: made.summary },
  }

  patches.extend(made.bytes)
  Outcome { listings: [next], tally: made.tally }
}

// The files aren't synced yet, since it's much quicker to sync them all together.
fn write_shards(
  folder: io.Folder,
  published: Manifest,
  entries: [Entry],
  search: Search,
) -> List<Listing> {
  hasher = published.hasher()
  var listings = List<Listing>()
  for parts in splitting.split_to_size(entries, published.settings).chunks(shards_per_round) {
    for shards in parallel.map(parts, part => splitting.seal_or_split(part, hasher, search)) {
      for made in shards { listings.push(write_shard(folder, published, made)) }
    }
  }

  listings
}

fn write_shard(folder: io.Folder, published: Manifest, made: NewShard) -> Listing {
  listing = Listing {
    first_route: made.first_route,
    built_in: next_edition(published),
    summary: made.sealed.summary,
  }

  layout.write(folder, layout.shard_name(listing), made.sealed.file)
  listing
}
