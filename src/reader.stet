// Reads one edition of a table.
import ./layout
import ./manifest { Manifest }
import ./shard { Record }

pub type Reader { folder: Path, pub readonly manifest: Manifest }

// Opens the edition that's published now.
pub fn Reader.open(folder: Path) -> Reader {
  edition = layout.published_edition(folder)
  file = layout.open(folder, layout.manifest_name(edition))
  Reader { folder, manifest: layout.read_manifest(file, edition) }
}

// Passes on the records of each shard in turn.
pub fn Reader.each_shard<E>(self, visit: fn([Record]) fails E) {
  for listing in @manifest.shards {
    file = layout.read_shard(@folder, listing)
    visit(layout.records_in(file, listing))
  }
}
