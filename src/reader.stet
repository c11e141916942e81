// Reads one edition of a table.
import ./layout
import ./manifest { Manifest }

pub type Reader { pub readonly manifest: Manifest }

// Opens the edition that's published now.
pub fn Reader.open(folder: Path) -> Reader {
  edition = layout.published_edition(folder)
  file = layout.open(folder, layout.manifest_name(edition))
  Reader { manifest: layout.read_manifest(file, edition) }
}
