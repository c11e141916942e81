import system { FakeDisk }

with Fs, Disk, FileInfo, FileControl = FakeDisk.new()

test "no round of writes overwrites another's bytes, or its own" (rounds: List<List<u8>>) {
  spill = Spill.in_folder(io.Folder.open_or_create("t")) else panic("the folder is there")
  var written = List<(Place, List<u8>)>()
  for sizes in rounds {
    var space = spill.free_space()
    for size in sizes {
      place = space.reserve(size) else panic("there's no spill")

      // A piece is usually a little smaller than its place.
      bytes = List.filled(size - size / 8, u8.wrap(written.size))
      expect spill.write(place, bytes)
      written.push((place, bytes))
    }
  }

  for (place, bytes) in written {
    var found = List<u8>.filled(bytes.size, 0)
    spill.read(place, 0, edit found)
    expect found == bytes
  }
}
