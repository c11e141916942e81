// Temporary files that hold most of a large batch. They have no names, so they go when the program
// ends, and they seldom last long enough to leave the system's cache.
import io
import ./layout

// Only one core at a time can write to a file.
const file_count = 8

pub type Spill { files: List<io.File> }

// Some room in one of the files.
pub data Place { file: Size, at: Size, size: Size }

// Where each file's free space starts. It's only good for one round of writes, in which one core at
// a time reserves places from it, while the others write to theirs.
pub type FreeSpace { starts: List<Size> }

// Returns a spill that has no room.
pub fn Spill.nowhere() -> Spill { Spill { files: [] } }

// A batch can do without a spill, so this has no room if its files can't be made. It's none if the
// folder has been removed.
pub fn Spill.in_folder(folder: io.Folder) -> Spill? {
  files = List.filled_by(file_count, _ => create_unnamed(folder)) catch e {
    return if e.reason is :missing { none } else { Spill.nowhere() }
  }

  Spill { files }
}

// std's takes a path, which may have come to lead to another table, or nowhere.
fn create_unnamed(folder: io.Folder) -> io.File {
  name = layout.spill_name(Random.bytes(8).load_le64(0))
  file = folder.create_new(name, none, mode: 0o600)
  folder.remove(name, durable: false)
  file
}

// All that follows what has been written is free. There's no room if that can't be found out.
pub fn Spill.free_space(self) -> FreeSpace {
  FreeSpace { starts: @files.map(file => file.size()) catch _ { [] } }
}

// Sets room aside in the shortest file.
pub fn FreeSpace.reserve(edit self, size: Size) -> Place? {
  file = try @starts.find_min_by(start => start)
  @starts[file] += size
  Place { file, at: @starts[file] - size, size }
}

// Returns false if the bytes don't fit, or can't be written.
pub fn Spill.write(self, place: Place, bytes: [u8]) -> Bool {
  if bytes.size > place.size { return false }
  @files[place.file].write_at(place.at, bytes) catch _ { return false }
  true
}

pub fn Spill.read(self, place: Place, at: Size, edit into: [u8]) {
  if @files[place.file].read_at(place.at + at, edit into) != into.size { fail @damage(place) }
}

// The failure for bytes that didn't come back as they were written.
pub fn Spill.damage(self, place: Place) -> io.Error { @files[place.file].error(:changed) }
