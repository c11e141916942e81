// Looks at the simulated machine's files, moves them and harms them. A name is one in the folder t.
import file_details
import io
import server/scenarios {
  CommandResult, main_host, read_file_bytes, remove_file, run_command, write_file,
}
import /src/manifest { Manifest }

pub fn file_names(folder: Path = "t") -> List<Text> {
  main_host().run_function(() => io.list_names(folder) catch e { panic("{e}") })
}

pub fn patch_names() -> List<Text> { file_names().filter(name => name.starts_with("patch-")) }

pub fn bytes_of(name: Str) -> List<u8> { read_file_bytes("t/{name}") else panic("t has no {name}") }

pub fn saved_manifest(edition: Int) -> Manifest {
  manifest.decode<Manifest>(bytes_of("edition-{edition}")) else panic("it's sound")
}

pub type Files = List<(Text, List<u8>)>

pub fn files_in(folder: Path) -> Files {
  names = file_names(folder)
  main_host().run_function(() => {
    names.map(name => (name, io.read("{folder}/{name}"))) catch e { panic("{e}") }
  })
}

pub fn install(files: [(Str, [u8])]) {
  for (name, contents) in files { write_file("t/{name}", contents) }
}

// Does what `cp -al t FOLDER` does.
pub fn link_copy(folder: Path) {
  names = file_names()
  main_host().run_function(() => {
    io.make_folders(folder) catch e { panic("{e}") }
    for name in names {
      file_details.make_hard_link("t/{name}", "{folder}/{name}") catch e { panic("{e}") }
    }
  })
}

// Does what `cp -r --remove-destination backup/. t/` does.
pub fn restore(backup: Files) {
  main_host().run_function(
    () => for (name, contents) in backup {
      io.save("t/{name}", contents) catch e { panic("{e}") }
    }
  )
}

// Makes or replaces the link in one step, as a deployment would.
pub fn link_live_to(folder: Path) {
  main_host().run_function(() => {
    file_details.make_symlink(folder, "next") catch e { panic("{e}") }
    io.rename("next", "live") catch e { panic("{e}") }
  })
}

pub fn remove_table() {
  main_host().run_function(() => io.remove_tree("t") catch e { panic("{e}") })
}

// Flips the bits of `mask` in one byte of a table's file. A position past the end wraps around.
pub fn flip_bits(name: Str, position: Int, mask: u8 = 1) {
  var contents = bytes_of(name)
  contents[position % contents.size] ^= mask
  write_file("t/{name}", contents)
}

fn cut_short(name: Str, size: Size) { write_file("t/{name}", bytes_of(name)[..size]) }

pub fn fill_with_junk(name: Str) { write_file("t/{name}", "junk\n") }

// The test runs once for each of these ways.
pub fn remove_or_fill_with_junk(name: Str) {
  if each("remove", "junk") == "remove" { remove_file("t/{name}") } else { fill_with_junk(name) }
}

// Harms a shard's file or a patch. The test runs once for each way, of which one cuts it to a size.
pub fn harm_each_part(name: Str, cut_size: Size) {
  match each("header", "bucket", "cut", "missing") {
    "header" => flip_bits(name, 4)
    "bucket" => flip_bits(name, bytes_of(name).size - 1)
    "cut" => cut_short(name, cut_size)
    else => remove_file("t/{name}")
  }
}

// One of a command's calls to the disk, which is to fail.
pub type DiskFault { call: Int, was_reached: Bool = false }

pub fn DiskFault.run_command(edit self, command: Str, input: Str = "") -> CommandResult {
  main_host().edit_disk(disk => disk.failing_calls = [@call])
  result = run_command(command, input: input)
  main_host().edit_disk(disk => @was_reached = replace(edit disk.failing_calls, []).is_empty())
  result
}

// Runs a trial with a fault at each call in turn, until its command ends before the fault.
pub fn for_each_disk_fault(trial: fn(edit DiskFault)) {
  for call in 0..9999 {
    var fault = DiskFault { call }
    trial(edit fault)
    if not fault.was_reached { return }
  }
}
