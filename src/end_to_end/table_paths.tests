// A table's path may lead nowhere, or come to lead to another table while a command runs.
import io
import sim
import server/scenarios {
  CommandResult, main_host, read_file_bytes, remove_file, run_command, start_command, write_file,
}
import ./helpers/commands {
  apply_lines, expect_contents, finish_builder, finish_reader, start_builder, start_reader,
}
import ./helpers/disk {
  Files, file_names, files_in, fill_with_junk, link_copy, link_live_to, remove_table, restore,
}
import ./helpers/results { no_end, no_table, printed, refused, was_replaced }
import ./helpers/slow_model { puts }
import ./helpers/tables { with_linked_tables, with_table }

test "a mistyped folder is reported while the pipe is still open" with scenarios {
  with_table(() => {
    builder = start_command("apply nosuch")
    expect builder.wait_for_exit(1s) == 2
    expect builder.stderr() == no_table().stderr
  })
}

table Mishap       | exit_code: Int {
  no_folder        | 2
  empty_folder     | 2
  no_current       | 4
  damaged_current  | 4
  no_manifest      | 4
  damaged_manifest | 4
  not_a_folder     | 5
}

test "whatever keeps a table from opening, `apply` says so before it reads any of its batch"
    with scenarios {
  with_table(() => {
    _ = apply_lines(puts(0, 1))
    mishap = each(Mishap.all)
    match mishap {
      :no_folder => remove_table()
      :empty_folder => for name in file_names() { remove_file("t/{name}") }
      :no_current => remove_file("t/current")
      :damaged_current => fill_with_junk("current")
      :no_manifest => remove_file("t/edition-1")
      :damaged_manifest => fill_with_junk("edition-1")
      :not_a_folder => {
        remove_table()
        write_file("t", "junk\n")
      }
    }

    complaint = run_command("stat t")
    expect complaint.exit_code == mishap.exit_code

    // Reading this pipe would wait forever, and reading this file would fail.
    builder = start_command("apply t")
    expect builder.wait_for_exit(1s) == complaint.exit_code and builder.stderr() == complaint.stderr
    expect run_command("apply t nothing") == complaint
  })
}

test "an open reader keeps its table when its link is pointed at another" with scenarios {
  with_linked_tables(:usual, () => {
    reader = start_reader("live")
    link_live_to("u")
    finish_reader(reader, "monday")
  })
}

test "a builder harms no other table when its link is pointed at one" with scenarios {
  with_linked_tables(:usual, () => {
    write_file("batch", puts(0, 16, "tuesday").join(""))
    _ = sim.pause_at_file_operation(
      50,
      1m,
      () => run_command("apply live batch"),
      _ => link_live_to("u"),
    )
    expect run_command("verify u") == printed("edition 1 is sound\n")
    expect_contents(puts(0, 16, "tuesday"))
  })
}

// What a command printed, and all the files that it left in both tables.
data Aftermath { result: CommandResult, files: List<(Text, List<u8>?)> }

// Points `live` at u just before one of a command's file operations, or before it starts if that's
// 0. Also returns whether the command got that far.
fn run_while_relinking(command: Str, operation: Int) -> (Aftermath, Bool) {
  var aftermath = Aftermath { result: CommandResult {}, files: [] }, was_relinked = true
  with_linked_tables(:usual, () => {
    write_file("batch", puts(0, 2, "tuesday").join(""))
    if operation == 0 {
      link_live_to("u")
      aftermath.result = run_command(command)
    } else {
      (result, relinked) = sim.pause_at_file_operation(
        operation,
        1m,
        () => run_command(command),
        _ => link_live_to("u"),
      )
      (aftermath.result, was_relinked) = (result, relinked is not none)
    }

    paths = file_names("t").map(name => "t/{name}") + file_names("u").map(name => "u/{name}")
    aftermath.files = paths.map(path => (path, read_file_bytes(path)))
  })

  (aftermath, was_relinked)
}

test "whenever its link is switched, a command acts on one table and leaves the other alone"
    with scenarios {
  set_time_limit(120s)
  command = each(
    "apply live batch",
    "clean live",
    "get live k0",
    "dump live",
    "verify live",
    "keep live 2",
    "editions live",
    "diff live 1 1",
    "rollback live 1",
  )
  (on_first, _) = run_while_relinking(command, 9999)
  (on_second, _) = run_while_relinking(command, 0)
  expect on_first.result.exit_code == 0 and on_second.result.exit_code == 0

  (untouched, _) = run_while_relinking("stat live", 0)
  refusal = Aftermath { ..untouched, result: was_replaced() }

  // It has chosen its table by its first operation. A batch looks again once it has been read.
  var is_refusing = command == "apply live batch"
  for operation in 1..9999 {
    (aftermath, was_relinked) = run_while_relinking(command, operation)
    if operation > 1 and aftermath != refusal { is_refusing = false }
    expect aftermath
      == if operation == 1 { on_second } else if is_refusing { refusal } else { on_first }
    if not was_relinked { break }
  }
}

test "an export doesn't go to the table that its link has been switched to" with scenarios {
  with_linked_tables(:usual, () => {
    builder = start_builder("live --replace", puts(20, 24).join(""))
    link_live_to("u")
    result = finish_builder(builder)
    expect run_command("get u k0") == printed("other\n")
    expect_contents(puts(0, 16, "monday"))
    expect result == was_replaced()
  })
}

// What may happen to the table t, or to the link `live`, while a batch for that is arriving.
table Upheaval         | exit_code: Int {
  nothing              | 0
  published_to         | 0
  restored             | 0
  switched_and_back    | 0
  moved_and_followed   | 0
  switched             | 5
  switched_to_its_copy | 5
  switched_to_damage   | 5
  moved_and_made_again | 5
  made_again           | 5
  made_again_alike     | 5
  reseeded_in_place    | 5
  switched_to_no_table | 2
  switched_to_nothing  | 2
  emptied              | 2
  removed              | 2
}

fn make_table(seed: Int) {
  expect run_command("init t --seed {seed}") == CommandResult {}
  _ = apply_lines(puts(0, 4, "own"))
}

fn move_table() {
  main_host().run_function(() => io.rename("t", "moved") catch e { panic("{e}") })
}

// Each has two steps, and more of the batch may arrive between them.
fn Upheaval.begin(self) {
  match self {
    :nothing | :published_to | :restored => {}
    :switched | :switched_and_back | :switched_to_damage => link_live_to("u")
    :switched_to_its_copy => link_copy("twin")
    :switched_to_no_table | :switched_to_nothing => link_live_to("other")
    :moved_and_followed | :moved_and_made_again => move_table()
    :made_again | :made_again_alike | :removed => remove_table()
    :reseeded_in_place | :emptied => for name in file_names() { remove_file("t/{name}") }
  }
}

fn Upheaval.end(self) {
  match self {
    :nothing | :switched | :switched_to_nothing | :emptied | :removed => {}
    :published_to => _ = apply_lines(puts(0, 1, "quick"))
    :restored => restore(files_in("t"))
    :switched_and_back => link_live_to("t")
    :switched_to_its_copy => link_live_to("twin")
    :switched_to_damage => write_file("u/current", "junk\n")
    :switched_to_no_table => write_file("other/letter", "dear")
    :moved_and_followed => link_live_to("moved")
    :moved_and_made_again | :made_again_alike => make_table(1)
    :made_again | :reseeded_in_place => make_table(2)
  }
}

fn all_files() -> Files {
  main_host().run_function(() => {
    found = io.walk(".", _ => true) catch e { panic("{e}") }
    names = found.filter(entry => entry.stat.kind == :file).map(entry => entry.name)
    here = io.Folder.open_to_read(".") catch e { panic("{e}") }
    names.map(name => (name, here.read(name))) catch e { panic("{e}") }
  })
}

test "whatever happens to its path, a batch goes to the table that it was started on, or to none"
    with scenarios {
  set_time_limit(120s)
  (upheaval, options) = (each(Upheaval.all), each("", "--replace"))
  (early_count, is_whole) = each((0, true), (20, true), (20, false))
  lines = puts(0, 30, "new")
  with_linked_tables(:tiny, () => {
    builder = start_builder("live {options}", "begin\n" + lines[..early_count].join(""))
    upheaval.begin()
    builder.type_text(lines[early_count..25].join(""))
    expect builder.wait_for_exit(1s) is none
    upheaval.end()

    before = all_files()
    result = finish_builder(builder, lines[25..].join("") + if is_whole { "end\n" } else { "" })
    if upheaval.exit_code == 0 and is_whole {
      expect result.exit_code == 0
      expect_contents(lines, "live")
      expect run_command("get u k0") == printed("other\n")
    } else {
      expect all_files() == before
      expect result == match upheaval.exit_code {
        0 => refused(2, "line 32: {no_end}")
        2 => no_table()
        else => was_replaced()
      }
    }
  })
}
