// Backups that are put back, and the readers and hard-linked copies that mustn't be harmed.
import sim
import server/scenarios { HostProcess, remove_file, run_command, write_file }
import ./helpers/commands {
  expect_diff, expect_contents, expect_files_of, finish_reader, keep_latest, publish_days,
  start_reader,
}
import ./helpers/disk { Files, file_names, files_in, for_each_disk_fault, link_copy, restore }
import ./helpers/results { printed, still_in_use }
import ./helpers/slow_model { KeyNumber, keys_up_to, puts }
import ./helpers/tables { with_table }

// Runs a scene on a table at edition 2, and passes it a backup of edition 1.
fn with_backup(scene: fn(Files)) {
  with_table(() => {
    publish_days(1, 1)
    backup = files_in("t")
    publish_days(2, 2)
    scene(backup)
  })
}

test "a batch after a restore harms no hard-linked copy, whichever folder a reader is open on"
    with scenarios {
  with_backup(backup => {
    link_copy("saved")
    saved = files_in("saved")
    _ = start_reader(each("t", "saved"))
    restore(backup)
    expect run_command("apply t", input: puts(0, 16, "new").join("")) == still_in_use(2)
    expect run_command("get saved k1") == printed("day 2\n")
    expect files_in("saved") == saved
  })
}

// Some of these faults stop the sweep, which then leaves the later edition's files in the way.
test "a batch after a restore harms no hard-linked copy, if the disk fails at any of its calls"
    with scenarios {
  set_time_limit(120s)
  for_each_disk_fault((edit fault) => with_backup(backup => {
    link_copy("saved")
    saved = files_in("saved")
    restore(backup)
    result = fault.run_command("apply t", puts(0, 16, "new").join(""))
    expect files_in("saved") == saved
    if result.exit_code == 0 { expect_contents(puts(0, 16, "new")) }
  }))
}

test "after a restore, nothing is published until the readers of later editions have closed"
    with scenarios {
  with_table(() => {
    keep_latest(2)
    publish_days(1, 1)
    backup = files_in("t")
    later = each(2, 4)
    publish_days(2, later)
    reader = start_reader()
    restore(backup)

    write_file("batch", puts(0, 16, "new").join(""))
    files = files_in("t")
    for command in ["apply t", "rollback t 1"] {
      expect run_command(command) == still_in_use(later)
    }

    command = each("apply t batch", "apply t batch --replace", "rollback t 0")
    expect run_command(command) == still_in_use(later)
    expect files_in("t") == files

    expect run_command("clean t").stdout.ends_with("edition {later} is still in use\n")
    keep_latest(3)
    finish_reader(reader, "day {later}")
    expect run_command(command).stdout.starts_with("published edition 2\n")
    expect_files_of([0, 1, 2])
  })
}

test "a reader keeps its edition even if a restore has replaced its manifest" with scenarios {
  with_table(() => {
    publish_days(1, 1)
    reader = start_reader()
    restore(files_in("t"))
    publish_days(2, 2)
    finish_reader(reader, "day 1")
  })
}

test "a diff keeps both its editions even if a restore has replaced their manifests"
    with scenarios {
  with_table(() => {
    keep_latest(2)
    publish_days(1, 2)
    whole = expect_diff(1, 2, puts(0, 16, "day 2"))

    // By this operation it has opened both editions, and has shards of each still to read.
    (result, cleaned) = sim.pause_at_file_operation(
      50,
      1m,
      () => run_command("diff t 1 2"),
      _ => {
        restore(files_in("t"))
        publish_days(3, 4)
        run_command("clean t")
      },
    )

    expect cleaned
      == printed("removed 0 files\nedition 1 is still in use\nedition 2 is still in use\n")
    expect result == printed(whole)
  })
}

test "a reader of a later edition is found even if the restore has removed its manifest"
    with scenarios {
  with_backup(backup => {
    publish_days(3, 3)
    reader = start_reader()
    remove_file("t/edition-3")
    restore(backup)
    expect run_command("apply t", input: puts(0, 16).join("")) == still_in_use(3)
    finish_reader(reader, "day 3")
  })
}

// A restore counts through the editions that led to the published one, each of which was backed up.
// It may put back only `current`, if the other files are still there.
type Happening =
  | put(KeyNumber)
  | roll_back
  | clean
  | restore(u8, Bool)
  | link_copy
  | open(u8)
  | close

type Happenings = List<Happening> where it.size <= 16

// `answers` is what the edition gave when the reader opened it.
type OpenReader { process: HostProcess, edition: Int, answers: Text }

// A table that keeps two editions, and all that depends on it. There's a backup of each edition.
type Surroundings { backups: List<Files>, readers: List<OpenReader> = [], copies: List<Files> = [] }

fn OpenReader.finish(self) {
  @process.type_text(keys_up_to(24))
  @process.close_input()
  expect @process.wait_for_exit(1s) == 0 and @process.stdout() == "absent\n" + @answers
}

// Runs a command that has something to publish.
fn Surroundings.publish(edit self, command: Str, input: Str = "") {
  result = run_command(command, input: input)
  later = @readers.filter(reader => reader.edition >= @backups.size)
  if later.is_empty() {
    expect result.exit_code == 0
      and result.stdout.starts_with("published edition {@backups.size}\n")
    @backups.push(files_in("t"))
  } else {
    expect later.any(reader => result == still_in_use(reader.edition))
  }
}

fn Surroundings.follow(edit self, happening: Happening, day: Int) {
  published = @backups.size - 1
  match happening {
    :put(last) => @publish("apply t", puts(0, last + 1, "day {day}").join(""))
    :roll_back => if published > 0 { @publish("rollback t {published - 1}") }
    :clean => expect run_command("clean t").exit_code == 0
    :restore(choice, is_partial) => {
      @backups.truncate(Int(choice) % @backups.size + 1)
      (backup, names) = (@backups[@backups.size - 1], file_names())
      restore(
        backup.filter(((name, _)) => not is_partial or name == "current" or not names.has(name))
      )
    }
    :link_copy => {
      link_copy("copy{@copies.size}")
      @copies.push(files_in("t"))
    }
    :open(choice) => {
      edition = max(published - choice % 2, 0)
      answers = run_command("lookup t --edition {edition}", input: keys_up_to(24)).stdout
      @readers.push(OpenReader { process: start_reader("t --edition {edition}"), edition, answers })
    }
    :close => if @readers.pop() is some(reader) { reader.finish() }
  }
}

test "whatever is restored and published, no open reader or hard-linked copy is harmed" (
  happenings: Happenings,
) with scenarios {
  set_time_limit(120s)
  with_table(() => {
    keep_latest(2)
    var around = Surroundings { backups: [files_in("t")] }
    start: List<Happening> = [:put(23), :open(0), :put(23), :link_copy, :open(0)]
    for day, happening in start + happenings + [:put(23), :put(23)] {
      around.follow(happening, day)
    }

    for reader in around.readers { reader.finish() }
    for i, files in around.copies { expect files_in("copy{i}") == files }
    expect run_command("verify t").exit_code == 0
  })
}
