// Runs commands on the table t, and checks what they leave.
import server/scenarios {
  CommandResult, HostProcess, becomes_true, run_command, start_command, write_file,
}
import /src/layout
import ./disk { file_names, saved_manifest }
import ./results { printed }
import ./slow_model { puts }

// Applies a batch that has to succeed, and returns the lines of its report.
pub fn apply_lines(lines: [Text], options: Str = "") -> List<Text> {
  outcome = run_command("apply t {options}", input: lines.join(""))
  expect outcome.exit_code == 0 and outcome.stderr == ""
  outcome.stdout.lines().map(line => copy line)
}

pub fn replace_with(lines: [Text]) -> List<Text> { apply_lines(lines, "--replace") }

// Applies a batch from standard input or from a file.
pub fn apply_text(text: [u8], is_from_file: Bool, options: Str = "") -> CommandResult {
  if not is_from_file { return run_command("apply t {options}", input: text) }
  write_file("batch", text)
  run_command("apply t batch {options}")
}

pub fn keep_latest(count: Int) { expect run_command("keep t {count}") == CommandResult {} }

// Publishes these editions. In each, the keys from k0 up to k16 have a value that names it.
pub fn publish_days(first: Int, last: Int) {
  for day in first..=last {
    expect apply_lines(puts(0, 16, "day {day}"))[0] == "published edition {day}"
  }
}

pub fn roll_back(target: Int, expected: Int) {
  expect run_command("rollback t {target}") == printed("published edition {expected}\n")
}

pub data ListedShard { name: Text, key_count: Int }

pub fn listed_shards() -> List<ListedShard> {
  run_command("stat t --shards").stdout.lines()[3..].map(line => {
    [name, "keys", count, ..] = line.words().list() else panic("not a shard's line")
    ListedShard { name, key_count: count.to_int() else panic("not a number") }
  })
}

// Expects a `dump` with these arguments to print just these lines, in any order.
pub fn expect_contents(lines: [Text], arguments: Str = "t") {
  dumped = run_command("dump {arguments}")
  expect dumped.exit_code == 0
  expect dumped.stdout.lines().map(line => "{line}\n").sorted() == lines.sorted()
}

// Expects the folder to have all the files that these editions list, and no others. The last of
// them has to be the published one.
pub fn expect_files_of(editions: [Int]) {
  var names = Set<Text>.of(["current"])
  for edition in editions {
    names.add("edition-{edition}")
    for listing in saved_manifest(edition).shards {
      names.add(layout.shard_name(listing))
      if listing.patch is some(its) { names.add(layout.patch_name(its.file)) }
    }
  }

  expect file_names() == names.keys().sorted()
  published = saved_manifest(editions[editions.size - 1])
  expect listed_shards().map(listed => listed.name)
    == published.shards.map(listing => layout.shard_name(listing))
}

// Expects just these editions to be kept, of those that `publish_days` made.
pub fn expect_kept(count: Int, editions: [Int]) {
  lines = editions.map(edition => "edition {edition} keys {if edition == 0 { 0 } else { 16 }}\n")
  expect run_command("editions t") == printed("keep {count}\n" + lines.join(""))
}

// Expects a diff to have just these lines inside its frame, and returns all of it.
pub fn expect_diff(source: Int, target: Int, lines: [Text]) -> Text {
  result = run_command("diff t {source} {target}")
  expect result.exit_code == 0 and result.stderr == ""
  body = result.stdout.strip_prefix("begin\n")?.strip_suffix("end\n") else panic("it isn't framed")
  expect body.lines().map(line => "{line}\n").sorted() == lines.sorted()
  result.stdout
}

const reading_commands: List<Text> = [
  "get t k3", "lookup t", "dump t", "dump t --framed", "stat t --shards", "verify t",
]

// What each command that reads an edition does, with these options.
pub fn readings(options: Str = "") -> List<CommandResult> {
  reading_commands.map(command => run_command("{command} {options}", input: "k0\nk3\nk399\nx\n"))
}

// Applies some text to a new table, and returns what happened and how many keys that then has.
pub fn apply_to_new_table(text: Str) -> (CommandResult, Size) {
  expect run_command("init copy") == CommandResult {}
  result = run_command("apply copy", input: text)
  (result, run_command("dump copy").stdout.count("\n"))
}

// Checks what a `dump` printed against the whole dump, and what `apply` makes of it.
pub fn expect_whole_or_harmless(dumped: CommandResult, whole: Str) {
  if dumped.exit_code == 0 {
    expect dumped == printed(whole)
    return
  }

  expect apply_to_new_table(dumped.stdout).1 == 0
  if not dumped.stdout.is_empty() {
    start = dumped.stdout.strip_suffix("incomplete\n") else panic("the failure isn't marked")
    expect start.ends_with("\n") and whole.starts_with(start)
  }
}

// Starts a `lookup`, and waits until it has opened the table. It hasn't opened most shards yet.
pub fn start_reader(arguments: Str = "t") -> HostProcess {
  reader = start_command("lookup {arguments}")
  reader.type_text("nothing\n")
  expect becomes_true(1s, () => reader.stdout() == "absent\n")
  reader
}

// Expects the keys from k0 up to k16 to have this value, and then ends the reader.
pub fn finish_reader(reader: HostProcess, value: Str) {
  for n in 0..16 { reader.type_text("k{n}\n") }
  reader.close_input()
  expect reader.wait_for_exit(1s) == 0
  expect reader.stdout() == "absent\n" + "found\t{value}\n".repeat(16)
}

// Starts a batch, and waits until it has taken in some text and wants more.
pub fn start_builder(arguments: Str, text: Str) -> HostProcess {
  builder = start_command("apply {arguments}")
  builder.type_text(text)
  expect builder.wait_for_exit(1s) is none
  builder
}

pub fn finish_builder(builder: HostProcess, text: Str = "") -> CommandResult {
  builder.type_text(text)
  builder.close_input()
  exit_code = builder.wait_for_exit(1s) else panic("it has all of its batch")
  CommandResult { exit_code, stdout: builder.stdout(), stderr: builder.stderr() }
}
