// What a command may print, and its exit code.
import server/scenarios { CommandResult }

pub fn printed(stdout: Str) -> CommandResult { CommandResult { stdout } }

pub fn refused(exit_code: Int, message: Str) -> CommandResult {
  CommandResult { exit_code, stderr: "sealed: {message}\n" }
}

pub fn no_table() -> CommandResult { refused(2, "there's no table in that folder") }

pub fn no_hash(key_count: Int) -> CommandResult {
  refused(3, "no hash was found for a shard of {key_count} keys")
}

pub fn damage_to(name: Str) -> Text { "the file {name} is damaged or missing" }

pub fn damaged(name: Str) -> CommandResult { refused(4, damage_to(name)) }

pub fn not_kept(edition: Int) -> CommandResult { refused(2, "edition {edition} isn't kept") }

pub fn still_in_use(edition: Int) -> CommandResult {
  refused(5, "edition {edition} is still in use, and is later than the published one")
}

pub fn was_replaced() -> CommandResult {
  refused(5, "the table was replaced while the batch was being read")
}

// What may be wrong with a line of a batch.
pub const not_a_change = "expected put<TAB>KEY<TAB>VALUE or del<TAB>KEY"
pub const unfinished = "the line has no ending, so the batch may have been cut short"
pub const no_end = "expected end, so the batch may have been cut short"
pub const no_lines = "expected begin or a change, so the batch may have been cut short"
