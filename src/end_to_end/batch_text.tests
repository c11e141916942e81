// Which batches are refused for their text: bad lines, frames, and input that's cut short.
import io
import sim
import server/scenarios { main_host, run_command, write_file }
import /src/main { Pieces, on_machine_with, tiny_sizes }
import /src/sizes { Sizes }
import ./helpers/commands { apply_lines, apply_text, expect_contents }
import ./helpers/results { no_end, no_table, not_a_change, printed, refused, unfinished }
import ./helpers/slow_model { puts }
import ./helpers/tables { with_table, with_table_in }

test "a batch with a bad line changes nothing" with scenarios {
  with_table(() => {
    expect run_command("apply t", input: "put\ta\t1\nput b 2\n")
      == refused(2, "line 2: {not_a_change}")
    expect run_command("apply t nothing") == refused(5, `"nothing": no such file or folder`)
    expect run_command("apply u") == no_table()
    expect_contents([])
  })
}

test "a bad line's number counts the lines of every piece before it" with scenarios {
  with_table_in(:tiny, "", () => {
    write_file("batch", puts(0, 20).join("") + "put\tk\n" + puts(0, 9).join("") + "other\n")
    expect run_command("apply t batch") == refused(2, "line 21: {not_a_change}")
    expect run_command("apply t", input: puts(0, 20).join("") + "put\tk\tv")
      == refused(2, "line 21: {unfinished}")
  })
}

test "a framed batch is refused if its writer dies between two lines" with scenarios {
  with_table(() => {
    start = "begin\r\nput\tLHR\tHeathrow\nput\tTXL\tTegel\n"
    expect run_command("apply t", input: start) == refused(2, "line 4: {no_end}")
    expect_contents([])
    expect apply_lines([start, "end\r\n"])[1] == "keys: 2 added, 0 replaced, 0 deleted"
    expect run_command("apply t", input: "begin\ndel\tLHR\n") == refused(2, "line 3: {no_end}")
    expect_contents(["put\tLHR\tHeathrow\n", "put\tTXL\tTegel\n"])
  })
}

test "a frame may be empty, and a batch has only one" with scenarios {
  with_table(() => {
    _ = apply_lines(["put\tLHR\tHeathrow\n"])
    expect run_command("apply t", input: "begin\nend\n") == printed("edition 1 is unchanged\n")
    write_file("two", "begin\ndel\tLHR\ndel\tBER\nend\nbegin\ndel\tTXL\nend\n")
    expect run_command("apply t two") == refused(2, "line 4: {not_a_change}")
    expect_contents(["put\tLHR\tHeathrow\n"])
  })
}

test "a framed batch that's cut short at any byte changes nothing" with scenarios {
  (is_from_file, ending) = (each(false, true), each("\n", "\r\n"))
  with_table_in(each(Pieces.all), "", () => {
    _ = apply_lines(puts(0, 2))
    lines = ["begin", "del\tk0", "put\tk1\tend", "put\tend\t", "del\tend", "put\tk2\tbegin", "end"]
    text = lines.join(ending) + ending
    expect apply_text("", is_from_file) == printed("edition 1 is unchanged\n")
    for size in 1..text.size {
      start = text[..size]
      problem = if start.ends_with("\n") { no_end } else { unfinished }
      expect apply_text(start, is_from_file)
        == refused(2, "line {start.count("\n") + 1}: {problem}")
    }

    expect_contents(puts(0, 2))
    expect apply_text(text, is_from_file).exit_code == 0
    expect_contents(puts(1, 2, "end") + puts(2, 3, "begin"))
  })
}

// In tiny pieces, a long line ends its piece, so the next line starts one.
table SomeLine | text: Str                           | is_change: Bool {
  short_put    | "put\ta\tend"                       | true
  long_put     | "put\tb\tlonger than a whole piece" | true
  begin        | "begin"                             | false
  end          | "end"                               | false
  padded_begin | "begin "                            | false
  padded_end   | " end"                              | false
  blank        | ""                                  | false
  incomplete   | "incomplete"                        | false
}

// A slow model of which batches are refused, and why. `has_tail` adds an unfinished line.
fn plain_complaint(lines: [SomeLine], has_tail: Bool) -> Text? {
  is_framed = lines.first() == :begin
  for i, line in lines {
    is_last = i == lines.size - 1 and not has_tail
    is_good =
      line.is_change or (line == :begin and i == 0) or (line == :end and is_framed and is_last)
    if not is_good { return "line {i + 1}: {not_a_change}" }
  }

  if has_tail { return "line {lines.size + 1}: {unfinished}" }
  if is_framed and lines.last() != :end { return "line {lines.size + 1}: {no_end}" }
  none
}

// Expects an empty table to treat a batch as the model does, and leaves it empty again.
fn expect_as_modeled(lines: [SomeLine], ending: Str, has_tail: Bool, is_from_file: Bool) {
  text = lines.map(line => line.text + ending).join("") + if has_tail { "end" } else { "" }
  result = apply_text(text, is_from_file)
  if plain_complaint(lines, has_tail) is some(complaint) {
    expect result == refused(2, complaint)
    expect_contents([])
  } else {
    expect result.exit_code == 0
    stored = SomeLine.all.filter(line => line.is_change and lines.has(line))
    expect_contents(stored.map(line => "{line.text}\n"))
    _ = apply_lines(["del\ta\n", "del\tb\n"])
  }
}

test "any lines are refused just where a plain loop would, in a frame or not" (
  middle: List<SomeLine>,
  has_returns: Bool,
  has_tail: Bool,
  is_from_file: Bool,
  pieces: Pieces,
) with scenarios {
  ending = if has_returns { "\r\n" } else { "\n" }
  with_table_in(pieces, "", () => {
    for inner in [middle.filter(line => line.is_change), middle] {
      for lines in [inner, [SomeLine.begin] + inner, [SomeLine.begin] + inner + [SomeLine.end]] {
        expect_as_modeled(lines, ending, has_tail, is_from_file)
      }
    }
  })
}

test "every short batch is refused just where a plain loop would, wherever its pieces are cut"
    with scenarios {
  set_time_limit(120s)
  kinds = [SomeLine.begin, :end, :long_put, :blank]
  (has_tail, is_from_file) = (each(false, true), each(false, true))

  // With pieces of one byte, each line of a file is a piece of its own.
  sizes = Sizes { ..tiny_sizes, batch_piece: each(1, 24) }
  on_machine_with(sizes, () => {
    _ = run_command("init t --seed 1")
    for count in 0..=4 {
      for choice in 0..4.pow(count) {
        lines = List.filled_by(count, i => kinds[choice / 4.pow(i) % 4])
        expect_as_modeled(lines, "\n", has_tail, is_from_file)
      }
    }
  })
}

test "a batch's file that's written to while it's read isn't published as a mixture"
    with scenarios {
  set_time_limit(120s)
  (first, second) = (puts(0, 9, "mon"), each(puts(0, 9, "tue"), puts(0, 12, "tue")))
  for operation in 1..9999 {
    var was_rewritten = true
    with_table_in(:tiny, "", () => {
      write_file("batch", first.join(""))
      (result, rewritten) = sim.pause_at_file_operation(
        operation,
        1m,
        () => run_command("apply t batch"),
        _ => overwrite("batch", second.join("")),
      )
      was_rewritten = rewritten is not none
      if result.exit_code == 0 {
        expect_contents(if run_command("get t k0") == printed("mon\n") { first } else { second })
      } else {
        expect result == refused(5, `"batch": it has changed since it was read`)
        expect_contents([])
      }
    })

    if not was_rewritten { break }
  }
}

// Writes over a file in place.
fn overwrite(path: Path, contents: Str) {
  main_host()
    .run_function(() => io.open_to_write(path).write_at(0, contents) catch e { panic("{e}") })
}
