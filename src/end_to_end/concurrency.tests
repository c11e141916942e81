// Commands that run at the same time.
import server/scenarios { check_concurrent, run_command, start_command }
import /src/main { Pieces }
import ./helpers/commands { apply_lines, expect_contents, expect_files_of, keep_latest }
import ./helpers/slow_model { puts }
import ./helpers/tables { with_batches, with_table_in }

table Concurrent | arguments: Str {
  grow           | "apply t grow"
  renew          | "apply t renew"
  clean          | "clean t"
  dump           | "dump t"
  get            | "get t k7"
  verify         | "verify t"
}

test "two commands at once act as if one ran after the other" with scenarios {
  set_time_limit(120s)
  first = each(Concurrent.all)
  second = each(Concurrent.renew, :clean, :dump)
  with_batches(() => check_concurrent(first.arguments, second.arguments, reads: [
    "dump t", "stat t",
  ]))
}

test "`keep` and `rollback` take turns with other builders" with scenarios {
  set_time_limit(120s)
  first = each("keep t 1", "keep t 3", "rollback t 1", "apply t grow", "clean t")
  second = each("keep t 1", "rollback t 1", "apply t grow")
  with_batches(() => {
    keep_latest(2)
    expect run_command("apply t renew").exit_code == 0
    check_concurrent(first, second, reads: ["editions t", "dump t"])
  })
}

test "a reader whose edition is being pushed out gets all of it, or is told that it isn't kept"
    with scenarios {
  set_time_limit(120s)
  reading =
    each("dump t --edition 1", "dump t --edition 3", "diff t 2 1", "diff t 1 3", "editions t")
  (first, second) = each((reading, "apply t grow"), ("apply t grow", reading))
  with_batches(() => {
    keep_latest(2)
    expect run_command("apply t renew").exit_code == 0
    check_concurrent(first, second, reads: ["editions t"])
  })
}

test "a slow pipe holds up no other builder, and keeps no old edition" with scenarios {
  with_table_in(each(Pieces.all), "--shard-keys 4", () => {
    _ = apply_lines(puts(0, 8))
    slow = start_command("apply t")
    slow.type_text("begin\n" + puts(0, 12, "slow").join(""))
    expect slow.wait_for_exit(1s) is none
    _ = apply_lines(puts(8, 16, "quick"))
    expect_files_of([2])

    slow.type_text("end\n")
    slow.close_input()
    expect slow.wait_for_exit(1s) == 0
    expect_contents(puts(0, 12, "slow") + puts(12, 16, "quick"))
  })
}
