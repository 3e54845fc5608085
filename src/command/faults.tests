// Runs in which the machine fails, or another run is at work.
import server/scenarios {
  check_all_or_nothing, check_concurrent, read_file, remove_file, run_command, start_command,
  write_file,
}
import ../main { failed, listing, loose, saved_table, tele, tight, tight_list, wide, with_tool }

test "a lost report isn't a success" with scenarios {
  with_tool(() => {
    process = start_command(loose)
    process.close_output()
    expect process.wait_for_exit(1m) == 3
  })
}

test "whatever fails, the table is the old one or the new one" with scenarios {
  with_tool(() => check_all_or_nothing(loose))
}

test "whatever fails, the list is whole, and is never older than the table" with scenarios {
  with_tool(() => {
    write_file("errors.csv", "stale\n")
    result = simulate(() => run_command("{tight} {listing}"))

    is_list_new = read_file("errors.csv") != "stale\n"
    is_table_new = read_file("table") != "old"
    if is_list_new { expect read_file("errors.csv") == tight_list }
    if is_table_new {
      expect is_list_new and saved_table() == concat([wide, failed, tele])
    }

    if result.exit_code == 1 or result.stdout != "" { expect is_table_new }
    if result.stderr.contains("errors.csv") {
      expect result.exit_code == 3 and result.stderr.contains("--errors") and not is_table_new
    }

    if result.exit_code == 2 { expect not is_list_new }
  })
}

test "whatever fails, a message names --errors exactly when it names the list" with scenarios {
  with_tool(() => {
    if each(false, true) { write_file("errors.csv", "stale\n") }
    if each(false, true) { remove_file("table") }
    message = simulate(() => run_command("{tight} {listing}")).stderr
    expect message.contains("--errors") == message.contains("errors.csv")
  })
}

test "two runs at once act as if one ran after the other" with scenarios {
  with_tool(() => check_concurrent(loose, tight))
}

test "two runs at once that share a list leave one run's list, whole" with scenarios {
  with_tool(() => {
    other = "lens.csv -o other --det-bound 0.001 --focus-bound 0.01"
    check_concurrent("{tight} {listing}", "{other} {listing}")
  })
}
