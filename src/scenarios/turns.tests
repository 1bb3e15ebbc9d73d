// Runs in one plant take turns, and each reads the CSV files once its turn has begun.
import io
import server/scenarios { CommandResult, check_concurrent, main_host, write_file }
import ./helpers {
  afternoon_swap, choose_names, code_of, day, files_in, tuned, with_plant, with_tuned_lid,
}

table Concurrent | arguments: Str {
  plan           | "plan"
  morning        | "apply --shift 2030-01-07T06:00"
  afternoon      | "apply --shift 2030-01-07T14:00"
}

test "two commands at once act as if one ran after the other" (
  first: Concurrent,
  second: Concurrent,
) with scenarios {
  set_time_limit(120s)
  with_tuned_lid(() => { check_concurrent(first.arguments, second.arguments) })
}

test "decisions, lists and swaps take turns" with scenarios {
  set_time_limit(120s)
  with_tuned_lid(() => {
    code = code_of("lid.set", tuned)
    (first, second) = each(
      ("accept {code}", "reject {code}"),
      ("reject {code}", afternoon_swap),
      (afternoon_swap, "accept {code}"),
      ("review", afternoon_swap),
    )
    check_concurrent(first, second)
  })
}

// Runs a command that has to wait for its turn until `meanwhile` is over.
fn run_after_wait(command: Str, meanwhile: fn()) -> CommandResult {
  var turn: io.Lock? = main_host().run_function(() => io.lock("machines/"))
  waiter = scenarios.start_command(command)
  expect waiter.wait_for_exit(100ms) is none
  meanwhile()
  main_host().run_function(() => { _ = turn.take() })
  exit_code = waiter.wait_for_exit(1m) else panic("it has had its turn")
  CommandResult { exit_code, stdout: waiter.stdout(), stderr: waiter.stderr() }
}

test "an apply that waited doesn't load a job that has left the schedule" with scenarios {
  with_plant(() => {
    result = run_after_wait(
      "apply --machine p2",
      () => write_file("schedule.csv", day.replace("J3,tub.set", "RUSH,lid.set")),
    )
    expect result == CommandResult {
      stdout: "p2: 2030-01-07 06:00, for RUSH\n  loaded  LID.SET  lid.set\n  Ready.\n",
    }

    expect files_in("machines/p2") == ["LID.SET"]
  })
}

test "an apply that waited goes by the new slots and names, and a row that was mended"
    with scenarios {
  with_plant(() => {
    choose_names("tub.set,CON")
    result = run_after_wait("apply", () => {
      write_file("machines.csv", "machine,slots\np1,1\np2,1\n")
      choose_names("tub.set,M58")
    })

    expect result.exit_code == 1 and files_in("machines") == ["p2/M58.SET"]
  })
}
