// These tests run the real main on a simulated plant.
import file_details
import io
import server/scenarios {
  CommandResult, check_concurrent, main_host, remove_file, run_command, write_file,
}
import ./scenarios/helpers {
  afternoon_swap, apply_at, choose_names, code_of, day, files_in, has_copy, listing, nothing_waits,
  refusal, rescue, tuned, tuned_at, tuned_changes, with_plant, with_tuned_lid, written_files,
}

test "bad input is refused" with scenarios {
  with_plant(() => {
    expect run_command("sheet --machine p9") == refusal("machines.csv has no machine named p9")
    expect run_command("sheet --shift 2030-01-07T07:00")
      == refusal("schedule.csv has no shift that starts at 2030-01-07 07:00")
    expect run_command("sheet --shift soon")
      == refusal(`--shift takes a shift's start, such as "2027-01-08 06:00"`)
    write_file("schedule.csv", "{day}\n2030-01-08 06:00,p9,J6,lid.set")
    expect run_command("sheet") == refusal("schedule.csv:7: there's no machine named p9")
  })
}

test "a machine that can't be read doesn't hold up the others" with scenarios {
  with_plant(() => {
    write_file("machines.csv", "machine,slots\np0,1\np1,2\np2,1\n")
    write_file("records/p1/names.json", `{"setups": {"../x": "lid.set"}}`)
    result = run_command("sheet")
    expect result.exit_code == 3 and result.stdout == run_command("sheet --machine p2").stdout
    expect result.stderr.contains("recipes: p0: machines/p0: no such file or folder")
    expect result.stderr.contains("recipes: p1: records/p1/names.json is damaged")
  })
}

test "a fault outranks an impossible shift, whichever machine comes first" with scenarios {
  with_plant(() => {
    write_file("machines.csv", "machine,slots\n{each("p0,1\np1,1", "p1,1\np0,1")}\np2,1\n")
    write_file("schedule.csv", "{day}\n2030-01-07 06:00,p0,J6,lid.set")
    result = run_command(each("plan", "apply"))
    expect result.exit_code == 3 and result.stdout.contains("IMPOSSIBLE: it needs 2 setups")
  })
}

test "a setup's contents can't steer the terminal" with scenarios {
  with_plant(() => {
    _ = apply_at("05:50")
    write_file("machines/p2/TUB.SET", "melt\u{1b}[2J\n")
    expect run_command("plan").stdout.contains("+ line 1: melt\u{fffd}[2J\n")
  })
}

table Concurrent | arguments: Str {
  plan           | "plan"
  morning        | "apply --shift 2030-01-07T06:00"
  afternoon      | "apply --shift 2030-01-07T14:00"
}

test "two commands at once act as if one ran after the other" (
  first: Concurrent,
  second: Concurrent,
) with scenarios {
  set_time_limit(120s)
  with_tuned_lid(() => { check_concurrent(first.arguments, second.arguments) })
}

test "decisions, lists and swaps take turns" with scenarios {
  set_time_limit(120s)
  with_tuned_lid(() => {
    code = code_of("lid.set", tuned)
    (first, second) = each(
      ("accept {code}", "reject {code}"),
      ("reject {code}", afternoon_swap),
      (afternoon_swap, "accept {code}"),
      ("review", afternoon_swap),
    )
    check_concurrent(first, second)
  })
}

// Runs a command that has to wait for its turn until `meanwhile` is over.
fn run_after_wait(command: Str, meanwhile: fn()) -> CommandResult {
  var turn: io.Lock? = main_host().run_function(() => io.lock("machines/"))
  waiter = scenarios.start_command(command)
  expect waiter.wait_for_exit(100ms) is none
  meanwhile()
  main_host().run_function(() => { _ = turn.take() })
  exit_code = waiter.wait_for_exit(1m) else panic("it has had its turn")
  CommandResult { exit_code, stdout: waiter.stdout(), stderr: waiter.stderr() }
}

test "an apply that waited doesn't load a job that has left the schedule" with scenarios {
  with_plant(() => {
    result = run_after_wait(
      "apply --machine p2",
      () => write_file("schedule.csv", day.replace("J3,tub.set", "RUSH,lid.set")),
    )
    expect result == CommandResult {
      stdout: "p2: 2030-01-07 06:00, for RUSH\n  loaded  LID.SET  lid.set\n  Ready.\n",
    }

    expect files_in("machines/p2") == ["LID.SET"]
  })
}

test "an apply that waited goes by the new slots and names, and a row that was mended"
    with scenarios {
  with_plant(() => {
    choose_names("tub.set,CON")
    result = run_after_wait("apply", () => {
      write_file("machines.csv", "machine,slots\np1,1\np2,1\n")
      choose_names("tub.set,M58")
    })

    expect result.exit_code == 1 and files_in("machines") == ["p2/M58.SET"]
  })
}

test "a folder that isn't a plant yet is told of its other mistakes before machines/"
    with scenarios {
  with_plant(() => {
    main_host().run_function(() => io.remove_tree("machines"))
    expect run_command("plan") == refusal("machines/: no such file or folder")
    expect run_command("plan --machine p9") == refusal("machines.csv has no machine named p9")
    remove_file("machines.csv")
    expect run_command("review") == refusal("machines.csv: no such file or folder")
  })
}

// Moves a file or folder away, and leaves a link to `target` in its place.
fn break_link(path: Str, target: Path = "unmounted/share") {
  main_host().run_function(() => {
    here: Path = "."
    at = here.inside(path) else panic("that's a relative path")
    io.rename(at, "moved-away")
    file_details.make_symlink(target, at)
  })
}

test "review/ on a share that's down isn't taken to have no edits" with scenarios {
  with_tuned_lid(() => {
    _ = apply_at("13:50")
    break_link("review")
    expect run_command("review --machine p1") == CommandResult {
      exit_code: 3,
      stderr: "recipes: p1: review/ is a link that leads nowhere\n",
    }

    expect run_command("reject {code_of("lid.set", tuned)}").exit_code == 3
  })
}

test "records/ on a share that's down doesn't give a setup another name" with scenarios {
  with_tuned_lid(() => {
    break_link("records")
    expect run_command("{each("plan", "sheet", "apply", "review")} --machine p1") == CommandResult {
      exit_code: 3,
      stderr: "recipes: p1: records/ is a link that leads nowhere\n",
    }
  })
}

// Each file in records/ and review/, apart from the notes, and each folder on the way to one.
fn kept_paths() -> List<Text> {
  var paths = Set<Text>()
  for top in ["records", "review"] {
    for file in files_in(top).filter(name => not name.ends_with(".notes.txt")) {
      parts = "{top}/{file}".split('/').map(part => copy part)
      for depth in 1..=parts.size { paths.add(parts[..depth].join("/")) }
    }
  }

  paths.keys()
}

test "whichever link leads nowhere, a command gives its usual answer or names that link"
    with scenarios {
  set_time_limit(120s)
  with_tuned_lid(() => {
    _ = apply_at("13:50")
    commands = ["plan --machine p1", "sheet --machine p2", afternoon_swap]
    usual = commands.map(command => run_command(command))
    path = each(kept_paths())
    break_link(path, if each(false, true) { "/mnt/share" } else { "unmounted/share" })
    before = written_files()
    for at, command in commands {
      result = run_command(command)
      if result == usual[at] { continue }
      expect result.exit_code == 3 and result.stdout == "" and result.stderr.contains(path)
    }

    // These read everything but the originals of setups that aren't loaded.
    if path == "records/p1/originals/LID" { return }
    for command in ["review", "accept 00000000", "reject 00000000"] {
      result = run_command(command)
      expect result.exit_code == 3 and result.stderr.contains(path)
      expect result.stdout != nothing_waits and not result.stderr.contains("nothing waits")
    }

    expect written_files() == before
  })
}

test "a broken link stops its own machine's decisions, and no other's" with scenarios {
  with_tuned_lid(() => {
    for machine in ["p1", "p2"] { write_file("review/{machine}/TO_DO", "not an edit") }
    path = each("review", "review/p1", "review/p2", "records/p2")
    break_link(path)
    listed = run_command("review")
    expect listed.exit_code == 3
      and listed.stdout == tuned_at("on the machine as LID.SET") + tuned_changes

    before = written_files()
    result = run_command("{each("accept", "reject")} {code_of("lid.set", tuned)}")
    expect result.exit_code == 3 and result.stderr.contains("{path}/ is a link that leads nowhere")
    expect result.stdout.contains(" from p1.") == path.ends_with("p2")
    expect (written_files() != before) == path.ends_with("p2")
  })
}

test "an edit isn't removed while review/ is down, and is saved once it's back" with scenarios {
  with_tuned_lid(() => {
    write_file("review/TO_DO", "not an edit")
    break_link("review")
    result = run_command(afternoon_swap)
    expect result.exit_code == 3 and result.stderr.starts_with("recipes: p1: review")
    expect result.stdout.ends_with("NOT READY.\n") and has_copy("machines/p1", tuned)

    main_host().run_function(() => io.make_folders("unmounted/share"))
    expect listing() == tuned_at("on the machine as LID.~RM") + tuned_changes
    expect run_command(afternoon_swap).exit_code == 0
    expect listing() == tuned_at("saved as {rescue}") + tuned_changes
  })
}
