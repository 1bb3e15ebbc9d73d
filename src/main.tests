// These tests run the real main on a simulated plant.
import file_details
import io
import server/scenarios {
  CommandResult, check_concurrent, main_host, power_loss, read_file, remove_file, run_command,
  write_file,
}
import ./scenarios/helpers {
  afternoon_swap, apply_at, choose_names, code_of, day, empty_out, files_in, has_copy, lid, listing,
  nothing_waits, old_rescue, put_back, refusal, reject_tuned, rescue, save_old_edit, tuned,
  tuned_at, tuned_changes, with_plant, with_tuned_lid, written_files,
}

test "bad input is refused" with scenarios {
  with_plant(() => {
    expect run_command("sheet --machine p9") == refusal("machines.csv has no machine named p9")
    expect run_command("sheet --shift 2030-01-07T07:00")
      == refusal("schedule.csv has no shift that starts at 2030-01-07 07:00")
    expect run_command("sheet --shift soon")
      == refusal(`--shift takes a shift's start, such as "2027-01-08 06:00"`)
    write_file("schedule.csv", "{day}\n2030-01-08 06:00,p9,J6,lid.set")
    expect run_command("sheet") == refusal("schedule.csv:7: there's no machine named p9")
  })
}

test "a machine that can't be read doesn't hold up the others" with scenarios {
  with_plant(() => {
    write_file("machines.csv", "machine,slots\np0,1\np1,2\np2,1\n")
    write_file("records/p1/names.json", `{"setups": {"../x": "lid.set"}}`)
    result = run_command("sheet")
    expect result.exit_code == 3 and result.stdout == run_command("sheet --machine p2").stdout
    expect result.stderr.contains("recipes: p0: machines/p0: no such file or folder")
    expect result.stderr.contains("recipes: p1: records/p1/names.json is damaged")
  })
}

test "a fault outranks an impossible shift, whichever machine comes first" with scenarios {
  with_plant(() => {
    write_file("machines.csv", "machine,slots\n{each("p0,1\np1,1", "p1,1\np0,1")}\np2,1\n")
    write_file("schedule.csv", "{day}\n2030-01-07 06:00,p0,J6,lid.set")
    result = run_command(each("plan", "apply"))
    expect result.exit_code == 3 and result.stdout.contains("IMPOSSIBLE: it needs 2 setups")
  })
}

test "a setup's contents can't steer the terminal" with scenarios {
  with_plant(() => {
    _ = apply_at("05:50")
    write_file("machines/p2/TUB.SET", "melt\u{1b}[2J\n")
    expect run_command("plan").stdout.contains("+ line 1: melt\u{fffd}[2J\n")
  })
}

table Concurrent | arguments: Str {
  plan           | "plan"
  morning        | "apply --shift 2030-01-07T06:00"
  afternoon      | "apply --shift 2030-01-07T14:00"
}

test "two commands at once act as if one ran after the other" (
  first: Concurrent,
  second: Concurrent,
) with scenarios {
  set_time_limit(120s)
  with_tuned_lid(() => { check_concurrent(first.arguments, second.arguments) })
}

test "a decision covers an edit's copies, and the one that's saved when it's unloaded"
    with scenarios {
  with_tuned_lid(() => {
    save_old_edit(old_rescue, tuned)
    reject_tuned()
    expect listing() == nothing_waits
    expect read_file("machines/p1/LID.SET") == tuned and read_file(old_rescue) == tuned
    _ = apply_at("13:50")
    expect read_file(rescue) == tuned and listing() == nothing_waits
  })
}

test "an edit that's repeated after a reload waits, and is saved apart from the decided one"
    with scenarios {
  with_tuned_lid(() => {
    is_saved_first = each(false, true)
    if not is_saved_first { reject_tuned() }
    expect run_command(afternoon_swap).exit_code == 0
    if is_saved_first { reject_tuned() }

    _ = apply_at("05:51")
    write_file("machines/p1/LID.SET", tuned)
    expect listing() == tuned_at("on the machine as LID.SET") + tuned_changes
    expect apply_at("05:52").contains("LID.SET will run with an operator's edits.")
    expect run_command(afternoon_swap).exit_code == 0
    expect listing() == tuned_at("saved as review/p1/2030-01-07T1400-2_LID.SET") + tuned_changes
  })
}

test "a code that doesn't match exactly one waiting edit is refused" with scenarios {
  with_tuned_lid(() => {
    // These two edits have the same code.
    write_file("machines/p1/LID.SET", "melt = 75587\n")
    save_old_edit(old_rescue, "melt = 108429\n")
    expect listing().count("99dcbcb1  p1") == 2
    before = written_files()
    command = each("reject", "accept", "accept --overwrite")
    expect run_command("{command} 99dcbcb1")
      == refusal("99dcbcb1: more than one edit waits under that code")
    for code in [code_of("lid.set", tuned), code_of("lid.set", lid), "99dcbcb"] {
      expect run_command("{command} {code}") == refusal("{code}: nothing waits under that code")
    }

    expect written_files() == before
  })
}

test "a rejected copy is saved and reloaded when it's next needed" with scenarios {
  with_tuned_lid(() => {
    reject_tuned()
    expect run_command("plan").stdout.lines()[..7] == [
      "p1: 2 of 2 slots in use",
      "  LID.SET (lid.set) was edited on the machine, and rejected:",
      "    - line 1: melt = 205",
      "    + line 1: melt = 209",
      "  2030-01-07 06:00, for J1, J2",
      "    unload  LID.SET  lid.set  (edited: will be saved for review)",
      "    load    LID.SET  lid.set",
    ]

    expect not apply_at("05:51").contains("operator's edits")
    expect read_file("machines/p1/LID.SET") == lid and has_copy("review/p1", tuned)
    expect listing() == nothing_waits
  })
}

test "a rejected copy counts as never needed" with scenarios {
  with_tuned_lid(() => {
    write_file("schedule.csv", "{day}\n2030-01-07 18:00,p1,J6,lid.set")
    is_rejected = each(false, true)
    if is_rejected { reject_tuned() }
    _ = apply_at("13:50")
    expect files_in("machines/p1").has("LID.SET") != is_rejected
  })
}

test "a rejected copy that's changed further is a new edit, and stays in use" with scenarios {
  with_tuned_lid(() => {
    reject_tuned()
    write_file("machines/p1/LID.SET", "melt = 211\n")
    expect listing().starts_with(code_of("lid.set", "melt = 211\n"))
    expect apply_at("05:51").contains("LID.SET will run with an operator's edits.")
    write_file("machines/p1/LID.SET", tuned)
    expect listing() == tuned_at("on the machine as LID.SET") + tuned_changes
  })
}

test "a rejected copy that has become the master isn't an edit" with scenarios {
  with_tuned_lid(() => {
    reject_tuned()
    write_file("library/lid.set", tuned)
    expect not run_command("plan").stdout.contains("edited")
    expect not apply_at("05:51").contains("loaded")
  })
}

test "a rejection covers the copy on a machine that couldn't be read at the time" with scenarios {
  with_tuned_lid(() => {
    save_old_edit(old_rescue, tuned)
    has_it = each(false, true)
    if not has_it { write_file("machines/p1/LID.SET", lid) }
    share = empty_out("p1")
    reject_tuned()
    put_back("p1", share)
    expect listing() == nothing_waits
    expect apply_at("05:51").contains("rescued") == has_it
    expect read_file("machines/p1/LID.SET") == lid and listing() == nothing_waits

    write_file("machines/p1/LID.SET", tuned)
    expect listing() == tuned_at("on the machine as LID.SET") + tuned_changes
  })
}

test "a rejected spare under a longer name stays rejected, and doesn't cover the new copy"
    with scenarios {
  with_tuned_lid(() => {
    reject_tuned()
    write_file("machines.csv", "machine,slots,name_length\np1,4,2\np2,1,8\n")
    _ = apply_at("05:51")
    expect read_file("machines/p1/LID.SET") == tuned and listing() == nothing_waits

    file = files_in("machines/p1").first_where(name => read_file("machines/p1/{name}") == lid)
      else panic("the lid was loaded again")
    write_file("machines/p1/{file}", tuned)
    expect listing() == tuned_at("on the machine as {file}") + tuned_changes
  })
}

test "a machine whose ledger is damaged is never called ready" with scenarios {
  with_tuned_lid(() => {
    save_old_edit(old_rescue, tuned)
    reject_tuned()
    write_file("records/p1/edits.json", "damaged")
    before = written_files()
    for command in ["apply --machine p1", "reject {code_of("lid.set", tuned)}"] {
      result = run_command(command)
      expect result.exit_code == 3 and result.stdout == "" and written_files() == before
    }

    expect run_command("review").stderr == run_command("plan").stderr
  })
}

// A plant that an earlier version has loaded, with three edits on machines and one saved.
fn with_edited_plant(scene: fn()) {
  files: [(Str, [u8])] = [
    ("machines.csv", "machine,slots\np1,2\np2,2\n"),
    (
      "schedule.csv",
      """
        shift,machine,job,setup
        2090-01-07 06:00,p1,J1,lid.set
        2090-01-07 06:00,p1,J2,cap.set
        2090-01-07 06:00,p2,J3,lid.set

        """,
    ),
    ("library/lid.set", "melt = 205\ncool = 12\nhold = 40\n"),
    ("library/cap.set", "melt = 220\n"),
    ("machines/p1/LID.SET", "melt = 209\ncool = 12\nhold = 40\n"),
    ("machines/p1/CAP.SET", "melt = 260\n"),
    ("machines/p2/LID.SET", "melt = 205\ncool = 12\nhold = 45\n"),
    ("records/p1/names.json", `{"setups": {"LID": "lid.set", "CAP": "cap.set", "TUB": "tub.set"}}`),
    ("records/p1/originals/LID", "melt = 205\ncool = 12\nhold = 40\n"),
    ("records/p1/originals/CAP", "melt = 220\n"),
    ("records/p1/originals/TUB", "melt = 240\n"),
    ("records/p2/names.json", `{"setups": {"LID": "lid.set"}}`),
    ("records/p2/originals/LID", "melt = 205\ncool = 12\nhold = 40\n"),
    ("review/p1/2090-01-06T1400_TUB.SET", "melt = 244\n"),
    (
      "review/p1/2090-01-06T1400_TUB.SET.notes.txt",
      """
        Setup:    tub.set
        Machine:  p1, as TUB.SET
        Unloaded: before the 2090-01-06 14:00 shift

        - line 1: melt = 240
        + line 1: melt = 244

        """,
    ),
  ]
  with_plant(files, scene)
}

test "a review from start to end" with scenarios {
  with_edited_plant(() => {
    expect run_command("review") == CommandResult {
      stdout: """
        1a4d058f  p1  cap.set  on the machine as CAP.SET
          - line 1: melt = 220
          + line 1: melt = 260
        54c5f090  p1  lid.set  on the machine as LID.SET
          - line 1: melt = 205
          + line 1: melt = 209
        fcd15b6e  p1  tub.set  saved as review/p1/2090-01-06T1400_TUB.SET
          Made from an older or unknown master.
          - line 1: melt = 240
          + line 1: melt = 244
        d1b7f377  p2  lid.set  on the machine as LID.SET
          - line 3: hold = 40
          + line 3: hold = 45

        """,
    }

    expect run_command("accept 54c5f090") == CommandResult {
      stdout: "Accepted 54c5f090 from p1. The old lid.set is history/lid.set.1\n",
    }

    refused = run_command("accept d1b7f377")
    expect refused.exit_code == 2
      and refused.stdout == ""
      and refused.stderr.contains("--overwrite")
    expect run_command("reject 1a4d058f")
      == CommandResult { stdout: "Rejected 1a4d058f from p1.\n" }

    expect run_command("plan --machine p1") == CommandResult {
      stdout: """
        p1: 2 of 2 slots in use
          CAP.SET (cap.set) was edited on the machine, and rejected:
            - line 1: melt = 220
            + line 1: melt = 260
          2090-01-07 06:00, for J1, J2
            unload  CAP.SET  cap.set  (edited: will be saved for review)
            load    CAP.SET  cap.set

        Name lookup sheet for p1
          File     Setup    Jobs
          CAP.SET  cap.set  J2
          LID.SET  lid.set  J1

        """,
    }

    expect run_command("apply --shift 2090-01-07T06:00") == CommandResult {
      stdout: """
        p1: 2090-01-07 06:00, for J1, J2
          rescued   CAP.SET  to review/p1/2090-01-07T0600_CAP.SET
          unloaded  CAP.SET  cap.set
          loaded    CAP.SET  cap.set
          Ready.

        p2: 2090-01-07 06:00, for J3
          rescued   LID.SET  to review/p2/2090-01-07T0600_LID.SET
          unloaded  LID.SET  lid.set
          loaded    LID.SET  lid.set
          Ready.

        """,
    }

    expect run_command("review") == CommandResult {
      stdout: """
        fcd15b6e  p1  tub.set  saved as review/p1/2090-01-06T1400_TUB.SET
          Made from an older or unknown master.
          - line 1: melt = 240
          + line 1: melt = 244
        d1b7f377  p2  lid.set  saved as review/p2/2090-01-07T0600_LID.SET
          Made from an older or unknown master.
          - line 1: melt = 209
          + line 1: melt = 205
          - line 3: hold = 40
          + line 3: hold = 45

        """,
    }

    expect run_command("accept d1b7f377 --overwrite") == CommandResult {
      stdout: "Accepted d1b7f377 from p2. The old lid.set is history/lid.set.2\n",
    }
  })
}

test "a rejection that's interrupted is made for good by running it again" with scenarios {
  set_time_limit(120s)
  with_tuned_lid(() => {
    save_old_edit(old_rescue, tuned)
    command = "reject {code_of("lid.set", tuned)}"
    if simulate(() => run_command(command)).exit_code != 0 {
      again = run_command(command)
      expect again.exit_code == 0 or again.stderr.ends_with("nothing waits under that code\n")
    }

    power_loss()
    _ = apply_at("05:51")
    expect read_file("machines/p1/LID.SET") == lid and listing() == nothing_waits
  })
}

test "decisions, lists and swaps take turns" with scenarios {
  set_time_limit(120s)
  with_tuned_lid(() => {
    code = code_of("lid.set", tuned)
    (first, second) = each(
      ("accept {code}", "reject {code}"),
      ("reject {code}", afternoon_swap),
      (afternoon_swap, "accept {code}"),
      ("review", afternoon_swap),
    )
    check_concurrent(first, second)
  })
}

test "a decision covers a saved copy that couldn't be read at the time" with scenarios {
  with_tuned_lid(() => {
    write_file("{old_rescue}/in-the-way", "")
    reject_tuned()
    main_host().run_function(() => io.remove_tree("review/p1/2030-01-06T1400_LID.SET"))
    save_old_edit(old_rescue, tuned)
    expect listing() == nothing_waits
  })
}

// Runs a command that has to wait for its turn until `meanwhile` is over.
fn run_after_wait(command: Str, meanwhile: fn()) -> CommandResult {
  var turn: io.Lock? = main_host().run_function(() => io.lock("machines/"))
  waiter = scenarios.start_command(command)
  expect waiter.wait_for_exit(100ms) is none
  meanwhile()
  main_host().run_function(() => { _ = turn.take() })
  exit_code = waiter.wait_for_exit(1m) else panic("it has had its turn")
  CommandResult { exit_code, stdout: waiter.stdout(), stderr: waiter.stderr() }
}

test "an apply that waited doesn't load a job that has left the schedule" with scenarios {
  with_plant(() => {
    result = run_after_wait(
      "apply --machine p2",
      () => write_file("schedule.csv", day.replace("J3,tub.set", "RUSH,lid.set")),
    )
    expect result == CommandResult {
      stdout: "p2: 2030-01-07 06:00, for RUSH\n  loaded  LID.SET  lid.set\n  Ready.\n",
    }

    expect files_in("machines/p2") == ["LID.SET"]
  })
}

test "an apply that waited goes by the new slots and names, and a row that was mended"
    with scenarios {
  with_plant(() => {
    choose_names("tub.set,CON")
    result = run_after_wait("apply", () => {
      write_file("machines.csv", "machine,slots\np1,1\np2,1\n")
      choose_names("tub.set,M58")
    })

    expect result.exit_code == 1 and files_in("machines") == ["p2/M58.SET"]
  })
}

test "a folder that isn't a plant yet is told of its other mistakes before machines/"
    with scenarios {
  with_plant(() => {
    main_host().run_function(() => io.remove_tree("machines"))
    expect run_command("plan") == refusal("machines/: no such file or folder")
    expect run_command("plan --machine p9") == refusal("machines.csv has no machine named p9")
    remove_file("machines.csv")
    expect run_command("review") == refusal("machines.csv: no such file or folder")
  })
}

// Moves a file or folder away, and leaves a link to `target` in its place.
fn break_link(path: Str, target: Path = "unmounted/share") {
  main_host().run_function(() => {
    here: Path = "."
    at = here.inside(path) else panic("that's a relative path")
    io.rename(at, "moved-away")
    file_details.make_symlink(target, at)
  })
}

test "review/ on a share that's down isn't taken to have no edits" with scenarios {
  with_tuned_lid(() => {
    _ = apply_at("13:50")
    break_link("review")
    expect run_command("review --machine p1") == CommandResult {
      exit_code: 3,
      stderr: "recipes: p1: review/ is a link that leads nowhere\n",
    }

    expect run_command("reject {code_of("lid.set", tuned)}").exit_code == 3
  })
}

test "records/ on a share that's down doesn't give a setup another name" with scenarios {
  with_tuned_lid(() => {
    break_link("records")
    expect run_command("{each("plan", "sheet", "apply", "review")} --machine p1") == CommandResult {
      exit_code: 3,
      stderr: "recipes: p1: records/ is a link that leads nowhere\n",
    }
  })
}

// Each file in records/ and review/, apart from the notes, and each folder on the way to one.
fn kept_paths() -> List<Text> {
  var paths = Set<Text>()
  for top in ["records", "review"] {
    for file in files_in(top).filter(name => not name.ends_with(".notes.txt")) {
      parts = "{top}/{file}".split('/').map(part => copy part)
      for depth in 1..=parts.size { paths.add(parts[..depth].join("/")) }
    }
  }

  paths.keys()
}

test "whichever link leads nowhere, a command gives its usual answer or names that link"
    with scenarios {
  set_time_limit(120s)
  with_tuned_lid(() => {
    _ = apply_at("13:50")
    commands = ["plan --machine p1", "sheet --machine p2", afternoon_swap]
    usual = commands.map(command => run_command(command))
    path = each(kept_paths())
    break_link(path, if each(false, true) { "/mnt/share" } else { "unmounted/share" })
    before = written_files()
    for at, command in commands {
      result = run_command(command)
      if result == usual[at] { continue }
      expect result.exit_code == 3 and result.stdout == "" and result.stderr.contains(path)
    }

    // These read everything but the originals of setups that aren't loaded.
    if path == "records/p1/originals/LID" { return }
    for command in ["review", "accept 00000000", "reject 00000000"] {
      result = run_command(command)
      expect result.exit_code == 3 and result.stderr.contains(path)
      expect result.stdout != nothing_waits and not result.stderr.contains("nothing waits")
    }

    expect written_files() == before
  })
}

test "a broken link stops its own machine's decisions, and no other's" with scenarios {
  with_tuned_lid(() => {
    for machine in ["p1", "p2"] { write_file("review/{machine}/TO_DO", "not an edit") }
    path = each("review", "review/p1", "review/p2", "records/p2")
    break_link(path)
    listed = run_command("review")
    expect listed.exit_code == 3
      and listed.stdout == tuned_at("on the machine as LID.SET") + tuned_changes

    before = written_files()
    result = run_command("{each("accept", "reject")} {code_of("lid.set", tuned)}")
    expect result.exit_code == 3 and result.stderr.contains("{path}/ is a link that leads nowhere")
    expect result.stdout.contains(" from p1.") == path.ends_with("p2")
    expect (written_files() != before) == path.ends_with("p2")
  })
}

test "an edit isn't removed while review/ is down, and is saved once it's back" with scenarios {
  with_tuned_lid(() => {
    write_file("review/TO_DO", "not an edit")
    break_link("review")
    result = run_command(afternoon_swap)
    expect result.exit_code == 3 and result.stderr.starts_with("recipes: p1: review")
    expect result.stdout.ends_with("NOT READY.\n") and has_copy("machines/p1", tuned)

    main_host().run_function(() => io.make_folders("unmounted/share"))
    expect listing() == tuned_at("on the machine as LID.~RM") + tuned_changes
    expect run_command(afternoon_swap).exit_code == 0
    expect listing() == tuned_at("saved as {rescue}") + tuned_changes
  })
}
