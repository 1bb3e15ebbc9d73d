// These tests run the real main on a simulated plant.
import file_details
import io
import sim
import server/scenarios {
  CommandResult, check_concurrent, main_host, power_loss, read_file, remove_file, run_command,
  write_file,
}
import ./scenarios/helpers {
  accept_tuned, afternoon_swap, apply_at, cap, choose_names, code_of, day, empty_out, files_in,
  has_copy, lid, listing, lone_day, nothing_waits, old_rescue, older_master, put_back, refusal,
  reject_tuned, rescue, revised_cap, save_old_edit, tuned, tuned_at, tuned_changes, with_plant,
  with_tuned_lid, written_files,
}

test "bad input is refused" with scenarios {
  with_plant(() => {
    expect run_command("sheet --machine p9") == refusal("machines.csv has no machine named p9")
    expect run_command("sheet --shift 2030-01-07T07:00")
      == refusal("schedule.csv has no shift that starts at 2030-01-07 07:00")
    expect run_command("sheet --shift soon")
      == refusal(`--shift takes a shift's start, such as "2027-01-08 06:00"`)
    write_file("schedule.csv", "{day}\n2030-01-08 06:00,p9,J6,lid.set")
    expect run_command("sheet") == refusal("schedule.csv:7: there's no machine named p9")
  })
}

test "a machine that can't be read doesn't hold up the others" with scenarios {
  with_plant(() => {
    write_file("machines.csv", "machine,slots\np0,1\np1,2\np2,1\n")
    write_file("records/p1/names.json", `{"setups": {"../x": "lid.set"}}`)
    result = run_command("sheet")
    expect result.exit_code == 3 and result.stdout == run_command("sheet --machine p2").stdout
    expect result.stderr.contains("recipes: p0: machines/p0: no such file or folder")
    expect result.stderr.contains("recipes: p1: records/p1/names.json is damaged")
  })
}

test "a fault outranks an impossible shift, whichever machine comes first" with scenarios {
  with_plant(() => {
    write_file("machines.csv", "machine,slots\n{each("p0,1\np1,1", "p1,1\np0,1")}\np2,1\n")
    write_file("schedule.csv", "{day}\n2030-01-07 06:00,p0,J6,lid.set")
    result = run_command(each("plan", "apply"))
    expect result.exit_code == 3 and result.stdout.contains("IMPOSSIBLE: it needs 2 setups")
  })
}

test "a setup's contents can't steer the terminal" with scenarios {
  with_plant(() => {
    _ = apply_at("05:50")
    write_file("machines/p2/TUB.SET", "melt\u{1b}[2J\n")
    expect run_command("plan").stdout.contains("+ line 1: melt\u{fffd}[2J\n")
  })
}

table Concurrent | arguments: Str {
  plan           | "plan"
  morning        | "apply --shift 2030-01-07T06:00"
  afternoon      | "apply --shift 2030-01-07T14:00"
}

test "two commands at once act as if one ran after the other" (
  first: Concurrent,
  second: Concurrent,
) with scenarios {
  set_time_limit(120s)
  with_tuned_lid(() => { check_concurrent(first.arguments, second.arguments) })
}

test "review lists the edits on machines, by machines.csv and then by setup" with scenarios {
  with_tuned_lid(() => {
    write_file("machines.csv", "machine,slots\np2,1\np1,2\n")
    write_file("machines/p1/BOTTL8YR.SET", "melt = 220\nhold = 5\n")
    write_file("machines/p2/TUB.SET", "melt\u{1b}[2J\n")
    before = written_files()
    expect listing().lines().map(line => copy line.cut_text("  p").1 else line) == [
      "2  tub.set  on the machine as TUB.SET",
      "  - line 1: melt = 240",
      "  + line 1: melt\u{fffd}[2J",
      "1  caps/bottle-cap-28mm.set  on the machine as BOTTL8YR.SET",
      "  - line 2: hold = 4.5",
      "  + line 2: hold = 5",
      "1  lid.set  on the machine as LID.SET",
      "  - line 1: melt = 205",
      "  + line 1: melt = 209",
    ]

    expect run_command("review --machine p1").stdout.lines() == listing().lines()[3..]
    expect run_command("review --machine p9") == refusal("machines.csv has no machine named p9")
    expect written_files() == before
  })
}

test "review compares an edit with today's master, and warns if it came from another"
    with scenarios {
  with_tuned_lid(() => {
    first = tuned_at("on the machine as LID.SET")
    expect listing() == first + tuned_changes
    write_file("library/lid.set", "melt = 200\n")
    expect listing() == first + older_master + tuned_changes.replace("205", "200")
    write_file("library/lid.set", lid)
    remove_file("records/p1/originals/LID")
    expect listing() == first + older_master + tuned_changes
    remove_file("library/lid.set")
    expect listing() == first + "  Its master can't be read.\n"
  })
}

test "a copy that matches its master, or what was loaded, doesn't wait" with scenarios {
  with_tuned_lid(() => {
    write_file("library/lid.set", tuned)
    write_file("library/tub.set", "melt = 235\n")
    write_file("machines/p1/MINE.SET", "not ours")
    expect listing() == nothing_waits
  })
}

test "an edit that an interrupted swap moved aside is listed, once" with scenarios {
  with_tuned_lid(() => {
    write_file("machines/p1/LID.~RM", tuned)
    expect listing() == tuned_at("on the machine as LID.SET") + tuned_changes
    remove_file("machines/p1/LID.SET")
    expect listing() == tuned_at("on the machine as LID.~RM") + tuned_changes
  })
}

fn old_entry() -> Text {
  tuned_at("saved as {old_rescue}") + older_master + tuned_changes
}

test "an edit is shown at its first place: the machine, and then saved copies by name"
    with scenarios {
  with_tuned_lid(() => {
    for path in ["review/p1/2030-01-06T2200_LID.SET", old_rescue] { save_old_edit(path, tuned) }
    expect listing() == tuned_at("on the machine as LID.SET") + tuned_changes

    write_file("machines/p1/LID.SET", "melt = 211\n")
    expect listing().contains("on the machine") and listing().ends_with("= 211\n{old_entry()}")

    write_file("library/lid.set", tuned)
    expect not listing().contains("saved as")
  })
}

test "a machine that can't be read is reported as by plan, and its saved edits are listed"
    with scenarios {
  with_tuned_lid(() => {
    save_old_edit(old_rescue, tuned)
    _ = empty_out("p1")
    match each(0..3) {
      0 => main_host().run_function(() => io.remove("machines/p1"))
      1 => write_file("records/p1/names.json", "damaged")
      else => {}
    }

    expect run_command("review")
      == CommandResult { exit_code: 3, stdout: old_entry(), stderr: run_command("plan").stderr }
  })
}

test "a saved edit stays listed without its note, its records or its row in machines.csv"
    with scenarios {
  with_plant(() => {
    _ = apply_at("05:50")
    save_old_edit(old_rescue, tuned)
    match each(0..4) {
      0 => remove_file("{old_rescue}.notes.txt")
      1 => write_file("{old_rescue}.notes.txt", "Ask the night shift.\n")
      2 => remove_file("records/p1/names.json")
      else => {
        write_file("machines.csv", "machine,slots\np2,1\n")
        write_file("schedule.csv", lone_day)
      }
    }

    expect listing() == old_entry()
    expect run_command("review --machine p2").stdout == nothing_waits
  })
}

test "other files in review/ are ignored, and a saved edit that can't be read hides no other"
    with scenarios {
  with_plant(() => {
    _ = apply_at("05:50")
    save_old_edit(old_rescue, tuned)
    for path in ["review/TODO", "review/p1/TO_DO", "review/p1/done/x", "{old_rescue}.bak"] {
      write_file(path, "not an edit")
    }

    expect listing() == old_entry()

    path = each("review/p1/2030-01-05T0600_JAR.SET", "review/p1/2030-01-05T0600_LID.SET/x")
    write_file(path, "unknown")
    result = run_command("review")
    expect result.exit_code == 3 and result.stdout == old_entry()
    expect result.stderr.starts_with("recipes: p1: {path.trim_suffix("/x")}")
  })
}

test "a saved edit has the warning unless it was loaded from today's master" with scenarios {
  with_tuned_lid(() => {
    is_revised_first = each(false, true)
    if is_revised_first { write_file("library/lid.set", "melt = 200\n") }
    _ = apply_at("13:50")
    write_file("library/lid.set", "melt = 200\n")
    expect listing().starts_with(tuned_at("saved as {rescue}") + older_master)

    // What was loaded under that name since makes no difference.
    expect run_command("apply --shift 2030-01-07T06:00").exit_code == 0
    expect listing().contains(older_master)
    write_file("library/lid.set", lid)
    expect listing() == tuned_at("saved as {rescue}") + tuned_changes

    write_file(rescue, "melt = 208\n")
    expect listing().contains(older_master)
  })
}

test "a saved edit is listed, with the warning, if its ledger is damaged" with scenarios {
  with_tuned_lid(() => {
    _ = apply_at("13:50")
    write_file("records/p1/edits.json", "damaged")
    result = run_command("review")
    expect result.stdout == tuned_at("saved as {rescue}") + older_master + tuned_changes
    expect result.exit_code == 3 and result.stderr.lines().size == 1
    expect result.stderr.starts_with("recipes: p1: records/p1/edits.json is damaged")
  })
}

test "a decision covers an edit's copies, and the one that's saved when it's unloaded"
    with scenarios {
  with_tuned_lid(() => {
    save_old_edit(old_rescue, tuned)
    reject_tuned()
    expect listing() == nothing_waits
    expect read_file("machines/p1/LID.SET") == tuned and read_file(old_rescue) == tuned
    _ = apply_at("13:50")
    expect read_file(rescue) == tuned and listing() == nothing_waits
  })
}

test "an edit that's repeated after a reload waits, and is saved apart from the decided one"
    with scenarios {
  with_tuned_lid(() => {
    is_saved_first = each(false, true)
    if not is_saved_first { reject_tuned() }
    expect run_command(afternoon_swap).exit_code == 0
    if is_saved_first { reject_tuned() }

    _ = apply_at("05:51")
    write_file("machines/p1/LID.SET", tuned)
    expect listing() == tuned_at("on the machine as LID.SET") + tuned_changes
    expect apply_at("05:52").contains("LID.SET will run with an operator's edits.")
    expect run_command(afternoon_swap).exit_code == 0
    expect listing() == tuned_at("saved as review/p1/2030-01-07T1400-2_LID.SET") + tuned_changes
  })
}

test "a code that doesn't match exactly one waiting edit is refused" with scenarios {
  with_tuned_lid(() => {
    // These two edits have the same code.
    write_file("machines/p1/LID.SET", "melt = 75587\n")
    save_old_edit(old_rescue, "melt = 108429\n")
    expect listing().count("99dcbcb1  p1") == 2
    before = written_files()
    command = each("reject", "accept", "accept --overwrite")
    expect run_command("{command} 99dcbcb1")
      == refusal("99dcbcb1: more than one edit waits under that code")
    for code in [code_of("lid.set", tuned), code_of("lid.set", lid), "99dcbcb"] {
      expect run_command("{command} {code}") == refusal("{code}: nothing waits under that code")
    }

    expect written_files() == before
  })
}

test "a rejected copy is saved and reloaded when it's next needed" with scenarios {
  with_tuned_lid(() => {
    reject_tuned()
    expect run_command("plan").stdout.lines()[..7] == [
      "p1: 2 of 2 slots in use",
      "  LID.SET (lid.set) was edited on the machine, and rejected:",
      "    - line 1: melt = 205",
      "    + line 1: melt = 209",
      "  2030-01-07 06:00, for J1, J2",
      "    unload  LID.SET  lid.set  (edited: will be saved for review)",
      "    load    LID.SET  lid.set",
    ]

    expect not apply_at("05:51").contains("operator's edits")
    expect read_file("machines/p1/LID.SET") == lid and has_copy("review/p1", tuned)
    expect listing() == nothing_waits
  })
}

test "a rejected copy counts as never needed" with scenarios {
  with_tuned_lid(() => {
    write_file("schedule.csv", "{day}\n2030-01-07 18:00,p1,J6,lid.set")
    is_rejected = each(false, true)
    if is_rejected { reject_tuned() }
    _ = apply_at("13:50")
    expect files_in("machines/p1").has("LID.SET") != is_rejected
  })
}

test "a rejected copy that's changed further is a new edit, and stays in use" with scenarios {
  with_tuned_lid(() => {
    reject_tuned()
    write_file("machines/p1/LID.SET", "melt = 211\n")
    expect listing().starts_with(code_of("lid.set", "melt = 211\n"))
    expect apply_at("05:51").contains("LID.SET will run with an operator's edits.")
    write_file("machines/p1/LID.SET", tuned)
    expect listing() == tuned_at("on the machine as LID.SET") + tuned_changes
  })
}

test "a rejected copy that has become the master isn't an edit" with scenarios {
  with_tuned_lid(() => {
    reject_tuned()
    write_file("library/lid.set", tuned)
    expect not run_command("plan").stdout.contains("edited")
    expect not apply_at("05:51").contains("loaded")
  })
}

test "a rejection covers the copy on a machine that couldn't be read at the time" with scenarios {
  with_tuned_lid(() => {
    save_old_edit(old_rescue, tuned)
    has_it = each(false, true)
    if not has_it { write_file("machines/p1/LID.SET", lid) }
    share = empty_out("p1")
    reject_tuned()
    put_back("p1", share)
    expect listing() == nothing_waits
    expect apply_at("05:51").contains("rescued") == has_it
    expect read_file("machines/p1/LID.SET") == lid and listing() == nothing_waits

    write_file("machines/p1/LID.SET", tuned)
    expect listing() == tuned_at("on the machine as LID.SET") + tuned_changes
  })
}

test "a rejected spare under a longer name stays rejected, and doesn't cover the new copy"
    with scenarios {
  with_tuned_lid(() => {
    reject_tuned()
    write_file("machines.csv", "machine,slots,name_length\np1,4,2\np2,1,8\n")
    _ = apply_at("05:51")
    expect read_file("machines/p1/LID.SET") == tuned and listing() == nothing_waits

    file = files_in("machines/p1").first_where(name => read_file("machines/p1/{name}") == lid)
      else panic("the lid was loaded again")
    write_file("machines/p1/{file}", tuned)
    expect listing() == tuned_at("on the machine as {file}") + tuned_changes
  })
}

test "a machine whose ledger is damaged is never called ready" with scenarios {
  with_tuned_lid(() => {
    save_old_edit(old_rescue, tuned)
    reject_tuned()
    write_file("records/p1/edits.json", "damaged")
    before = written_files()
    for command in ["apply --machine p1", "reject {code_of("lid.set", tuned)}"] {
      result = run_command(command)
      expect result.exit_code == 3 and result.stdout == "" and written_files() == before
    }

    expect run_command("review").stderr == run_command("plan").stderr
  })
}

test "an accepted edit is the master, and a further edit of that copy has no warning"
    with scenarios {
  with_tuned_lid(() => {
    expect accept_tuned().exit_code == 0
    expect read_file("library/lid.set") == tuned and read_file("history/lid.set.1") == lid
    expect listing() == nothing_waits and accept_tuned().exit_code == 2

    write_file("machines/p1/LID.SET", "melt = 211\n")
    expect listing().lines()[1..] == ["  - line 1: melt = 209", "  + line 1: melt = 211"]
    expect apply_at("05:51").contains("LID.SET will run with an operator's edits.")
  })
}

test "an accepted edit doesn't wait again when its master is revised" with scenarios {
  with_tuned_lid(() => {
    save_old_edit(old_rescue, tuned)
    share = if each(false, true) { empty_out("p1") } else { Map<Text, Text>() }
    expect run_command("accept {code_of("lid.set", tuned)} --overwrite").exit_code == 0
    put_back("p1", share)

    master = each(lid, "melt = 200\n")
    write_file("library/lid.set", master)
    expect listing() == nothing_waits and not run_command("plan").stdout.contains("rejected")
    _ = apply_at("05:51")
    expect read_file("machines/p1/LID.SET") == master and listing() == nothing_waits
  })
}

test "accepting a saved edit reloads its machine, whose own copy isn't taken for an edit"
    with scenarios {
  with_tuned_lid(() => {
    expect run_command(afternoon_swap).exit_code == 0
    _ = apply_at("05:51")
    expect accept_tuned().exit_code == 0 and listing() == nothing_waits
    expect read_file("machines/p1/LID.SET") == lid and read_file(rescue) == tuned
    expect not apply_at("05:52").contains("rescued") and read_file("machines/p1/LID.SET") == tuned
  })
}

test "an edit that an interrupted swap moved aside gets the warning once another is accepted"
    with scenarios {
  with_tuned_lid(() => {
    write_file("machines/p1/LID.~RM", "melt = 211\n")
    expect accept_tuned().exit_code == 0 and listing().contains("LID.~RM\n{older_master}")
  })
}

test "accept refuses an edit with the warning, or with no master, and changes nothing"
    with scenarios {
  with_tuned_lid(() => {
    code = code_of("lid.set", tuned)
    write_file("library/lid.set", "melt = 200\n")
    before = written_files()
    expect accept_tuned() == refusal(
      "{code} was made from an older or unknown master, and could undo a revision of lid.set. "
        + "To accept it anyway, use --overwrite"
    )
    expect written_files() == before

    remove_file("library/lid.set")
    without = written_files()
    expect run_command("accept {code}{each("", " --overwrite")}")
      == refusal("{code}: the master of lid.set can't be read")
    expect written_files() == without and not main_host().run_function(() => io.exists("history"))
    reject_tuned()
  })
}

test "a note can't send an edit outside the library" with scenarios {
  with_plant(() => {
    setup = each("../machines.csv", "../library/lid.set", "caps", "")
    write_file(old_rescue, tuned)
    write_file("{old_rescue}.notes.txt", "Setup:    {setup}\nMachine:  p1, as LID.SET\n")
    code = code_of(setup, tuned)
    expect run_command("accept {code} --overwrite")
      == refusal("{code}: the master of {setup} can't be read")
  })
}

test "the old master's number is one above that setup's highest" with scenarios {
  with_plant(() => {
    _ = apply_at("05:50")
    setup = "caps/bottle-cap-28mm.set"
    for ending in ["2", "10", "10.99", "bak", "-40"] { write_file("history/{setup}.{ending}", "x") }
    for other in ["bottle-cap-28mm.set.50", "caps/jar.set.60"] {
      write_file("history/{other}", "x")
    }

    write_file("machines/p1/BOTTL8YR.SET", revised_cap)
    code = code_of(setup, revised_cap)
    expect run_command("accept {code}") == CommandResult {
      stdout: "Accepted {code} from p1. The old {setup} is history/{setup}.11\n",
    }

    expect read_file("history/{setup}.11") == cap and read_file("library/{setup}") == revised_cap
  })
}

test "the old master's number is a new one on a disk that ignores case" with scenarios {
  with_tuned_lid(() => {
    main_host().edit_disk(disk => { disk.ignores_case = true })
    write_file("history/Lid.set.1", "older")
    expect accept_tuned().stdout.ends_with("history/lid.set.2\n")
  })
}

// A plant that an earlier version has loaded, with three edits on machines and one saved.
fn with_edited_plant(scene: fn()) {
  files: [(Str, [u8])] = [
    ("machines.csv", "machine,slots\np1,2\np2,2\n"),
    (
      "schedule.csv",
      """
        shift,machine,job,setup
        2090-01-07 06:00,p1,J1,lid.set
        2090-01-07 06:00,p1,J2,cap.set
        2090-01-07 06:00,p2,J3,lid.set

        """,
    ),
    ("library/lid.set", "melt = 205\ncool = 12\nhold = 40\n"),
    ("library/cap.set", "melt = 220\n"),
    ("machines/p1/LID.SET", "melt = 209\ncool = 12\nhold = 40\n"),
    ("machines/p1/CAP.SET", "melt = 260\n"),
    ("machines/p2/LID.SET", "melt = 205\ncool = 12\nhold = 45\n"),
    ("records/p1/names.json", `{"setups": {"LID": "lid.set", "CAP": "cap.set", "TUB": "tub.set"}}`),
    ("records/p1/originals/LID", "melt = 205\ncool = 12\nhold = 40\n"),
    ("records/p1/originals/CAP", "melt = 220\n"),
    ("records/p1/originals/TUB", "melt = 240\n"),
    ("records/p2/names.json", `{"setups": {"LID": "lid.set"}}`),
    ("records/p2/originals/LID", "melt = 205\ncool = 12\nhold = 40\n"),
    ("review/p1/2090-01-06T1400_TUB.SET", "melt = 244\n"),
    (
      "review/p1/2090-01-06T1400_TUB.SET.notes.txt",
      """
        Setup:    tub.set
        Machine:  p1, as TUB.SET
        Unloaded: before the 2090-01-06 14:00 shift

        - line 1: melt = 240
        + line 1: melt = 244

        """,
    ),
  ]
  with_plant(files, scene)
}

test "a review from start to end" with scenarios {
  with_edited_plant(() => {
    expect run_command("review") == CommandResult {
      stdout: """
        1a4d058f  p1  cap.set  on the machine as CAP.SET
          - line 1: melt = 220
          + line 1: melt = 260
        54c5f090  p1  lid.set  on the machine as LID.SET
          - line 1: melt = 205
          + line 1: melt = 209
        fcd15b6e  p1  tub.set  saved as review/p1/2090-01-06T1400_TUB.SET
          Made from an older or unknown master.
          - line 1: melt = 240
          + line 1: melt = 244
        d1b7f377  p2  lid.set  on the machine as LID.SET
          - line 3: hold = 40
          + line 3: hold = 45

        """,
    }

    expect run_command("accept 54c5f090") == CommandResult {
      stdout: "Accepted 54c5f090 from p1. The old lid.set is history/lid.set.1\n",
    }

    refused = run_command("accept d1b7f377")
    expect refused.exit_code == 2
      and refused.stdout == ""
      and refused.stderr.contains("--overwrite")
    expect run_command("reject 1a4d058f")
      == CommandResult { stdout: "Rejected 1a4d058f from p1.\n" }

    expect run_command("plan --machine p1") == CommandResult {
      stdout: """
        p1: 2 of 2 slots in use
          CAP.SET (cap.set) was edited on the machine, and rejected:
            - line 1: melt = 220
            + line 1: melt = 260
          2090-01-07 06:00, for J1, J2
            unload  CAP.SET  cap.set  (edited: will be saved for review)
            load    CAP.SET  cap.set

        Name lookup sheet for p1
          File     Setup    Jobs
          CAP.SET  cap.set  J2
          LID.SET  lid.set  J1

        """,
    }

    expect run_command("apply --shift 2090-01-07T06:00") == CommandResult {
      stdout: """
        p1: 2090-01-07 06:00, for J1, J2
          rescued   CAP.SET  to review/p1/2090-01-07T0600_CAP.SET
          unloaded  CAP.SET  cap.set
          loaded    CAP.SET  cap.set
          Ready.

        p2: 2090-01-07 06:00, for J3
          rescued   LID.SET  to review/p2/2090-01-07T0600_LID.SET
          unloaded  LID.SET  lid.set
          loaded    LID.SET  lid.set
          Ready.

        """,
    }

    expect run_command("review") == CommandResult {
      stdout: """
        fcd15b6e  p1  tub.set  saved as review/p1/2090-01-06T1400_TUB.SET
          Made from an older or unknown master.
          - line 1: melt = 240
          + line 1: melt = 244
        d1b7f377  p2  lid.set  saved as review/p2/2090-01-07T0600_LID.SET
          Made from an older or unknown master.
          - line 1: melt = 209
          + line 1: melt = 205
          - line 3: hold = 40
          + line 3: hold = 45

        """,
    }

    expect run_command("accept d1b7f377 --overwrite") == CommandResult {
      stdout: "Accepted d1b7f377 from p2. The old lid.set is history/lid.set.2\n",
    }
  })
}

const cap_master = "library/caps/bottle-cap-28mm.set"

// Whether history/ has this as one of the cap's old masters.
fn is_cap_kept(contents: Str) -> Bool {
  any number in 1..=3 {
    read_file("history/caps/bottle-cap-28mm.set.{number}") == contents
  }
}

// An operator has edited the cap, whose master is in a subfolder. `scene` gets the command to
// accept that.
fn with_edited_cap(scene: fn(Text)) {
  with_plant(() => {
    _ = apply_at("05:50")
    write_file("machines/p1/BOTTL8YR.SET", revised_cap)
    scene("accept {code_of("caps/bottle-cap-28mm.set", revised_cap)}")
  })
}

// The edit waits beside the old master, or else it's the master and the old one is kept.
fn expect_whole_master() {
  if read_file(cap_master) == cap {
    expect listing().contains("on the machine as BOTTL8YR.SET\n  - line 1")
  } else {
    expect read_file(cap_master) == revised_cap and is_cap_kept(cap)
  }
}

test "after a kill, a power cut or a failing disk, no master is lost and accept finishes"
    with scenarios {
  set_time_limit(120s)
  with_edited_cap(command => {
    first = simulate(() => run_command(command))
    expect_whole_master()
    is_replaced = read_file(cap_master) == revised_cap
    if first.exit_code == 0 { expect is_replaced }
    if first.exit_code == 2 { expect files_in("history").is_empty() and not is_replaced }

    second = run_command(command)
    expect second.exit_code == (if is_replaced { 2 } else { 0 })
    expect second.stderr.contains("nothing waits under that code") == is_replaced
    expect files_in("library") == ["caps/bottle-cap-28mm.set", "lid.set", "tub.set"]
    power_loss()
    expect_whole_master()
    if first.exit_code == 0 or second.exit_code == 0 { expect read_file(cap_master) == revised_cap }
  })
}

test "a master that's revised during accept is kept, until the new one is ready to go in"
    with scenarios {
  set_time_limit(120s)
  with_edited_cap(command => {
    operation = each(1..=200)
    (_, was_ready) = sim.pause_at_file_operation(
      operation,
      1m,
      () => run_command("{command} --overwrite"),
      _ => {
        write_file(cap_master, "revised")
        read_file("library/caps/.accepting") == revised_cap
      },
    )
    if operation == 200 { expect was_ready is none }
    if was_ready == false {
      expect read_file(cap_master) == "revised" or is_cap_kept("revised")
    }

    expect read_file("library/caps/.accepting") is none
  })
}

test "a rejection that's interrupted is made for good by running it again" with scenarios {
  set_time_limit(120s)
  with_tuned_lid(() => {
    save_old_edit(old_rescue, tuned)
    command = "reject {code_of("lid.set", tuned)}"
    if simulate(() => run_command(command)).exit_code != 0 {
      again = run_command(command)
      expect again.exit_code == 0 or again.stderr.ends_with("nothing waits under that code\n")
    }

    power_loss()
    _ = apply_at("05:51")
    expect read_file("machines/p1/LID.SET") == lid and listing() == nothing_waits
  })
}

test "a write that fails is exit code 3" with scenarios {
  with_tuned_lid(() => {
    write_file("history", "in the way")
    before = written_files()
    expect accept_tuned().exit_code == 3 and written_files() == before
    remove_file("history")
    expect accept_tuned().exit_code == 0
  })
}

test "decisions, lists and swaps take turns" with scenarios {
  set_time_limit(120s)
  with_tuned_lid(() => {
    code = code_of("lid.set", tuned)
    (first, second) = each(
      ("accept {code}", "reject {code}"),
      ("reject {code}", afternoon_swap),
      (afternoon_swap, "accept {code}"),
      ("review", afternoon_swap),
    )
    check_concurrent(first, second)
  })
}

test "a decision covers a saved copy that couldn't be read at the time" with scenarios {
  with_tuned_lid(() => {
    write_file("{old_rescue}/in-the-way", "")
    reject_tuned()
    main_host().run_function(() => io.remove_tree("review/p1/2030-01-06T1400_LID.SET"))
    save_old_edit(old_rescue, tuned)
    expect listing() == nothing_waits
  })
}

// Runs a command that has to wait for its turn until `meanwhile` is over.
fn run_after_wait(command: Str, meanwhile: fn()) -> CommandResult {
  var turn: io.Lock? = main_host().run_function(() => io.lock("machines/"))
  waiter = scenarios.start_command(command)
  expect waiter.wait_for_exit(100ms) is none
  meanwhile()
  main_host().run_function(() => { _ = turn.take() })
  exit_code = waiter.wait_for_exit(1m) else panic("it has had its turn")
  CommandResult { exit_code, stdout: waiter.stdout(), stderr: waiter.stderr() }
}

test "an apply that waited doesn't load a job that has left the schedule" with scenarios {
  with_plant(() => {
    result = run_after_wait(
      "apply --machine p2",
      () => write_file("schedule.csv", day.replace("J3,tub.set", "RUSH,lid.set")),
    )
    expect result == CommandResult {
      stdout: "p2: 2030-01-07 06:00, for RUSH\n  loaded  LID.SET  lid.set\n  Ready.\n",
    }

    expect files_in("machines/p2") == ["LID.SET"]
  })
}

test "an apply that waited goes by the new slots and names, and a row that was mended"
    with scenarios {
  with_plant(() => {
    choose_names("tub.set,CON")
    result = run_after_wait("apply", () => {
      write_file("machines.csv", "machine,slots\np1,1\np2,1\n")
      choose_names("tub.set,M58")
    })

    expect result.exit_code == 1 and files_in("machines") == ["p2/M58.SET"]
  })
}

test "a folder that isn't a plant yet is told of its other mistakes before machines/"
    with scenarios {
  with_plant(() => {
    main_host().run_function(() => io.remove_tree("machines"))
    expect run_command("plan") == refusal("machines/: no such file or folder")
    expect run_command("plan --machine p9") == refusal("machines.csv has no machine named p9")
    remove_file("machines.csv")
    expect run_command("review") == refusal("machines.csv: no such file or folder")
  })
}

// Moves a file or folder away, and leaves a link to `target` in its place.
fn break_link(path: Str, target: Path = "unmounted/share") {
  main_host().run_function(() => {
    here: Path = "."
    at = here.inside(path) else panic("that's a relative path")
    io.rename(at, "moved-away")
    file_details.make_symlink(target, at)
  })
}

test "review/ on a share that's down isn't taken to have no edits" with scenarios {
  with_tuned_lid(() => {
    _ = apply_at("13:50")
    break_link("review")
    expect run_command("review --machine p1") == CommandResult {
      exit_code: 3,
      stderr: "recipes: p1: review/ is a link that leads nowhere\n",
    }

    expect run_command("reject {code_of("lid.set", tuned)}").exit_code == 3
  })
}

test "records/ on a share that's down doesn't give a setup another name" with scenarios {
  with_tuned_lid(() => {
    break_link("records")
    expect run_command("{each("plan", "sheet", "apply", "review")} --machine p1") == CommandResult {
      exit_code: 3,
      stderr: "recipes: p1: records/ is a link that leads nowhere\n",
    }
  })
}

// Each file in records/ and review/, apart from the notes, and each folder on the way to one.
fn kept_paths() -> List<Text> {
  var paths = Set<Text>()
  for top in ["records", "review"] {
    for file in files_in(top).filter(name => not name.ends_with(".notes.txt")) {
      parts = "{top}/{file}".split('/').map(part => copy part)
      for depth in 1..=parts.size { paths.add(parts[..depth].join("/")) }
    }
  }

  paths.keys()
}

test "whichever link leads nowhere, a command gives its usual answer or names that link"
    with scenarios {
  set_time_limit(120s)
  with_tuned_lid(() => {
    _ = apply_at("13:50")
    commands = ["plan --machine p1", "sheet --machine p2", afternoon_swap]
    usual = commands.map(command => run_command(command))
    path = each(kept_paths())
    break_link(path, if each(false, true) { "/mnt/share" } else { "unmounted/share" })
    before = written_files()
    for at, command in commands {
      result = run_command(command)
      if result == usual[at] { continue }
      expect result.exit_code == 3 and result.stdout == "" and result.stderr.contains(path)
    }

    // These read everything but the originals of setups that aren't loaded.
    if path == "records/p1/originals/LID" { return }
    for command in ["review", "accept 00000000", "reject 00000000"] {
      result = run_command(command)
      expect result.exit_code == 3 and result.stderr.contains(path)
      expect result.stdout != nothing_waits and not result.stderr.contains("nothing waits")
    }

    expect written_files() == before
  })
}

test "a broken link stops its own machine's decisions, and no other's" with scenarios {
  with_tuned_lid(() => {
    for machine in ["p1", "p2"] { write_file("review/{machine}/TO_DO", "not an edit") }
    path = each("review", "review/p1", "review/p2", "records/p2")
    break_link(path)
    listed = run_command("review")
    expect listed.exit_code == 3
      and listed.stdout == tuned_at("on the machine as LID.SET") + tuned_changes

    before = written_files()
    result = run_command("{each("accept", "reject")} {code_of("lid.set", tuned)}")
    expect result.exit_code == 3 and result.stderr.contains("{path}/ is a link that leads nowhere")
    expect result.stdout.contains(" from p1.") == path.ends_with("p2")
    expect (written_files() != before) == path.ends_with("p2")
  })
}

test "an edit isn't removed while review/ is down, and is saved once it's back" with scenarios {
  with_tuned_lid(() => {
    write_file("review/TO_DO", "not an edit")
    break_link("review")
    result = run_command(afternoon_swap)
    expect result.exit_code == 3 and result.stderr.starts_with("recipes: p1: review")
    expect result.stdout.ends_with("NOT READY.\n") and has_copy("machines/p1", tuned)

    main_host().run_function(() => io.make_folders("unmounted/share"))
    expect listing() == tuned_at("on the machine as LID.~RM") + tuned_changes
    expect run_command(afternoon_swap).exit_code == 0
    expect listing() == tuned_at("saved as {rescue}") + tuned_changes
  })
}
