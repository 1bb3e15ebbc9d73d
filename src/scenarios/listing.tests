// Which edits `review` lists, and how it shows them.
import io
import server/scenarios { CommandResult, main_host, remove_file, run_command, write_file }
import ./helpers {
  apply_at, empty_out, lid, listing, lone_day, nothing_waits, old_rescue, older_master, refusal,
  rescue, save_old_edit, tuned, tuned_at, tuned_changes, with_plant, with_tuned_lid, written_files,
}

test "review lists the edits on machines, by machines.csv and then by setup" with scenarios {
  with_tuned_lid(() => {
    write_file("machines.csv", "machine,slots\np2,1\np1,2\n")
    write_file("machines/p1/BOTTL8YR.SET", "melt = 220\nhold = 5\n")
    write_file("machines/p2/TUB.SET", "melt\u{1b}[2J\n")
    before = written_files()
    expect listing().lines().map(line => copy line.cut_text("  p").1 else line) == [
      "2  tub.set  on the machine as TUB.SET",
      "  - line 1: melt = 240",
      "  + line 1: melt\u{fffd}[2J",
      "1  caps/bottle-cap-28mm.set  on the machine as BOTTL8YR.SET",
      "  - line 2: hold = 4.5",
      "  + line 2: hold = 5",
      "1  lid.set  on the machine as LID.SET",
      "  - line 1: melt = 205",
      "  + line 1: melt = 209",
    ]

    expect run_command("review --machine p1").stdout.lines() == listing().lines()[3..]
    expect run_command("review --machine p9") == refusal("machines.csv has no machine named p9")
    expect written_files() == before
  })
}

test "review compares an edit with today's master, and warns if it came from another"
    with scenarios {
  with_tuned_lid(() => {
    first = tuned_at("on the machine as LID.SET")
    expect listing() == first + tuned_changes
    write_file("library/lid.set", "melt = 200\n")
    expect listing() == first + older_master + tuned_changes.replace("205", "200")
    write_file("library/lid.set", lid)
    remove_file("records/p1/originals/LID")
    expect listing() == first + older_master + tuned_changes
    remove_file("library/lid.set")
    expect listing() == first + "  Its master can't be read.\n"
  })
}

test "a copy that matches its master, or what was loaded, doesn't wait" with scenarios {
  with_tuned_lid(() => {
    write_file("library/lid.set", tuned)
    write_file("library/tub.set", "melt = 235\n")
    write_file("machines/p1/MINE.SET", "not ours")
    expect listing() == nothing_waits
  })
}

test "an edit that an interrupted swap left outgoing is listed, once" with scenarios {
  with_tuned_lid(() => {
    write_file("machines/p1/LID.~RM", tuned)
    expect listing() == tuned_at("on the machine as LID.SET") + tuned_changes
    remove_file("machines/p1/LID.SET")
    expect listing() == tuned_at("on the machine as LID.~RM") + tuned_changes
  })
}

fn old_entry() -> Text {
  tuned_at("saved as {old_rescue}") + older_master + tuned_changes
}

test "an edit is shown at its first place: the machine, and then saved copies by name"
    with scenarios {
  with_tuned_lid(() => {
    for path in ["review/p1/2030-01-06T2200_LID.SET", old_rescue] { save_old_edit(path, tuned) }
    expect listing() == tuned_at("on the machine as LID.SET") + tuned_changes

    write_file("machines/p1/LID.SET", "melt = 211\n")
    expect listing().contains("on the machine") and listing().ends_with("= 211\n{old_entry()}")

    write_file("library/lid.set", tuned)
    expect not listing().contains("saved as")
  })
}

test "a saved edit has the warning unless it was loaded from today's master" with scenarios {
  with_tuned_lid(() => {
    is_revised_first = each(false, true)
    if is_revised_first { write_file("library/lid.set", "melt = 200\n") }
    _ = apply_at("13:50")
    write_file("library/lid.set", "melt = 200\n")
    expect listing().starts_with(tuned_at("saved as {rescue}") + older_master)

    // What was loaded under that name since makes no difference.
    expect run_command("apply --shift 2030-01-07T06:00").exit_code == 0
    expect listing().contains(older_master)
    write_file("library/lid.set", lid)
    expect listing() == tuned_at("saved as {rescue}") + tuned_changes

    write_file(rescue, "melt = 208\n")
    expect listing().contains(older_master)
  })
}

test "a machine that can't be read is reported as by plan, and its saved edits are listed"
    with scenarios {
  with_tuned_lid(() => {
    save_old_edit(old_rescue, tuned)
    _ = empty_out("p1")
    match each(0..3) {
      0 => main_host().run_function(() => io.remove("machines/p1"))
      1 => write_file("records/p1/names.json", "damaged")
      else => {}
    }

    expect run_command("review")
      == CommandResult { exit_code: 3, stdout: old_entry(), stderr: run_command("plan").stderr }
  })
}

test "a saved edit stays listed without its note, its records or its row in machines.csv"
    with scenarios {
  with_plant(() => {
    _ = apply_at("05:50")
    save_old_edit(old_rescue, tuned)
    match each(0..4) {
      0 => remove_file("{old_rescue}.notes.txt")
      1 => write_file("{old_rescue}.notes.txt", "Ask the night shift.\n")
      2 => remove_file("records/p1/names.json")
      else => {
        write_file("machines.csv", "machine,slots\np2,1\n")
        write_file("schedule.csv", lone_day)
      }
    }

    expect listing() == old_entry()
    expect run_command("review --machine p2").stdout == nothing_waits
  })
}

test "other files in review/ are ignored, and a saved edit that can't be read hides no other"
    with scenarios {
  with_plant(() => {
    _ = apply_at("05:50")
    save_old_edit(old_rescue, tuned)
    for path in ["review/TODO", "review/p1/TO_DO", "review/p1/done/x", "{old_rescue}.bak"] {
      write_file(path, "not an edit")
    }

    expect listing() == old_entry()

    path = each("review/p1/2030-01-05T0600_JAR.SET", "review/p1/2030-01-05T0600_LID.SET/x")
    write_file(path, "unknown")
    result = run_command("review")
    expect result.exit_code == 3 and result.stdout == old_entry()
    expect result.stderr.starts_with("recipes: p1: {path.trim_suffix("/x")}")
  })
}

test "a saved edit is listed, with the warning, if its ledger is damaged" with scenarios {
  with_tuned_lid(() => {
    _ = apply_at("13:50")
    write_file("records/p1/edits.json", "damaged")
    result = run_command("review")
    expect result.stdout == tuned_at("saved as {rescue}") + older_master + tuned_changes
    expect result.exit_code == 3 and result.stderr.lines().size == 1
    expect result.stderr.starts_with("recipes: p1: records/p1/edits.json is damaged")
  })
}

test "a machine that has left machines.csv is listed last, and a damaged ledger stops a decision"
    with scenarios {
  with_plant(() => {
    write_file("machines.csv", "machine,slots\np1,2\n")
    write_file("schedule.csv", "shift,machine,job,setup\n")
    write_file("machines/p1/SYS.CFG", "x\n")
    write_file("records/p1/edits.json", "damaged\n")
    for machine in ["p0", "p1"] {
      save_old_edit("review/{machine}/2090-01-06T1400_LID.SET", tuned)
    }

    listed = run_command("review")
    expect listed.exit_code == 3 and listed.stderr.contains("edits.json")
    expect listed.stdout == """
      9c52c12c  p1  lid.set  saved as review/p1/2090-01-06T1400_LID.SET
        Made from an older or unknown master.
        - line 1: melt = 205
        + line 1: melt = 209
      c6a5ab0b  p0  lid.set  saved as review/p0/2090-01-06T1400_LID.SET
        Made from an older or unknown master.
        - line 1: melt = 205
        + line 1: melt = 209

      """

    rejected = run_command("reject 9c52c12c")
    expect rejected.exit_code == 3 and rejected.stdout == ""
    expect rejected.stderr.contains("edits.json")
  })
}
