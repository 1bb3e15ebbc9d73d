// What counts as an operator's edit, and how one is saved before it's unloaded.
import server/scenarios { read_file, remove_file, run_command, write_file }
import ./helpers {
  apply_at, day, files_in, has_copy, lid, set_time, tub, tuned, with_plant, with_tuned_lid,
}

test "an edited setup is saved for review before it's unloaded" with scenarios {
  with_tuned_lid(() => {
    write_file("review/p1/2030-01-07T1400_LID.SET", "an earlier edit")
    expect run_command("plan").stdout
      .contains("LID.SET  lid.set  (edited: will be saved for review)")
    expect apply_at("13:50").contains("rescued   LID.SET  to review/p1/2030-01-07T1400-2_LID.SET")
    expect read_file("review/p1/2030-01-07T1400-2_LID.SET") == tuned
    expect read_file("review/p1/2030-01-07T1400_LID.SET") == "an earlier edit"
  })
}

test "an edit is saved for review under the longest name that a machine can have" with scenarios {
  with_plant(() => {
    name = "{"L".repeat(251)}.SET"
    write_file("machines.csv", "machine,slots,name_length\np1,2,251\np2,1,8\n")
    write_file("schedule.csv", day.replace("lid.set", name))
    write_file("library/{name}", lid)
    _ = apply_at("05:50")
    write_file("machines/p1/{name}", tuned)
    _ = apply_at("13:50")
    expect has_copy("review/p1", tuned)
  })
}

test "the plan and the review's note say which settings were adjusted" with scenarios {
  with_tuned_lid(() => {
    // The edit is compared with what was loaded, and not with this later revision.
    write_file("library/lid.set", "melt = 200\n")
    expect run_command("plan").stdout.lines()[..5] == [
      "p1: 2 of 2 slots in use",
      "  LID.SET (lid.set) has a newer master.",
      "  LID.SET (lid.set) was edited on the machine:",
      "    - line 1: melt = 205",
      "    + line 1: melt = 209",
    ]

    _ = apply_at("13:50")
    expect read_file("review/p1/2030-01-07T1400_LID.SET.notes.txt") == """
      Setup:    lid.set
      Machine:  p1, as LID.SET
      Unloaded: before the 2030-01-07 14:00 shift

      - line 1: melt = 205
      + line 1: melt = 209

      """
  })
}

test "an edit stays in use until its master is revised" with scenarios {
  with_plant(() => {
    _ = apply_at("05:50")
    write_file("machines/p2/TUB.SET", "melt = 244\n")
    expect apply_at("05:51").contains("TUB.SET will run with an operator's edits.")
    expect read_file("machines/p2/TUB.SET") == "melt = 244\n"

    write_file("library/tub.set", "melt = 235\n")
    _ = apply_at("05:52")
    expect read_file("machines/p2/TUB.SET") == "melt = 235\n"
    expect read_file("review/p2/2030-01-07T0600_TUB.SET") == "melt = 244\n"
  })
}

test "an edit that no job needs is rescued if its master is gone or unreadable" with scenarios {
  with_tuned_lid(() => {
    remove_file("library/lid.set")
    if each(false, true) { write_file("library/lid.set/now-a-folder", tuned) }
    _ = apply_at("13:50")
    expect read_file("review/p1/2030-01-07T1400_LID.SET") == tuned
  })
}

test "without the record of what was loaded, a setup that differs is rescued" with scenarios {
  with_plant(() => {
    _ = apply_at("05:50")
    write_file("machines/p2/TUB.SET", "melt = 244\n")
    remove_file("records/p2/originals/TUB")
    _ = apply_at("05:51")
    expect read_file("review/p2/2030-01-07T0600_TUB.SET") == "melt = 244\n"
    expect read_file("machines/p2/TUB.SET") == tub
  })
}

test "an edit that's taken into the library is no longer an edit" with scenarios {
  with_plant(() => {
    _ = apply_at("05:50")
    for path in ["machines/p1/LID.SET", "library/lid.set"] { write_file(path, tuned) }
    expect not run_command("plan").stdout.contains("edited")
    expect not apply_at("05:51").contains("loaded")
    _ = apply_at("13:50")
    expect files_in("review").is_empty()
  })
}

test "an edit that's taken into the library counts the same when no job needs it" with scenarios {
  with_plant(() => {
    _ = apply_at("05:50")
    for path in ["machines/p1/LID.SET", "library/lid.set"] { write_file(path, tuned) }
    set_time("2030-01-07 13:50")  // The lid's last job is over.
    plan = run_command("plan")
    expect plan.exit_code == 0 and not plan.stdout.contains("edited")
    expect apply_at("13:51").contains("unloaded  LID.SET") and files_in("review").is_empty()
  })
}

test "an edit that's taken into the library is what the next edit is compared with" with scenarios {
  with_plant(() => {
    _ = apply_at("05:50")
    for path in ["machines/p1/LID.SET", "library/lid.set"] { write_file(path, tuned) }
    _ = apply_at("05:51")
    write_file("machines/p1/LID.SET", "melt = 211\n")
    expect run_command("plan").stdout.contains("- line 1: melt = 209\n    + line 1: melt = 211\n")
    expect apply_at("05:52").contains("LID.SET will run with an operator's edits.")
  })
}
