// What `plan` shows and `apply` does, and when a shift is impossible.
import server/scenarios { CommandResult, read_file, run_command, write_file }
import ./helpers { apply_at, cap, day, files_in, lid, lid, refusal, set_time, tub, with_plant }

test "the plan shows every shift's swaps, and the sheet" with scenarios {
  with_plant(() => {
    swaps = """
      p1: 0 of 2 slots in use
        2030-01-07 06:00, for J1, J2
          load  BOTTL8YR.SET  caps/bottle-cap-28mm.set
          load  LID.SET       lid.set
        2030-01-07 14:00, for J4
          unload  LID.SET  lid.set
          load    TUB.SET  tub.set
        2030-01-07 22:00, for J5
          no swaps
      """
    sheet = run_command("sheet --machine p1").stdout
    expect run_command("plan --machine p1") == CommandResult { stdout: "{swaps}\n\n{sheet}" }
  })
}

test "a schedule that has run out still shows the machines" with scenarios {
  with_plant(() => {
    set_time("2030-01-08 06:00")
    expect run_command("plan").stdout
      .starts_with("p1: 0 of 2 slots in use\n  No jobs are coming.\n")
  })
}

test "apply loads the next shift, and a second apply changes nothing" with scenarios {
  with_plant(() => {
    expect apply_at("05:50") == """
      p1: 2030-01-07 06:00, for J1, J2
        loaded  BOTTL8YR.SET  caps/bottle-cap-28mm.set
        loaded  LID.SET       lid.set
        Ready.

      p2: 2030-01-07 06:00, for J3
        loaded  TUB.SET  tub.set
        Ready.

      """
    expect not apply_at("05:55").contains("loaded")
    expect read_file("machines/p1/BOTTL8YR.SET") == cap and read_file("machines/p1/LID.SET") == lid

    expect apply_at("13:50") == """
      p1: 2030-01-07 14:00, for J4
        unloaded  LID.SET  lid.set
        loaded    TUB.SET  tub.set
        Ready.

      p2: no jobs at 2030-01-07 14:00

      """
    expect files_in("machines/p1") == ["BOTTL8YR.SET", "TUB.SET"] and files_in("review").is_empty()

    set_time("2030-01-08 06:00")
    expect run_command("apply") == refusal("schedule.csv has no shift to come")
  })
}

test "an impossible shift is reported with its reasons, and the later ones are planned"
    with scenarios {
  with_plant(() => {
    write_file("machines/p1/CONFIG.SYS", "the machine's own")
    write_file(
      "schedule.csv",
      "{day}\n2030-01-07 14:00,p1,J6,gone.set\n2030-01-07 22:00,p1,J7,caps/bottle-cap-28mm.set",
    )
    result = run_command("plan --machine p1")
    expect result.exit_code == 1
    expect result.stdout.cut_text("\n\n").0 == """
      p1: 1 of 2 slots in use
        CONFIG.SYS wasn't loaded from the library. It stays, and takes a slot.
        2030-01-07 06:00, for J1, J2
          IMPOSSIBLE: it needs 2 setups, and the machine has 2 slots, less 1 for other files
        2030-01-07 14:00, for J4, J6
          IMPOSSIBLE: library/gone.set: no such file or folder
          IMPOSSIBLE: it needs 2 setups, and the machine has 2 slots, less 1 for other files
        2030-01-07 22:00, for J5, J7
          load  BOTTL8YR.SET  caps/bottle-cap-28mm.set
      """
  })
}

test "no setup is kept for an impossible shift, and those around it get their own batches"
    with scenarios {
  with_plant(() => {
    write_file(
      "schedule.csv",
      "{day}\n2030-01-07 18:00,p1,J6,lid.set\n2030-01-07 18:00,p1,J7,gone.set",
    )
    result = run_command("plan --machine p1")
    expect result.exit_code == 1
    expect result.stdout.cut_text("\n\n").0 == """
      p1: 0 of 2 slots in use
        2030-01-07 06:00, for J1, J2
          load  BOTTL8YR.SET  caps/bottle-cap-28mm.set
          load  LID.SET       lid.set
        2030-01-07 14:00, for J4
          unload  LID.SET  lid.set
          load    TUB.SET  tub.set
        2030-01-07 18:00, for J6, J7
          IMPOSSIBLE: library/gone.set: no such file or folder
        2030-01-07 22:00, for J5
          no swaps
      """
  })
}

test "an impossible shift leaves its machine alone, and the others are loaded" with scenarios {
  with_plant(() => {
    write_file("machines/p1/CONFIG.SYS", "the machine's own")
    result = run_command("apply")
    expect result.exit_code == 1 and result.stdout.contains("J1, J2\n  IMPOSSIBLE: it needs 2")
    expect files_in("machines") == ["p1/CONFIG.SYS", "p2/TUB.SET"]
  })
}

test "a job can't name a file outside the library" with scenarios {
  with_plant(() => {
    write_file(
      "schedule.csv",
      "{day}\n2030-01-07 14:00,p2,J6,{each("../machines.csv", "/here/machines.csv", "caps")}",
    )
    result = run_command("plan --machine p2")
    expect result.exit_code == 1 and result.stdout.contains("for J6\n    IMPOSSIBLE: ")
  })
}

test "a revised master isn't mistaken for an edit" with scenarios {
  with_plant(() => {
    _ = apply_at("05:50")
    write_file("library/tub.set", "melt = 235\n")
    expect not run_command("plan").stdout.contains("edited")
    _ = apply_at("05:51")
    expect read_file("machines/p2/TUB.SET") == "melt = 235\n" and files_in("review").is_empty()
  })
}

test "a revised setup isn't the first to go if another has no job left" with scenarios {
  with_plant(() => {
    for name in ["a", "b", "c"] { write_file("library/{name}.set", name) }
    write_file(
      "schedule.csv",
      """
        shift,machine,job,setup
        2030-01-07 06:00,p1,J1,a.set
        2030-01-07 06:00,p1,J2,b.set
        2030-01-07 14:00,p1,J3,c.set
        2030-01-07 22:00,p1,J4,a.set
        """,
    )
    _ = apply_at("05:50")
    write_file("library/a.set", "revised")
    _ = apply_at("13:50")
    expect files_in("machines/p1") == ["A.SET", "C.SET"] and read_file("machines/p1/A.SET") == "a"
    _ = apply_at("21:50")
    expect read_file("machines/p1/A.SET") == "revised" and files_in("review").is_empty()
  })
}

test "a plan reloads a revised setup, keeps an edit over a plain copy, and reports a full shift"
    with scenarios {
  files: [(Str, [u8])] = [
    ("machines.csv", "machine,slots\np1,3\n"),
    (
      "schedule.csv",
      """
        shift,machine,job,setup
        2090-01-07 06:00,p1,J1,cap.set
        2090-01-07 06:00,p1,J2,jar.set
        2090-01-07 14:00,p1,J3,cap.set
        2090-01-07 14:00,p1,J4,jar.set
        2090-01-07 14:00,p1,J5,lid.set
        2090-01-07 14:00,p1,J6,tub.set
        """,
    ),
    ("library/cap.set", "melt = 215\n"),
    ("library/jar.set", "melt = 230\n"),
    ("records/p1/names.json", `{"setups": {"CAP": "cap.set", "LID": "lid.set", "TUB": "tub.set"}}`),
    ("records/p1/originals/CAP", "melt = 220\n"),
    ("records/p1/originals/LID", lid),
    ("records/p1/originals/TUB", tub),
    ("machines/p1/CAP.SET", "melt = 220\n"),
    ("machines/p1/LID.SET", lid),
    ("machines/p1/TUB.SET", "melt = 244\n"),
  ]
  with_plant(files, () => {
    expect run_command("plan") == CommandResult {
      exit_code: 1,
      stdout: """
        p1: 3 of 3 slots in use
          CAP.SET (cap.set) has a newer master.
          TUB.SET (tub.set) was edited on the machine:
            - line 1: melt = 240
            + line 1: melt = 244
          2090-01-07 06:00, for J1, J2
            unload  CAP.SET  cap.set
            unload  LID.SET  lid.set
            load    CAP.SET  cap.set
            load    JAR.SET  jar.set
          2090-01-07 14:00, for J3, J4, J5, J6
            IMPOSSIBLE: it needs 4 setups, and the machine has 3 slots

        Name lookup sheet for p1
          File     Setup    Jobs
          CAP.SET  cap.set  J1, J3
          JAR.SET  jar.set  J2, J4
          LID.SET  lid.set  J5
          TUB.SET  tub.set  J6
          Not final until applied: JAR.SET

        """,
    }
  })
}
