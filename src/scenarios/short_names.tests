// The names that the program gives to setups, and the lookup sheet.
import server/scenarios { CommandResult, read_file, remove_file, run_command, write_file }
import ./helpers { apply_at, day, files_in, staggered, tub, with_plant, with_staggered_plant }

test "the sheet gives each file's setup and jobs" with scenarios {
  with_plant(() => {
    expect run_command("sheet") == CommandResult {
      stdout: """
        Name lookup sheet for p1
          File          Setup                     Jobs
          BOTTL8YR.SET  caps/bottle-cap-28mm.set  J1, J5
          LID.SET       lid.set                   J2
          TUB.SET       tub.set                   J4
          Not final until applied: BOTTL8YR.SET, LID.SET, TUB.SET

        Name lookup sheet for p2
          File     Setup    Jobs
          TUB.SET  tub.set  J3
          Not final until applied: TUB.SET

        """,
    }
  })
}

test "another file's name is avoided, unless it's a copy of the master" with scenarios {
  with_plant(() => {
    write_file("machines/p2/tub.set", tub)
    expect run_command("sheet --machine p2").stdout.contains("TUB.SET ")
    write_file("machines/p2/tub.set", each("melt = 1\n", "a longer file than the master"))
    expect run_command("sheet --machine p2").stdout.contains("TUBPZG.SET ")
  })
}

test "a short name isn't given to another setup, even after its own is gone" with scenarios {
  with_plant(() => {
    _ = apply_at("05:50")
    expect apply_at("13:50").contains("unloaded  LID.SET")
    remove_file("library/lid.set")
    write_file("library/Lid.set", "another mold")
    write_file("schedule.csv", "shift,machine,job,setup\n2030-01-07 22:00,p1,J6,Lid.set")
    expect apply_at("21:50").contains("loaded    LIDB0D.SET  Lid.set")
  })
}

test "a sheet for a later shift doesn't send a job to an earlier job's setup" with scenarios {
  with_plant(() => {
    for revision in ["rev1", "rev2"] { write_file("library/cap.{revision}", revision) }
    write_file(
      "schedule.csv",
      """
        shift,machine,job,setup
        2030-01-07 06:00,p1,J1,cap.rev1
        2030-01-07 14:00,p1,J2,cap.rev2
        """,
    )
    sheet = run_command("sheet --machine p1 --shift 2030-01-07T14:00").stdout
    [file, "cap.rev2", "J2"] = sheet.lines()[2].words().list() else panic("that's J2's row")
    _ = apply_at("05:50")
    _ = apply_at("13:50")
    expect read_file("machines/p1/{file}") == "rev2"
  })
}

test "a shift is impossible if no short name is left for its setup" with scenarios {
  with_plant(() => {
    write_file("machines.csv", "machine,slots,name_length\np1,2,8\np2,1,1\n")
    taken = "0123456789ABCDEFGHJKMNPQRSTVWXYZ".char_list().map(stem => "\"{stem}\": \"old {stem}\"")
    write_file("records/p2/names.json", `{"setups": {` + taken.join(", ") + "}}")
    expect run_command("apply --machine p2") == CommandResult {
      exit_code: 1,
      stdout: "p2: 2030-01-07 06:00, for J3\n  IMPOSSIBLE: no short name is left for tub.set\n",
    }
  })
}

test "a setup whose name has become too long is rescued, and loaded under a shorter one"
    with scenarios {
  with_plant(() => {
    _ = apply_at("05:50")
    write_file("machines/p2/TUB.SET", "melt = 244\n")
    write_file("machines.csv", "machine,slots,name_length\np1,2,8\np2,1,2\n")
    _ = apply_at("05:51")
    expect files_in("machines/p2") == ["ZG.SET"] and read_file("machines/p2/ZG.SET") == tub
    expect read_file("review/p2/2030-01-07T0600_TUB.SET") == "melt = 244\n"
  })
}

test "a sheet warns of the names that a rush job could still take" with scenarios {
  with_plant(() => {
    expect run_command("sheet --machine p1").stdout
      .ends_with("\n  Not final until applied: BOTTL8YR.SET, LID.SET, TUB.SET\n")

    write_file("library/lid.dat", "another mold")
    write_file("schedule.csv", "{day}\n2030-01-07 05:55,p1,RUSH,lid.dat")
    expect apply_at("05:50").contains("loaded  LID.DAT  lid.dat")
    expect not run_command("sheet --machine p1").stdout.contains("Not final")
  })
}

test "each machine's sheet warns of just its own unrecorded names" with scenarios {
  with_staggered_plant(() => {
    _ = apply_at("05:50")
    expect run_command("sheet") == CommandResult {
      stdout: """
        Name lookup sheet for p1
          File     Setup    Jobs
          LID.SET  lid.set  J1

        Name lookup sheet for p2
          File     Setup    Jobs
          CAP.SET  cap.set  J3
          TUB.SET  tub.set  J2
          Not final until applied: CAP.SET, TUB.SET

        Name lookup sheet for p3
          File  Setup  Jobs

        """,
    }

    write_file("schedule.csv", "{staggered}\n2030-01-07 14:00,p1,J4,cap.set")
    expect run_command("plan --machine p1") == CommandResult {
      stdout: """
        p1: 2 of 3 slots in use
          SYS.CFG wasn't loaded from the library. It stays, and takes a slot.
          2030-01-07 06:00, for J1
            no swaps
          2030-01-07 14:00, for J4
            load  CAP.SET  cap.set

        Name lookup sheet for p1
          File     Setup    Jobs
          CAP.SET  cap.set  J4
          LID.SET  lid.set  J1
          Not final until applied: CAP.SET

        """,
    }
  })
}
