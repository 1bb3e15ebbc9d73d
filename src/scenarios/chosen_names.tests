// The names that a plant chooses in names.csv.
import file_details
import io
import server/scenarios {
  CommandResult, main_host, read_file, remove_file, run_command, write_file,
}
import ./helpers {
  accept_tuned, afternoon_swap, apply_at, cap, choose_names, code_of, listing, not_named, refusal,
  set_time, tuned, tuned_at, tuned_changes, with_plant, with_tuned_lid, written_files,
}

const part_58 = "melt = 230\n"

// Two machines that each hold a file of their own. One chosen name is too long for p2.
fn with_chosen_names(scene: fn()) {
  with_plant(() => {
    write_file("machines.csv", "machine,slots,name_length\np1,3,8\np2,3,4\n")
    write_file(
      "schedule.csv",
      """
        shift,machine,job,setup
        2030-01-07 06:00,p1,J1,part-58-mold.set
        2030-01-07 06:00,p1,J2,lid.set
        2030-01-07 14:00,p1,J3,caps/bottle-cap-28mm.recipe
        2030-01-07 06:00,p2,J4,caps/bottle-cap-28mm.recipe
        2030-01-07 06:00,p2,J5,part-58-mold.set
        """,
    )
    choose_names("part-58-mold.set,M58\ncaps/bottle-cap-28mm.recipe,cap-28\nnot-made-yet.set,M99\n")
    write_file("library/part-58-mold.set", part_58)
    write_file("library/caps/bottle-cap-28mm.recipe", cap)
    for machine in ["p1", "p2"] { write_file("machines/{machine}/SYS.CFG", "x\n") }
    scene()
  })
}

test "a setup is planned and loaded under its chosen name, where that fits" with scenarios {
  with_chosen_names(() => {
    expect run_command("plan --machine p1") == CommandResult {
      stdout: """
        p1: 1 of 3 slots in use
          SYS.CFG wasn't loaded from the library. It stays, and takes a slot.
          2030-01-07 06:00, for J1, J2
            load  LID.SET  lid.set
            load  M58.SET  part-58-mold.set
          2030-01-07 14:00, for J3
            unload  M58.SET     part-58-mold.set
            load    CAP-28.REC  caps/bottle-cap-28mm.recipe

        Name lookup sheet for p1
          File        Setup                        Jobs
          CAP-28.REC  caps/bottle-cap-28mm.recipe  J3
          LID.SET     lid.set                      J2
          M58.SET     part-58-mold.set             J1
          Not final until applied: CAP-28.REC, LID.SET, M58.SET

        """,
    }

    expect apply_at("05:50") == """
      p1: 2030-01-07 06:00, for J1, J2
        loaded  LID.SET  lid.set
        loaded  M58.SET  part-58-mold.set
        Ready.

      p2: 2030-01-07 06:00, for J4, J5
        loaded  BNT3.REC  caps/bottle-cap-28mm.recipe
        loaded  M58.SET   part-58-mold.set
        Ready.

      """
    expect read_file("machines/p1/M58.SET") == part_58
      and read_file("machines/p2/M58.SET") == part_58
  })
}

test "each machine's sheet lists just its own setups that lack their chosen names" with scenarios {
  with_chosen_names(() => {
    _ = apply_at("05:50")
    expect run_command("sheet") == CommandResult {
      stdout: """
        Name lookup sheet for p1
          File        Setup                        Jobs
          CAP-28.REC  caps/bottle-cap-28mm.recipe  J3
          LID.SET     lid.set                      J2
          M58.SET     part-58-mold.set             J1

        Name lookup sheet for p2
          File      Setup                        Jobs
          BNT3.REC  caps/bottle-cap-28mm.recipe  J4
          M58.SET   part-58-mold.set             J5
          Not named as in names.csv: caps/bottle-cap-28mm.recipe

        """,
    }
  })
}

test "another file keeps a chosen name, unless it's a copy of the master" with scenarios {
  with_chosen_names(() => {
    write_file("machines.csv", "machine,slots,name_length\np1,4,8\np2,3,4\n")
    remove_file("machines/p1/SYS.CFG")
    write_file("machines/p1/M58.SET", "melt = 199\n")
    write_file("machines/p1/CAP-28.REC", cap)
    expect run_command("plan --machine p1") == CommandResult {
      stdout: """
        p1: 2 of 4 slots in use
          M58.SET wasn't loaded from the library. It stays, and takes a slot.
          2030-01-07 06:00, for J1, J2
            load  LID.SET       lid.set
            load  PART57Z2.SET  part-58-mold.set
          2030-01-07 14:00, for J3
            no swaps

        Name lookup sheet for p1
          File          Setup                        Jobs
          CAP-28.REC    caps/bottle-cap-28mm.recipe  J3
          LID.SET       lid.set                      J2
          PART57Z2.SET  part-58-mold.set             J1
          Not named as in names.csv: part-58-mold.set
          Not final until applied: CAP-28.REC, LID.SET, PART57Z2.SET

        """,
    }
  })
}

// What p1's sheet has below its headings.
fn sheet_lines() -> List<Text> {
  result = run_command("sheet --machine p1")
  expect result.exit_code == 0 and result.stderr == ""
  result.stdout.lines()[2..].map(line => copy line)
}

test "a chosen name that's too long, or that an earlier setup has, is passed over" with scenarios {
  with_chosen_names(() => {
    write_file(
      "schedule.csv",
      """
        shift,machine,job,setup
        2030-01-07 06:00,p1,J1,lid.set
        2030-01-07 14:00,p1,J2,tub.set
        2030-01-07 14:00,p1,J3,part-58-mold.set
        """,
    )
    choose_names("tub.set,LID\npart-58-mold.set,MOLD-0058\n")
    expect sheet_lines() == [
      "  LID.SET       lid.set           J1",
      "  PART57Z2.SET  part-58-mold.set  J3",
      "  TUB.SET       tub.set           J2",
      "  Not named as in names.csv: part-58-mold.set, tub.set",
      "  Not final until applied: LID.SET, PART57Z2.SET, TUB.SET",
    ]
  })
}

test "a setup keeps its final name when another is chosen" with scenarios {
  with_chosen_names(() => {
    write_file("machines/p1/PART57Z2.SET", part_58)
    write_file("records/p1/originals/PART57Z2", part_58)
    write_file("records/p1/names.json", `{"setups": {"PART57Z2": "part-58-mold.set"}}`)
    expect sheet_lines() == [
      "  CAP-28.REC    caps/bottle-cap-28mm.recipe  J3",
      "  LID.SET       lid.set                      J2",
      "  PART57Z2.SET  part-58-mold.set             J1",
      "  Not named as in names.csv: part-58-mold.set",
      "  Not final until applied: CAP-28.REC, LID.SET",
    ]
  })
}

test "a final name can't be chosen for another setup, even after its own is gone" with scenarios {
  with_chosen_names(() => {
    _ = apply_at("05:50")
    expect apply_at("13:50").contains("unloaded  M58.SET")
    write_file("schedule.csv", "shift,machine,job,setup\n2030-01-07 22:00,p1,J6,tub.set")
    choose_names("tub.set,M58")
    expect apply_at("21:50").contains("loaded    TUB.SET  tub.set")
  })
}

test "an edit under a chosen name is rescued and accepted, even once names.csv is gone"
    with scenarios {
  with_plant(() => {
    choose_names("lid.set,L_1")
    _ = apply_at("05:50")
    write_file("machines/p1/L_1.SET", tuned)
    remove_file("names.csv")
    expect listing() == tuned_at("on the machine as L_1.SET") + tuned_changes
    _ = apply_at("13:50")
    expect listing() == tuned_at("saved as review/p1/2030-01-07T1400_L_1.SET") + tuned_changes
    expect accept_tuned().exit_code == 0 and read_file("library/lid.set") == tuned
  })
}

fn said_not_named() -> Text? {
  (try sheet_lines().first_where(line => line.starts_with(not_named))).trim_prefix(not_named)
}

test "a sheet lists two setups whose chosen names are each other's, even with no jobs left"
    with scenarios {
  with_chosen_names(() => {
    _ = apply_at("05:50")
    choose_names("part-58-mold.set,LID\nlid.set,M58\ntub.set,T1")
    if each(false, true) { write_file("schedule.csv", "shift,machine,job,setup\n") }
    expect said_not_named() == "lid.set, part-58-mold.set"
  })
}

test "a setup with a spare under a longer name is listed by the name that its jobs use"
    with scenarios {
  with_chosen_names(() => {
    _ = apply_at("05:50")
    write_file("machines.csv", "machine,slots,name_length\np1,5,2\np2,3,4\n")
    choose_names("part-58-mold.set,{each("M58", "M-58")}")
    expect sheet_lines().count(line => line.contains(".SET  ") and line.contains("part-58")) == 2
    expect said_not_named() == "part-58-mold.set"
    choose_names("part-58-mold.set,58")
    expect said_not_named() is none

    // Once its job is past, the sheet only has the spare.
    set_time("2030-01-07 13:50")
    expect said_not_named() == "part-58-mold.set"
    choose_names("part-58-mold.set,M58")
    expect said_not_named() is none
  })
}

test "a bad row in names.csv stops any command before it changes anything" with scenarios {
  with_tuned_lid(() => {
    before = written_files()
    choose_names("tub.set,M58\nlid.set,m58\n")
    code = code_of("lid.set", tuned)
    for command in ["plan", "sheet", afternoon_swap, "review", "accept {code}", "reject {code}"] {
      expect run_command(command) == refusal("names.csv:3: the name M58 is chosen twice")
    }

    choose_names("part-58-mold.set,M58.SET\n")
    expect run_command("plan") == refusal(
      "names.csv:2: a name can only have A to Z, digits, - and _, and can't be a device's, like CON"
    )
    expect written_files() == before
  })
}

test "a names.csv that's empty or can't be read isn't taken to be missing" with scenarios {
  with_plant(() => {
    write_file("names.csv", "")
    expect run_command("apply") == refusal("names.csv:1: there's no column named setup")
    remove_file("names.csv")
    main_host().run_function(() => file_details.make_symlink("share/names.csv", "names.csv"))
    expect run_command("apply") == refusal("names.csv: no such file or folder")
    main_host().run_function(() => io.remove("names.csv"))
    write_file("names.csv/inside", "")
    result = run_command("apply")
    expect result.exit_code == 2 and result.stderr.starts_with("recipes: names.csv: ")
  })
}
