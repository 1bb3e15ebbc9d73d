// Which entries in a machine's folder are setups, and which folders are refused.
import file_details
import io
import server/scenarios {
  CommandResult, main_host, read_file, remove_file, run_command, write_file,
}
import ./helpers {
  afternoon_swap, apply_at, code_of, files_in, has_copy, lid, lid_shift, listing, nothing_waits,
  old_rescue, reject_tuned, save_old_edit, tub_loaded, tuned, with_loaded_lid, with_plant,
  with_tuned_lid, written_files,
}

test "a copy of a master is a setup if the schedule lists it there, even for a past shift"
    with scenarios {
  with_plant(() => {
    for machine in ["p1", "p2"] { write_file("machines/{machine}/LID.SET", lid) }
    write_file("machines/p1/CONFIG.SYS", "the machine's own")
    expect apply_at("13:50").contains("unloaded  LID.SET")
    expect run_command("plan --machine p2").stdout.contains("LID.SET wasn't loaded from")
  })
}

test "a subfolder, a hidden file and a setup's namesakes each take a slot, and stay"
    with scenarios {
  with_plant(() => {
    write_file("machines.csv", "machine,slots\np1,3\np2,1\n")
    _ = apply_at("05:50")
    other = each("LOGS/TODAY", ".hidden", "LID.BAK", "MINE.~IN", "MINE.~RM")
    write_file("machines/p1/{other}", "not ours")
    _ = apply_at("13:50")
    expect Set.of(files_in("machines/p1")) == Set.of<Text>(["BOTTL8YR.SET", "TUB.SET", other])
    expect read_file("machines/p1/{other}") == "not ours"
  })
}

test "a subfolder under a setup's recorded name stops its machine, and is left alone"
    with scenarios {
  with_plant(() => {
    _ = apply_at("05:50")
    remove_file("machines/p1/LID.SET")
    write_file("machines/p1/LID.SET/MINE", "mine")
    expect run_command("apply --shift 2030-01-07T14:00").exit_code == 3
    expect files_in("machines/p1") == ["BOTTL8YR.SET", "LID.SET/MINE"]
  })
}

test "two machines can't share a folder" with scenarios {
  with_plant(() => {
    main_host().run_function(() => {
      io.remove("machines/p2")
      file_details.make_symlink("p1", "machines/p2")
    })

    result = run_command("apply --machine p1")
    expect result
      == CommandResult { exit_code: 3, stderr: "recipes: p1: its folder is also p2's\n" }
  })
}

fn twins_fault(first: Str, second: Str) -> Text {
  "recipes: p1: {first} and {second} differ only in case, so either could be the setup. "
    + "Move one of them\n"
}

test "two files with a setup's name stop their machine, and the others are loaded" with scenarios {
  with_loaded_lid(() => {
    write_file("machines/p1/lid.set", "melt = 999\n")
    write_file("machines/p2/sys.cfg", "y\n")
    stderr = twins_fault("LID.SET", "lid.set")
    expect run_command(lid_shift) == CommandResult { exit_code: 3, stdout: tub_loaded, stderr }
    expect run_command("plan --machine p1") == CommandResult { exit_code: 3, stderr }
  })
}

test "no two entries that differ in case are told apart by guessing" with scenarios {
  with_loaded_lid(() => {
    write_file("machines.csv", "machine,slots\np1,3\np2,3\n")
    remove_file("machines/p1/LID.SET")
    (first, second) = each(("LID.SET", "lid.set"), ("LID.set", "Lid.Set"))
    for file in [first, second] {
      (inside, contents) = each(("", lid), ("", tuned), ("", ""), ("/MINE", "in a subfolder"))
      write_file("machines/p1/{file}{inside}", contents)
    }

    before = written_files()
    for command in ["plan", "sheet", "review", lid_shift] {
      result = run_command("{command} --machine p1")
      expect result.exit_code == 3 and result.stderr == twins_fault(first, second)
      expect not result.stdout.contains("p1") and written_files() == before
    }

    // Until that name is recorded, both are other people's.
    main_host().run_function(() => io.remove_tree("records"))
    theirs = files_in("machines/p1")
    for _ in 0..2 { expect run_command(lid_shift).exit_code == 0 }
    expect files_in("machines/p1") == (theirs + ["LIDJY5.SET"]).sorted()
  })
}

test "a rejection outlasts a good copy that's put beside it in another case" with scenarios {
  with_tuned_lid(() => {
    remove_file("machines/p1/LID.SET")
    write_file("machines/p1/lid.set", tuned)
    reject_tuned()
    write_file("machines/p1/LID.SET", lid)
    expect run_command(afternoon_swap).exit_code == 3
    save_old_edit(old_rescue, "melt = 1")
    expect run_command("reject {code_of("lid.set", "melt = 1")}").exit_code == 0

    remove_file("machines/p1/LID.SET")
    expect listing() == nothing_waits
    _ = apply_at("05:51")
    expect read_file("machines/p1/LID.SET") == lid and not has_copy("machines/p1", tuned)
  })
}
