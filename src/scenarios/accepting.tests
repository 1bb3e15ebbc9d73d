// How `accept` replaces a master, and keeps the old one.
import io
import sim
import server/scenarios {
  CommandResult, main_host, power_loss, read_file, remove_file, run_command, write_file,
}
import ./helpers {
  accept_tuned, afternoon_swap, apply_at, cap, code_of, empty_out, files_in, lid, listing,
  nothing_waits, old_rescue, older_master, put_back, refusal, reject_tuned, rescue, revised_cap,
  save_old_edit, tuned, with_plant, with_tuned_lid, written_files,
}

test "an accepted edit is the master, and a further edit of that copy has no warning"
    with scenarios {
  with_tuned_lid(() => {
    expect accept_tuned().exit_code == 0
    expect read_file("library/lid.set") == tuned and read_file("history/lid.set.1") == lid
    expect listing() == nothing_waits and accept_tuned().exit_code == 2

    write_file("machines/p1/LID.SET", "melt = 211\n")
    expect listing().lines()[1..] == ["  - line 1: melt = 209", "  + line 1: melt = 211"]
    expect apply_at("05:51").contains("LID.SET will run with an operator's edits.")
  })
}

test "an accepted edit doesn't wait again when its master is revised" with scenarios {
  with_tuned_lid(() => {
    save_old_edit(old_rescue, tuned)
    share = if each(false, true) { empty_out("p1") } else { Map<Text, Text>() }
    expect run_command("accept {code_of("lid.set", tuned)} --overwrite").exit_code == 0
    put_back("p1", share)

    master = each(lid, "melt = 200\n")
    write_file("library/lid.set", master)
    expect listing() == nothing_waits and not run_command("plan").stdout.contains("rejected")
    _ = apply_at("05:51")
    expect read_file("machines/p1/LID.SET") == master and listing() == nothing_waits
  })
}

test "accepting a saved edit reloads its machine, whose own copy isn't taken for an edit"
    with scenarios {
  with_tuned_lid(() => {
    expect run_command(afternoon_swap).exit_code == 0
    _ = apply_at("05:51")
    expect accept_tuned().exit_code == 0 and listing() == nothing_waits
    expect read_file("machines/p1/LID.SET") == lid and read_file(rescue) == tuned
    expect not apply_at("05:52").contains("rescued") and read_file("machines/p1/LID.SET") == tuned
  })
}

test "an edit that an interrupted swap left outgoing gets the warning once another is accepted"
    with scenarios {
  with_tuned_lid(() => {
    write_file("machines/p1/LID.~RM", "melt = 211\n")
    expect accept_tuned().exit_code == 0 and listing().contains("LID.~RM\n{older_master}")
  })
}

test "accept refuses an edit with the warning, or with no master, and changes nothing"
    with scenarios {
  with_tuned_lid(() => {
    code = code_of("lid.set", tuned)
    write_file("library/lid.set", "melt = 200\n")
    before = written_files()
    expect accept_tuned() == refusal(
      "{code} was made from an older or unknown master, and could undo a revision of lid.set. "
        + "To accept it anyway, use --overwrite"
    )
    expect written_files() == before

    remove_file("library/lid.set")
    without = written_files()
    expect run_command("accept {code}{each("", " --overwrite")}")
      == refusal("{code}: the master of lid.set can't be read")
    expect written_files() == without and not main_host().run_function(() => io.exists("history"))
    reject_tuned()
  })
}

test "a note can't send an edit outside the library" with scenarios {
  with_plant(() => {
    setup = each("../machines.csv", "../library/lid.set", "caps", "")
    write_file(old_rescue, tuned)
    write_file("{old_rescue}.notes.txt", "Setup:    {setup}\nMachine:  p1, as LID.SET\n")
    code = code_of(setup, tuned)
    expect run_command("accept {code} --overwrite")
      == refusal("{code}: the master of {setup} can't be read")
  })
}

test "the old master's number is one above that setup's highest" with scenarios {
  with_plant(() => {
    _ = apply_at("05:50")
    setup = "caps/bottle-cap-28mm.set"
    for ending in ["2", "10", "10.99", "bak", "-40"] { write_file("history/{setup}.{ending}", "x") }
    for other in ["bottle-cap-28mm.set.50", "caps/jar.set.60"] {
      write_file("history/{other}", "x")
    }

    write_file("machines/p1/BOTTL8YR.SET", revised_cap)
    code = code_of(setup, revised_cap)
    expect run_command("accept {code}") == CommandResult {
      stdout: "Accepted {code} from p1. The old {setup} is history/{setup}.11\n",
    }

    expect read_file("history/{setup}.11") == cap and read_file("library/{setup}") == revised_cap
  })
}

test "a master that's two folders deep is kept under the same folders in history/" with scenarios {
  files: [(Str, [u8])] = [
    ("machines.csv", "machine,slots\np1,1\n"),
    ("schedule.csv", "shift,machine,job,setup\n"),
    ("library/caps/28mm/cap.set", "melt = 220\n"),
    ("history/caps/28mm/cap.set.2", "melt = 210\n"),
    ("history/caps/28mm/cap.set.10", "melt = 215\n"),
    ("history/caps/cap.set.50", "x\n"),
    ("records/p1/names.json", `{"setups": {"C28": "caps/28mm/cap.set"}}`),
    ("records/p1/originals/C28", "melt = 220\n"),
    ("machines/p1/C28.SET", "melt = 226\n"),
  ]
  with_plant(files, () => {
    kept = "history/caps/28mm/cap.set.11"
    expect run_command("accept af6952d6") == CommandResult {
      stdout: "Accepted af6952d6 from p1. The old caps/28mm/cap.set is {kept}\n",
    }

    expect read_file(kept) == "melt = 220\n"
  })
}

test "the old master's number is a new one on a disk that ignores case" with scenarios {
  with_tuned_lid(() => {
    main_host().edit_disk(disk => { disk.ignores_case = true })
    write_file("history/Lid.set.1", "older")
    expect accept_tuned().stdout.ends_with("history/lid.set.2\n")
  })
}

test "a write that fails is exit code 3" with scenarios {
  with_tuned_lid(() => {
    write_file("history", "in the way")
    before = written_files()
    expect accept_tuned().exit_code == 3 and written_files() == before
    remove_file("history")
    expect accept_tuned().exit_code == 0
  })
}

const cap_master = "library/caps/bottle-cap-28mm.set"

// Whether history/ has this as one of the cap's old masters.
fn is_cap_kept(contents: Str) -> Bool {
  any number in 1..=3 {
    read_file("history/caps/bottle-cap-28mm.set.{number}") == contents
  }
}

// An operator has edited the cap, whose master is in a subfolder. `scene` gets the command to
// accept that.
fn with_edited_cap(scene: fn(Text)) {
  with_plant(() => {
    _ = apply_at("05:50")
    write_file("machines/p1/BOTTL8YR.SET", revised_cap)
    scene("accept {code_of("caps/bottle-cap-28mm.set", revised_cap)}")
  })
}

// The edit waits beside the old master, or else it's the master and the old one is kept.
fn expect_whole_master() {
  if read_file(cap_master) == cap {
    expect listing().contains("on the machine as BOTTL8YR.SET\n  - line 1")
  } else {
    expect read_file(cap_master) == revised_cap and is_cap_kept(cap)
  }
}

test "after a kill, a power cut or a failing disk, no master is lost and accept finishes"
    with scenarios {
  set_time_limit(120s)
  with_edited_cap(command => {
    first = simulate(() => run_command(command))
    expect_whole_master()
    is_replaced = read_file(cap_master) == revised_cap
    if first.exit_code == 0 { expect is_replaced }
    if first.exit_code == 2 { expect files_in("history").is_empty() and not is_replaced }

    second = run_command(command)
    expect second.exit_code == (if is_replaced { 2 } else { 0 })
    expect second.stderr.contains("nothing waits under that code") == is_replaced
    expect files_in("library") == ["caps/bottle-cap-28mm.set", "lid.set", "tub.set"]
    power_loss()
    expect_whole_master()
    if first.exit_code == 0 or second.exit_code == 0 { expect read_file(cap_master) == revised_cap }
  })
}

test "a master that's revised during accept is kept, until the new one is ready to go in"
    with scenarios {
  set_time_limit(120s)
  with_edited_cap(command => {
    operation = each(1..=200)
    (_, was_ready) = sim.pause_at_file_operation(
      operation,
      1m,
      () => run_command("{command} --overwrite"),
      _ => {
        write_file(cap_master, "revised")
        read_file("library/caps/.accepting") == revised_cap
      },
    )
    if operation == 200 { expect was_ready is none }
    if was_ready == false {
      expect read_file(cap_master) == "revised" or is_cap_kept("revised")
    }

    expect read_file("library/caps/.accepting") is none
  })
}
