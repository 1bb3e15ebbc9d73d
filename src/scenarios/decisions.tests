// Which copies a decision covers and for how long, and what follows a rejection.
import io
import server/scenarios { CommandResult, main_host, power_loss, read_file, run_command, write_file }
import ./helpers {
  afternoon_swap, apply_at, code_of, day, empty_out, files_in, has_copy, lid, listing,
  nothing_waits, old_rescue, put_back, refusal, reject_tuned, rescue, save_old_edit, tuned,
  tuned_at, tuned_changes, with_plant, with_tuned_lid, written_files,
}

// A plant that an earlier version has loaded, with three edits on machines and one saved.
fn with_edited_plant(scene: fn()) {
  files: [(Str, [u8])] = [
    ("machines.csv", "machine,slots\np1,2\np2,2\n"),
    (
      "schedule.csv",
      """
        shift,machine,job,setup
        2090-01-07 06:00,p1,J1,lid.set
        2090-01-07 06:00,p1,J2,cap.set
        2090-01-07 06:00,p2,J3,lid.set

        """,
    ),
    ("library/lid.set", "melt = 205\ncool = 12\nhold = 40\n"),
    ("library/cap.set", "melt = 220\n"),
    ("machines/p1/LID.SET", "melt = 209\ncool = 12\nhold = 40\n"),
    ("machines/p1/CAP.SET", "melt = 260\n"),
    ("machines/p2/LID.SET", "melt = 205\ncool = 12\nhold = 45\n"),
    ("records/p1/names.json", `{"setups": {"LID": "lid.set", "CAP": "cap.set", "TUB": "tub.set"}}`),
    ("records/p1/originals/LID", "melt = 205\ncool = 12\nhold = 40\n"),
    ("records/p1/originals/CAP", "melt = 220\n"),
    ("records/p1/originals/TUB", "melt = 240\n"),
    ("records/p2/names.json", `{"setups": {"LID": "lid.set"}}`),
    ("records/p2/originals/LID", "melt = 205\ncool = 12\nhold = 40\n"),
    ("review/p1/2090-01-06T1400_TUB.SET", "melt = 244\n"),
    (
      "review/p1/2090-01-06T1400_TUB.SET.notes.txt",
      """
        Setup:    tub.set
        Machine:  p1, as TUB.SET
        Unloaded: before the 2090-01-06 14:00 shift

        - line 1: melt = 240
        + line 1: melt = 244

        """,
    ),
  ]
  with_plant(files, scene)
}

test "a review from start to end" with scenarios {
  with_edited_plant(() => {
    expect run_command("review") == CommandResult {
      stdout: """
        1a4d058f  p1  cap.set  on the machine as CAP.SET
          - line 1: melt = 220
          + line 1: melt = 260
        54c5f090  p1  lid.set  on the machine as LID.SET
          - line 1: melt = 205
          + line 1: melt = 209
        fcd15b6e  p1  tub.set  saved as review/p1/2090-01-06T1400_TUB.SET
          Made from an older or unknown master.
          - line 1: melt = 240
          + line 1: melt = 244
        d1b7f377  p2  lid.set  on the machine as LID.SET
          - line 3: hold = 40
          + line 3: hold = 45

        """,
    }

    expect run_command("accept 54c5f090") == CommandResult {
      stdout: "Accepted 54c5f090 from p1. The old lid.set is history/lid.set.1\n",
    }

    refused = run_command("accept d1b7f377")
    expect refused.exit_code == 2
      and refused.stdout == ""
      and refused.stderr.contains("--overwrite")
    expect run_command("reject 1a4d058f")
      == CommandResult { stdout: "Rejected 1a4d058f from p1.\n" }

    expect run_command("plan --machine p1") == CommandResult {
      stdout: """
        p1: 2 of 2 slots in use
          CAP.SET (cap.set) was edited on the machine, and rejected:
            - line 1: melt = 220
            + line 1: melt = 260
          2090-01-07 06:00, for J1, J2
            unload  CAP.SET  cap.set  (edited: will be saved for review)
            load    CAP.SET  cap.set

        Name lookup sheet for p1
          File     Setup    Jobs
          CAP.SET  cap.set  J2
          LID.SET  lid.set  J1

        """,
    }

    expect run_command("apply --shift 2090-01-07T06:00") == CommandResult {
      stdout: """
        p1: 2090-01-07 06:00, for J1, J2
          rescued   CAP.SET  to review/p1/2090-01-07T0600_CAP.SET
          unloaded  CAP.SET  cap.set
          loaded    CAP.SET  cap.set
          Ready.

        p2: 2090-01-07 06:00, for J3
          rescued   LID.SET  to review/p2/2090-01-07T0600_LID.SET
          unloaded  LID.SET  lid.set
          loaded    LID.SET  lid.set
          Ready.

        """,
    }

    expect run_command("review") == CommandResult {
      stdout: """
        fcd15b6e  p1  tub.set  saved as review/p1/2090-01-06T1400_TUB.SET
          Made from an older or unknown master.
          - line 1: melt = 240
          + line 1: melt = 244
        d1b7f377  p2  lid.set  saved as review/p2/2090-01-07T0600_LID.SET
          Made from an older or unknown master.
          - line 1: melt = 209
          + line 1: melt = 205
          - line 3: hold = 40
          + line 3: hold = 45

        """,
    }

    expect run_command("accept d1b7f377 --overwrite") == CommandResult {
      stdout: "Accepted d1b7f377 from p2. The old lid.set is history/lid.set.2\n",
    }
  })
}

test "a code that doesn't match exactly one waiting edit is refused" with scenarios {
  with_tuned_lid(() => {
    // These two edits have the same code.
    write_file("machines/p1/LID.SET", "melt = 75587\n")
    save_old_edit(old_rescue, "melt = 108429\n")
    expect listing().count("99dcbcb1  p1") == 2
    before = written_files()
    command = each("reject", "accept", "accept --overwrite")
    expect run_command("{command} 99dcbcb1")
      == refusal("99dcbcb1: more than one edit waits under that code")
    for code in [code_of("lid.set", tuned), code_of("lid.set", lid), "99dcbcb"] {
      expect run_command("{command} {code}") == refusal("{code}: nothing waits under that code")
    }

    expect written_files() == before
  })
}

test "a decision covers an edit's copies, and the one that's saved when it's unloaded"
    with scenarios {
  with_tuned_lid(() => {
    save_old_edit(old_rescue, tuned)
    reject_tuned()
    expect listing() == nothing_waits
    expect read_file("machines/p1/LID.SET") == tuned and read_file(old_rescue) == tuned
    _ = apply_at("13:50")
    expect read_file(rescue) == tuned and listing() == nothing_waits
  })
}

test "an edit that's repeated after a reload waits, and is saved apart from the decided one"
    with scenarios {
  with_tuned_lid(() => {
    is_saved_first = each(false, true)
    if not is_saved_first { reject_tuned() }
    expect run_command(afternoon_swap).exit_code == 0
    if is_saved_first { reject_tuned() }

    _ = apply_at("05:51")
    write_file("machines/p1/LID.SET", tuned)
    expect listing() == tuned_at("on the machine as LID.SET") + tuned_changes
    expect apply_at("05:52").contains("LID.SET will run with an operator's edits.")
    expect run_command(afternoon_swap).exit_code == 0
    expect listing() == tuned_at("saved as review/p1/2030-01-07T1400-2_LID.SET") + tuned_changes
  })
}

test "a decision covers a saved copy that couldn't be read at the time" with scenarios {
  with_tuned_lid(() => {
    write_file("{old_rescue}/in-the-way", "")
    reject_tuned()
    main_host().run_function(() => io.remove_tree("review/p1/2030-01-06T1400_LID.SET"))
    save_old_edit(old_rescue, tuned)
    expect listing() == nothing_waits
  })
}

test "a rejected copy is saved and reloaded when it's next needed" with scenarios {
  with_tuned_lid(() => {
    reject_tuned()
    expect run_command("plan").stdout.lines()[..7] == [
      "p1: 2 of 2 slots in use",
      "  LID.SET (lid.set) was edited on the machine, and rejected:",
      "    - line 1: melt = 205",
      "    + line 1: melt = 209",
      "  2030-01-07 06:00, for J1, J2",
      "    unload  LID.SET  lid.set  (edited: will be saved for review)",
      "    load    LID.SET  lid.set",
    ]

    expect not apply_at("05:51").contains("operator's edits")
    expect read_file("machines/p1/LID.SET") == lid and has_copy("review/p1", tuned)
    expect listing() == nothing_waits
  })
}

test "a rejected copy counts as never needed" with scenarios {
  with_tuned_lid(() => {
    write_file("schedule.csv", "{day}\n2030-01-07 18:00,p1,J6,lid.set")
    is_rejected = each(false, true)
    if is_rejected { reject_tuned() }
    _ = apply_at("13:50")
    expect files_in("machines/p1").has("LID.SET") != is_rejected
  })
}

test "a rejected copy that's changed further is a new edit, and stays in use" with scenarios {
  with_tuned_lid(() => {
    reject_tuned()
    write_file("machines/p1/LID.SET", "melt = 211\n")
    expect listing().starts_with(code_of("lid.set", "melt = 211\n"))
    expect apply_at("05:51").contains("LID.SET will run with an operator's edits.")
    write_file("machines/p1/LID.SET", tuned)
    expect listing() == tuned_at("on the machine as LID.SET") + tuned_changes
  })
}

test "a rejected copy that has become the master isn't an edit" with scenarios {
  with_tuned_lid(() => {
    reject_tuned()
    write_file("library/lid.set", tuned)
    expect not run_command("plan").stdout.contains("edited")
    expect not apply_at("05:51").contains("loaded")
  })
}

test "a rejection covers the copy on a machine that couldn't be read at the time" with scenarios {
  with_tuned_lid(() => {
    save_old_edit(old_rescue, tuned)
    has_it = each(false, true)
    if not has_it { write_file("machines/p1/LID.SET", lid) }
    share = empty_out("p1")
    reject_tuned()
    put_back("p1", share)
    expect listing() == nothing_waits
    expect apply_at("05:51").contains("rescued") == has_it
    expect read_file("machines/p1/LID.SET") == lid and listing() == nothing_waits

    write_file("machines/p1/LID.SET", tuned)
    expect listing() == tuned_at("on the machine as LID.SET") + tuned_changes
  })
}

test "a rejected spare under a longer name stays rejected, and doesn't cover the new copy"
    with scenarios {
  with_tuned_lid(() => {
    reject_tuned()
    write_file("machines.csv", "machine,slots,name_length\np1,4,2\np2,1,8\n")
    _ = apply_at("05:51")
    expect read_file("machines/p1/LID.SET") == tuned and listing() == nothing_waits

    file = files_in("machines/p1").first_where(name => read_file("machines/p1/{name}") == lid)
      else panic("the lid was loaded again")
    write_file("machines/p1/{file}", tuned)
    expect listing() == tuned_at("on the machine as {file}") + tuned_changes
  })
}

test "a machine whose ledger is damaged is never called ready" with scenarios {
  with_tuned_lid(() => {
    save_old_edit(old_rescue, tuned)
    reject_tuned()
    write_file("records/p1/edits.json", "damaged")
    before = written_files()
    for command in ["apply --machine p1", "reject {code_of("lid.set", tuned)}"] {
      result = run_command(command)
      expect result.exit_code == 3 and result.stdout == "" and written_files() == before
    }

    expect run_command("review").stderr == run_command("plan").stderr
  })
}

test "a rejection that's interrupted is made for good by running it again" with scenarios {
  set_time_limit(120s)
  with_tuned_lid(() => {
    save_old_edit(old_rescue, tuned)
    command = "reject {code_of("lid.set", tuned)}"
    if simulate(() => run_command(command)).exit_code != 0 {
      again = run_command(command)
      expect again.exit_code == 0 or again.stderr.ends_with("nothing waits under that code\n")
    }

    power_loss()
    _ = apply_at("05:51")
    expect read_file("machines/p1/LID.SET") == lid and listing() == nothing_waits
  })
}
