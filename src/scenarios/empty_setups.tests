// Masters and copies that have no bytes.
import io
import server/scenarios { CommandResult, main_host, read_file, run_command, write_file }
import ./helpers {
  apply_at, code_of, lid, lid_shift, listing, nothing_waits, old_rescue, refusal, reject_tuned,
  save_old_edit, tub_loaded, tuned, with_loaded_lid, with_tuned_lid,
}

test "an empty master is unreadable, and the machine keeps its copy" with scenarios {
  with_loaded_lid(() => {
    write_file("library/lid.set", "")
    impossible = "p1: 2090-01-07 06:00, for J1\n  IMPOSSIBLE: library/lid.set: it's empty\n"
    expect run_command(lid_shift)
      == CommandResult { exit_code: 1, stdout: "{impossible}\n{tub_loaded}" }
    expect read_file("machines/p1/LID.SET") == lid
  })
}

test "an empty master isn't a newer one, even if no job needs it" with scenarios {
  with_loaded_lid(() => {
    write_file("library/lid.set", "")
    if each(false, true) { write_file("schedule.csv", "shift,machine,job,setup\n") }
    expect not run_command("plan").stdout.contains("newer master")
  })
}

test "an empty master that an earlier version loaded is never called ready" with scenarios {
  with_loaded_lid(() => {
    for path in ["library/lid.set", "records/p1/originals/LID", "machines/p1/LID.SET"] {
      write_file(path, "")
    }

    expect run_command("plan").stdout.contains("LID.SET (lid.set) is empty.")
    expect run_command(lid_shift).exit_code == 1
    write_file("library/lid.set", lid)
    expect run_command(lid_shift).exit_code == 0 and read_file("machines/p1/LID.SET") == lid
  })
}

test "an empty copy isn't listed or accepted, and is replaced when it's needed" with scenarios {
  with_loaded_lid(() => {
    write_file("machines/p1/LID.SET", "")
    expect run_command("plan --machine p1") == CommandResult {
      stdout: """
        p1: 1 of 2 slots in use
          LID.SET (lid.set) is empty.
          2090-01-07 06:00, for J1
            unload  LID.SET  lid.set  (edited: will be saved for review)
            load    LID.SET  lid.set

        Name lookup sheet for p1
          File     Setup    Jobs
          LID.SET  lid.set  J1

        """,
    }

    refused = refusal("bb3f43bc: nothing waits under that code")
    expect listing() == nothing_waits and run_command("accept bb3f43bc --overwrite") == refused
    expect run_command("{lid_shift} --machine p1") == CommandResult {
      stdout: """
        p1: 2090-01-07 06:00, for J1
          rescued   LID.SET  to review/p1/2090-01-07T0600_LID.SET
          unloaded  LID.SET  lid.set
          loaded    LID.SET  lid.set
          Ready.

        """,
    }

    expect listing() == nothing_waits and run_command("accept bb3f43bc --overwrite") == refused
    expect read_file("machines/p1/LID.SET") == lid and read_file("library/lid.set") == lid
  })
}

test "a setup of one byte isn't empty" with scenarios {
  with_loaded_lid(() => {
    write_file("machines/p1/LID.SET", each("m", "\n"))
    write_file("library/tub.set", "\n")
    edited = "p1: 2090-01-07 06:00, for J1\n  LID.SET will run with an operator's edits.\n"
    expect run_command(lid_shift) == CommandResult { stdout: "{edited}  Ready.\n\n{tub_loaded}" }
  })
}

test "a rejected copy that's seen empty while it's saved again stays rejected" with scenarios {
  with_tuned_lid(() => {
    reject_tuned()
    write_file("machines/p1/LID.SET", "")
    match each("open", "replaced", "not needed", "another decision") {
      "open" => {
        var writer: io.File? =
          main_host().run_function(() => io.open_to_write("machines/p1/LID.SET"))
        expect run_command("apply --machine p1").stdout.ends_with("NOT READY.\n")
        main_host().run_function(() => { _ = writer.take() })
      }
      "replaced" => expect apply_at("05:51").contains("loaded    LID.SET")
      "not needed" => expect run_command("apply --shift 2030-01-07T22:00").exit_code == 0
      else => {
        save_old_edit(old_rescue, "melt = 1")
        expect run_command("reject {code_of("lid.set", "melt = 1")}").exit_code == 0
      }
    }

    write_file("machines/p1/LID.SET", tuned)
    expect listing() == nothing_waits
    _ = apply_at("05:52")
    expect read_file("machines/p1/LID.SET") == lid
  })
}

test "a saved copy that's seen empty keeps its name and its decision" with scenarios {
  with_tuned_lid(() => {
    reject_tuned()
    _ = apply_at("05:51")
    saved = "review/p1/2030-01-07T0600_LID.SET"
    for path in [saved, "machines/p1/LID.SET"] { write_file(path, "") }
    expect apply_at("05:52").contains("to review/p1/2030-01-07T0600-2_LID.SET")
    expect listing() == nothing_waits
    write_file(saved, tuned)
    expect listing() == nothing_waits
  })
}
