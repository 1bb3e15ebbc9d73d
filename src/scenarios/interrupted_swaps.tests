// Swaps that are killed, lose power, meet a failing disk or are disturbed by another program.
import io
import sim
import server/scenarios {
  CommandResult, main_host, power_loss, read_file, remove_file, run_command, write_file,
}
import ./helpers {
  afternoon_swap, apply_at, cap, code_of, day, files_in, has_copy, lid, listing, nothing_waits,
  operations, reject_tuned, revised_cap, tub, tuned, tuned_at, tuned_changes, with_plant,
  with_tuned_lid,
}

test "what an interrupted swap left is shown in the plan, and cleared by apply" with scenarios {
  with_plant(() => {
    _ = apply_at("05:50")
    for file in ["BOTTL8YR.SET", "LID.SET"] { remove_file("machines/p1/{file}") }
    write_file("machines/p1/lid.~rm", tuned)
    write_file("machines/p1/tub.~in", "mel")
    expect run_command("plan").stdout.lines()[..3] == [
      "p1: 2 of 2 slots in use",
      "  tub.~in is from an interrupted swap, and goes with the next batch.",
      "  lid.~rm is from an interrupted swap, and goes with the next batch.",
    ]

    _ = apply_at("13:50")
    expect files_in("machines/p1") == ["TUB.SET"]
    expect read_file("review/p1/2030-01-07T1400_LID.SET") == tuned
  })
}

test "an edit that an interrupted swap left is planned, listed and rescued" with scenarios {
  files: [(Str, [u8])] = [
    ("machines.csv", "machine,slots\np1,2\n"),
    ("schedule.csv", "shift,machine,job,setup\n2090-01-07 06:00,p1,J1,tub.set\n"),
    ("records/p1/names.json", `{"setups": {"LID": "lid.set", "TUB": "tub.set"}}`),
    ("records/p1/originals/LID", lid),
    ("records/p1/originals/TUB", tub),
    ("machines/p1/LID.~RM", tuned),
    ("machines/p1/TUB.~IN", "mel"),
  ]
  with_plant(files, () => {
    expect run_command("plan") == CommandResult {
      stdout: """
        p1: 2 of 2 slots in use
          TUB.~IN is from an interrupted swap, and goes with the next batch.
          LID.~RM is from an interrupted swap, and goes with the next batch.
          2090-01-07 06:00, for J1
            load  TUB.SET  tub.set

        Name lookup sheet for p1
          File     Setup    Jobs
          TUB.SET  tub.set  J1

        """,
    }

    expect listing() == "9c52c12c  p1  lid.set  on the machine as LID.~RM\n{tuned_changes}"
    expect run_command("apply --shift 2090-01-07T06:00") == CommandResult {
      stdout: """
        p1: 2090-01-07 06:00, for J1
          rescued   LID.SET  to review/p1/2090-01-07T0600_LID.SET
          unloaded  LID.SET  lid.set
          loaded    TUB.SET  tub.set
          Ready.

        """,
    }

    expect files_in("machines/p1") == ["TUB.SET"]
    expect read_file("review/p1/2090-01-07T0600_LID.SET") == tuned
  })
}

// A full machine whose next batch has each kind of step: it rescues and unloads the lid, reloads
// the cap, and loads the tub.
fn with_busy_swap(scene: fn()) {
  with_tuned_lid(() => {
    write_file("schedule.csv", "{day}\n2030-01-07 14:00,p1,J6,caps/bottle-cap-28mm.set")
    write_file("library/caps/bottle-cap-28mm.set", revised_cap)
    scene()
  })
}

// What has to be true at every moment of that swap.
fn expect_safe() {
  expect files_in("machines/p1").size <= 2
  expect has_copy("machines/p1", tuned) or has_copy("review/p1", tuned)
  expect (read_file("machines/p1/TUB.SET") else tub) == tub
  expect [cap, revised_cap].has(read_file("machines/p1/BOTTL8YR.SET") else cap)
}

fn expect_swapped() {
  expect files_in("machines/p1") == ["BOTTL8YR.SET", "TUB.SET"]
  expect read_file("machines/p1/BOTTL8YR.SET") == revised_cap
  expect read_file("machines/p1/TUB.SET") == tub
  expect read_file("review/p1/2030-01-07T1400_LID.SET") == tuned
}

test "the rules hold before each file operation of a swap" with scenarios {
  with_busy_swap(() => {
    operation = each(1..=operations)
    (result, paused) = sim.pause_at_file_operation(
      operation,
      1m,
      () => run_command(afternoon_swap),
      _ => expect_safe(),
    )
    if operation == operations { expect paused is none }
    expect result.exit_code == 0
    expect_swapped()
  })
}

test "after a kill, a power cut or a failing disk, the rules hold and apply finishes the swap"
    with scenarios {
  with_busy_swap(() => {
    result = simulate(() => run_command(afternoon_swap))
    expect_safe()
    if result.exit_code == 0 { expect_swapped() }

    expect run_command(afternoon_swap).exit_code == 0
    power_loss()
    expect_swapped()
  })
}

test "a review folder whose sync failed is synced by the next run" with scenarios {
  with_busy_swap(() => {
    result = simulate(
      replay: "error(Disk.sync_yielding, 13, failed(other))",
      () => run_command(afternoon_swap),
    )
    expect result.exit_code == 3 and result.stderr.starts_with("recipes: p1: review: ")
    expect result.stdout.ends_with("NOT READY.\n")
    expect run_command(afternoon_swap).exit_code == 0
    main_host().edit_disk(disk => disk.restart(each(0..10)))
    expect_swapped()
  })
}

test "a first apply that's interrupted leaves no file that the next one doesn't know"
    with scenarios {
  with_plant(() => {
    _ = simulate(() => run_command("apply --machine p2 --shift 2030-01-07T06:00"))
    expect files_in("machines/p2").size <= 1
    expect run_command("apply --machine p2 --shift 2030-01-07T06:00").exit_code == 0
    power_loss()
    expect files_in("machines/p2") == ["TUB.SET"] and read_file("machines/p2/TUB.SET") == tub
    expect read_file("records/p2/originals/TUB") == tub and files_in("review").is_empty()
  })
}

test "an edit is listed, with no warning, wherever its rescue is stopped" with scenarios {
  with_busy_swap(() => {
    _ = simulate(() => run_command(afternoon_swap))
    expect listing().starts_with(code_of("lid.set", tuned)) and listing().lines().size == 3
    expect run_command("apply --shift 2030-01-07T22:00").exit_code == 0
    expect listing().starts_with(code_of("lid.set", tuned)) and listing().lines().size == 3
  })
}

test "wherever its reload is stopped, a rejected copy neither runs nor waits again" with scenarios {
  with_tuned_lid(() => {
    reject_tuned()
    result = simulate(() => run_command("apply --machine p1 --shift 2030-01-07T06:00"))
    if result.stdout.contains("Ready.") { expect read_file("machines/p1/LID.SET") == lid }
    expect listing() == nothing_waits

    expect run_command("apply --shift 2030-01-07T{each("06:00", "14:00")}").exit_code == 0
    expect run_command("apply --shift 2030-01-07T06:00").exit_code == 0
    power_loss()
    expect read_file("machines/p1/LID.SET") == lid and has_copy("review/p1", tuned)
    expect listing() == nothing_waits
    write_file("machines/p1/LID.SET", tuned)
    expect listing() == tuned_at("on the machine as LID.SET") + tuned_changes
  })
}

test "an edit that's saved at any moment of a swap is kept" with scenarios {
  with_busy_swap(() => {
    operation = each(1..=operations)
    late = "melt = 999\n"
    (_, saved) = sim.pause_at_file_operation(
      operation,
      1m,
      () => run_command(afternoon_swap),
      _ => { write_file("machines/p1/LID.SET", late) },
    )
    if operation == operations { expect saved is none }

    // The operator's save may have taken a slot again, and a second run deals with that.
    expect run_command(afternoon_swap).exit_code == 0
    expect files_in("machines/p1") == ["BOTTL8YR.SET", "TUB.SET"]
    expect has_copy("review/p1", if saved is none { tuned } else { late })
  })
}

test "a file that arrives during a swap is left alone, and the machine isn't called ready"
    with scenarios {
  with_busy_swap(() => {
    (result, added) = sim.pause_at_file_operation(
      each(1..=operations),
      1m,
      () => run_command(afternoon_swap),
      _ => {
        write_file("machines/p1/MINE.SET", "mine")
        files_in("machines/p1")
      },
    )
    then = added else return
    expect read_file("machines/p1/MINE.SET") == "mine"

    // Only one that arrives when the work is over can go unnoticed.
    expect result.exit_code != 0 or then == ["BOTTL8YR.SET", "MINE.SET", "TUB.SET"]
  })
}

test "a setup that's open for writing isn't unloaded" with scenarios {
  with_busy_swap(() => {
    var writer: io.File? = main_host().run_function(() => io.open_to_write("machines/p1/LID.SET"))
    result = run_command(afternoon_swap)
    expect result.exit_code == 3
      and result.stderr
        == "recipes: p1: LID.SET is being written by another program. Run apply again\n"
    expect read_file("machines/p1/LID.SET") == tuned

    main_host().run_function(() => { _ = writer.take() })
    expect run_command(afternoon_swap).exit_code == 0
    expect_swapped()
  })
}
