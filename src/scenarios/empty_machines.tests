// A machine whose folder is found empty, as it is when its share has dropped.
import io
import sim
import server/scenarios { CommandResult, main_host, power_loss, read_file, run_command, write_file }
import ./helpers {
  apply_at, day, empty_out, files_in, lone_day, operations, put_back, set_time, tub, with_plant,
  written_files,
}

test "a share that has dropped isn't called ready, and gets its revised master once it's back"
    with scenarios {
  with_plant(() => {
    write_file("schedule.csv", "{day}\n2030-01-07 14:00,p1,J6,lid.set")
    _ = apply_at("05:50")
    share = empty_out("p1")
    write_file("library/lid.set", "melt = 200\n")
    set_time("2030-01-07 13:50")
    result = run_command("apply")
    expect result.exit_code == 3 and not result.stdout.contains("Ready")
    expect files_in("machines/p1").is_empty()

    put_back("p1", share)
    expect not apply_at("13:55").contains("operator's edits")
    expect read_file("machines/p1/LID.SET") == "melt = 200\n" and files_in("review").is_empty()
  })
}

fn empty_fault(machine: Str) -> Text {
  "recipes: {machine}: its folder is empty, and may not be mounted. If the machine really was "
    + "wiped, use --machine {machine} --emptied\n"
}

test "an empty machine doesn't hold up the others, and --emptied is for one machine"
    with scenarios {
  with_plant(() => {
    _ = apply_at("05:50")
    _ = empty_out("p1")
    command = each("plan", "sheet", "apply")
    others = run_command("{command} --machine p2").stdout
    expect run_command(command)
      == CommandResult { exit_code: 3, stdout: others, stderr: empty_fault("p1") }

    unnamed = run_command("{command} --emptied")
    expect unnamed.exit_code == 2 and unnamed.stdout == "" and unnamed.stderr.contains("--machine")
    expect run_command("{command} --machine p2 --emptied") == CommandResult { stdout: others }
    expect run_command(command).exit_code == 3 and files_in("machines/p1").is_empty()

    main_host().run_function(() => io.remove("machines/p1"))
    expect run_command("{command} --machine p1 --emptied").exit_code == 3
  })
}

test "a folder with any entry at all isn't empty" with scenarios {
  with_plant(() => {
    write_file("machines.csv", "machine,slots\np1,2\np2,2\n")
    _ = apply_at("05:50")
    _ = empty_out("p2")
    write_file("machines/p2/{each(".hidden", "LOGS/TODAY", "TUB.~IN")}", "")
    expect apply_at("05:51").contains("loaded  TUB.SET")
  })
}

test "a machine that an earlier version loaded is refused when it's found empty" with scenarios {
  with_plant(() => {
    write_file("records/p2/names.json", `{"setups": {"TUB": "tub.set"}}`)
    write_file("records/p2/originals/TUB", tub)
    expect run_command("apply --machine p2")
      == CommandResult { exit_code: 3, stderr: empty_fault("p2") }
    expect run_command("apply --machine p2 --emptied").exit_code == 0
    expect read_file("machines/p2/TUB.SET") == tub
  })
}

table Request | arguments: Str                   | is_swap: Bool | exit_code: Int {
  plan        | "plan"                           | false         | 1
  sheet       | "sheet"                          | false         | 0
  load_tub    | "apply --shift 2030-01-07T06:00" | true          | 0
  load_lid    | "apply --shift 2030-01-07T14:00" | true          | 0
  impossible  | "apply --shift 2030-01-07T22:00" | false         | 1
}

data Visit { finds_it_emptied: Bool, request: Request, says_emptied: Bool }
type Visits = List<Visit> where it.size <= 8

test "a machine is refused just when it was left ready, is empty, and isn't said to be emptied" (
  visits: Visits,
) with scenarios {
  set_time_limit(120s)
  with_plant(() => {
    write_file("schedule.csv", lone_day)
    var was_left_ready = false
    for visit in visits {
      if visit.finds_it_emptied { _ = empty_out("p2") }
      (before, is_empty) = (written_files(), files_in("machines/p2").is_empty())
      option = if visit.says_emptied { " --emptied" } else { "" }
      result = run_command("{visit.request.arguments} --machine p2{option}")
      if was_left_ready and is_empty and not visit.says_emptied {
        expect result == CommandResult { exit_code: 3, stderr: empty_fault("p2") }
        expect written_files() == before
      } else {
        expect result.exit_code == visit.request.exit_code and result.stderr == ""
        expect result.stdout.ends_with("  Ready.\n") == visit.request.is_swap
        if visit.request.is_swap { was_left_ready = true } else { expect written_files() == before }
      }
    }
  })
}

test "a swap that's killed at any moment needs no option, and is guarded once it's finished"
    with scenarios {
  set_time_limit(120s)
  with_plant(() => {
    write_file("schedule.csv", lone_day)
    if each(false, true) { _ = apply_at("05:50") }
    command = "apply --machine p2 --shift 2030-01-07T14:00"
    operation = each(1..=operations)
    (_, killed) =
      sim.pause_at_file_operation(operation, 1m, () => run_command(command), run => sim.kill(run))
    if operation == operations { expect killed is none }

    expect run_command(command).exit_code == 0 and files_in("machines/p2") == ["LID.SET"]
    power_loss()
    _ = empty_out("p2")
    expect run_command(command) == CommandResult { exit_code: 3, stderr: empty_fault("p2") }
  })
}
