// The command line: what it refuses, its exit codes, and what it's safe to print. The tests of each
// other subject are in scenarios/.
import io
import server/scenarios { main_host, remove_file, run_command, write_file }
import ./scenarios/helpers { apply_at, day, refusal, with_plant }

test "bad input is refused" with scenarios {
  with_plant(() => {
    for command in ["plan", "sheet"] {
      expect run_command("{command} --machine p9")
        == refusal("machines.csv has no machine named p9")
    }

    expect run_command("sheet --shift 2030-01-07T07:00")
      == refusal("schedule.csv has no shift that starts at 2030-01-07 07:00")
    expect run_command("sheet --shift soon")
      == refusal(`--shift takes a shift's start, such as "2027-01-08 06:00"`)
    write_file("schedule.csv", "{day}\n2030-01-08 06:00,p9,J6,lid.set")
    expect run_command("sheet") == refusal("schedule.csv:7: there's no machine named p9")
  })
}

test "a folder that isn't a plant yet is told of its other mistakes before machines/"
    with scenarios {
  with_plant(() => {
    main_host().run_function(() => io.remove_tree("machines"))
    expect run_command("plan") == refusal("machines/: no such file or folder")
    expect run_command("plan --machine p9") == refusal("machines.csv has no machine named p9")
    remove_file("machines.csv")
    expect run_command("review") == refusal("machines.csv: no such file or folder")
  })
}

test "a machine that can't be read doesn't hold up the others" with scenarios {
  with_plant(() => {
    write_file("machines.csv", "machine,slots\np0,1\np1,2\np2,1\n")
    write_file("records/p1/names.json", `{"setups": {"../x": "lid.set"}}`)
    result = run_command("sheet")
    expect result.exit_code == 3 and result.stdout == run_command("sheet --machine p2").stdout
    expect result.stderr.contains("recipes: p0: machines/p0: no such file or folder")
    expect result.stderr.contains("recipes: p1: records/p1/names.json is damaged")
  })
}

test "a fault outranks an impossible shift, whichever machine comes first" with scenarios {
  with_plant(() => {
    write_file("machines.csv", "machine,slots\n{each("p0,1\np1,1", "p1,1\np0,1")}\np2,1\n")
    write_file("schedule.csv", "{day}\n2030-01-07 06:00,p0,J6,lid.set")
    result = run_command(each("plan", "apply"))
    expect result.exit_code == 3 and result.stdout.contains("IMPOSSIBLE: it needs 2 setups")
  })
}

test "a setup's contents can't steer the terminal" with scenarios {
  with_plant(() => {
    _ = apply_at("05:50")
    write_file("machines/p2/TUB.SET", "melt\u{1b}[2J\n")
    expect run_command("plan").stdout.contains("+ line 1: melt\u{fffd}[2J\n")
  })
}
