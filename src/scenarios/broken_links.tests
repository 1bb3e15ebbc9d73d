// Links in records/ and review/ that lead nowhere, as they do while a share is down.
import file_details
import io
import server/scenarios { CommandResult, main_host, remove_file, run_command, write_file }
import ./helpers {
  afternoon_swap, apply_at, code_of, files_in, has_copy, listing, nothing_waits, rescue, tuned,
  tuned_at, tuned_changes, with_tuned_lid, written_files,
}

// Moves a file or folder away, and leaves a link to `target` in its place.
fn break_link(path: Str, target: Path = "unmounted/share") {
  main_host().run_function(() => {
    here: Path = "."
    at = here.inside(path) else panic("that's a relative path")
    io.rename(at, "moved-away")
    file_details.make_symlink(target, at)
  })
}

test "review/ on a share that's down isn't taken to have no edits" with scenarios {
  with_tuned_lid(() => {
    _ = apply_at("13:50")
    break_link("review")
    expect run_command("review --machine p1") == CommandResult {
      exit_code: 3,
      stderr: "recipes: p1: review/ is a link that leads nowhere\n",
    }

    expect run_command("reject {code_of("lid.set", tuned)}").exit_code == 3
  })
}

test "records/ on a share that's down doesn't give a setup another name" with scenarios {
  with_tuned_lid(() => {
    break_link("records")
    expect run_command("{each("plan", "sheet", "apply", "review")} --machine p1") == CommandResult {
      exit_code: 3,
      stderr: "recipes: p1: records/ is a link that leads nowhere\n",
    }
  })
}

// Each file in records/ and review/, apart from the notes, and each folder on the way to one.
fn kept_paths() -> List<Text> {
  var paths = Set<Text>()
  for top in ["records", "review"] {
    for file in files_in(top).filter(name => not name.ends_with(".notes.txt")) {
      parts = "{top}/{file}".split('/').map(part => copy part)
      for depth in 1..=parts.size { paths.add(parts[..depth].join("/")) }
    }
  }

  paths.keys()
}

test "whichever link leads nowhere, a command gives its usual answer or names that link"
    with scenarios {
  set_time_limit(120s)
  with_tuned_lid(() => {
    _ = apply_at("13:50")
    commands = ["plan --machine p1", "sheet --machine p2", afternoon_swap]
    usual = commands.map(command => run_command(command))
    path = each(kept_paths())
    break_link(path, if each(false, true) { "/mnt/share" } else { "unmounted/share" })
    before = written_files()
    for at, command in commands {
      result = run_command(command)
      if result == usual[at] { continue }
      expect result.exit_code == 3 and result.stdout == "" and result.stderr.contains(path)
    }

    // These read everything but the originals of setups that aren't loaded.
    if path == "records/p1/originals/LID" { return }
    for command in ["review", "accept 00000000", "reject 00000000"] {
      result = run_command(command)
      expect result.exit_code == 3 and result.stderr.contains(path)
      expect result.stdout != nothing_waits and not result.stderr.contains("nothing waits")
    }

    expect written_files() == before
  })
}

test "a broken link stops its own machine's decisions, and no other's" with scenarios {
  with_tuned_lid(() => {
    for machine in ["p1", "p2"] { write_file("review/{machine}/TO_DO", "not an edit") }
    path = each("review", "review/p1", "review/p2", "records/p2")
    break_link(path)
    listed = run_command("review")
    expect listed.exit_code == 3
      and listed.stdout == tuned_at("on the machine as LID.SET") + tuned_changes

    before = written_files()
    result = run_command("{each("accept", "reject")} {code_of("lid.set", tuned)}")
    expect result.exit_code == 3 and result.stderr.contains("{path}/ is a link that leads nowhere")
    expect result.stdout.contains(" from p1.") == path.ends_with("p2")
    expect (written_files() != before) == path.ends_with("p2")
  })
}

test "another machine's broken link comes before a refusal or a failure, with exit code 3"
    with scenarios {
  with_tuned_lid(() => {
    break_link("records/p2")
    code = code_of("lid.set", tuned)
    link = "recipes: p2: records/p2/ is a link that leads nowhere\n"
    expect run_command("accept 00000000") == CommandResult { exit_code: 3, stderr: link }

    write_file("history", "in the way")
    failed = run_command("accept {code}")
    expect failed.exit_code == 3 and failed.stdout == ""
    expect failed.stderr.starts_with("{link}recipes: history")
    expect failed.stderr.ends_with(". Run the command again\n")

    remove_file("library/lid.set")
    expect run_command("accept {code}") == CommandResult {
      exit_code: 3,
      stderr: "{link}recipes: {code}: the master of lid.set can't be read\n",
    }
  })
}

test "an edit isn't removed while review/ is down, and is saved once it's back" with scenarios {
  with_tuned_lid(() => {
    write_file("review/TO_DO", "not an edit")
    break_link("review")
    result = run_command(afternoon_swap)
    expect result.exit_code == 3 and result.stderr.starts_with("recipes: p1: review")
    expect result.stdout.ends_with("NOT READY.\n") and has_copy("machines/p1", tuned)

    main_host().run_function(() => io.make_folders("unmounted/share"))
    expect listing() == tuned_at("on the machine as LID.~RM") + tuned_changes
    expect run_command(afternoon_swap).exit_code == 0
    expect listing() == tuned_at("saved as {rescue}") + tuned_changes
  })
}
