// These tests play plants that share a library, and so don't take turns at anything else.
import sim
import server/scenarios { main_host, read_file, run_command }

// Stands for `accept --overwrite` in one plant. Its edit names the setup and the machine.
fn accept_own_edit() -> u8 {
  [machine, setup] = Env.args().map(word => copy word[..]) else panic("a test gives both")
  shown = SetupCopy {
    setup,
    contents: edit_of(machine, setup).bytes,
    place: :saved("edit"),
    original: none,
    needs_decision: true,
  }

  {
    waiting = Edit { machine, shown, master: plant.read_library([setup]).masters.get(setup) }
    _ = accept(waiting, Stock { copies: [], is_machine_read: true, is_review_read: true }, true)
  } catch _ {
    return 3
  }

  0
}

fn edit_of(machine: Str, setup: Str) -> Text { "{setup} from {machine}" }

test "however two accepts overlap, a master only gets its own edits, and none is lost"
    with scenarios {
  set_time_limit(120s)
  folder = each("", "caps/")
  (lid, tub) = ("{folder}lid.set", "{folder}tub.set")
  scenarios.run(accept_own_edit, autostart: false, () => {
    for setup in [lid, tub] { scenarios.write_file("library/{setup}", setup) }
    (other, operation) = (each(lid, tub), each(1..=150))
    (first, overlapping) = sim.pause_at_file_operation(
      operation,
      200ms,
      () => run_command("p1 {lid}").exit_code,
      _ => run_command("p2 {other}").exit_code,
    )
    if operation == 150 { expect overlapping is none }
    second = overlapping else return

    // One only gives way to another edit of the same setup.
    expect if other == lid { first == 0 or second == 0 } else { first == 0 and second == 0 }
    for setup in [lid, tub] {
      var accepted = List<Text>()
      if first == 0 and setup == lid { accepted.push(edit_of("p1", setup)) }
      if second == 0 and setup == other { accepted.push(edit_of("p2", setup)) }
      master = read_file("library/{setup}") else panic("a master has gone")
      expect if accepted.is_empty() { master == setup } else { accepted.has(master) }

      kept = [1, 2].filter_map(number => read_file("history/{setup}.{number}"))
      expect (accepted + [setup]).all(once => once == master or kept.has(once))
    }
  })
}
