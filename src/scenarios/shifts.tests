// Which shift a run begins at, and how early `apply` may be.
import server/scenarios { CommandResult, move_clock, run_command, write_file }
import ./helpers {
  apply_at, day, files_in, refusal, set_time, with_plant, with_staggered_plant, written_files,
}

test "the clock or --shift says where the schedule begins" with scenarios {
  with_plant(() => {
    named = run_command("sheet --machine p1 --shift 2030-01-07T22:00")
    expect named.stdout.lines()[2..]
      == ["  BOTTL8YR.SET  caps/bottle-cap-28mm.set  J5", "  Not final until applied: BOTTL8YR.SET"]
    set_time("2030-01-07 14:05")
    expect run_command("sheet --machine p1") == named
  })
}

test "the next shift goes by the local clock" with scenarios {
  with_plant(() => {
    // It's 05:50 in UTC, and so 13:50 in a plant that's eight hours ahead.
    expect run_command("TZ=CST-8 apply").stdout.starts_with("p1: 2030-01-07 14:00, for J4\n")
    expect run_command("TZ=Nowhere/Known apply").exit_code == 2
    expect files_in("machines") == ["p1/TUB.SET"]
  })
}

test "a late apply doesn't take the running shift's setups away" with scenarios {
  with_plant(() => {
    set_time("2030-01-07 06:05")
    expect run_command("apply") == refusal(
      "the next shift, 2030-01-07 14:00, is over an hour away, and 2030-01-07 06:00 may still be "
        + "running. Say which to load with --shift"
    )
    expect files_in("machines").is_empty()
    expect run_command("apply --shift 2030-01-07T06:00").exit_code == 0
    expect files_in("machines/p1") == ["BOTTL8YR.SET", "LID.SET"]
  })
}

test "a late apply asks for --shift when the running shift's rows have been taken out"
    with scenarios {
  with_plant(() => {
    _ = apply_at("05:50")
    write_file("schedule.csv", day.lines().filter(row => not row.contains("06:00")).join("\n"))
    before = written_files()
    set_time("2030-01-07 06:10")
    expect run_command("apply") == refusal(
      "the next shift, 2030-01-07 14:00, is over an hour away. Say which to load with --shift"
    )
    expect written_files() == before
  })
}

test "apply may be exactly an hour early, and no more" with scenarios {
  with_plant(() => {
    (hour, wait) = (each("06", "14"), each(48h, 61m, 1h + 1s, 1h, 59m))
    set_time("2030-01-07 {hour}:00")
    move_clock(-wait)
    before = written_files()
    result = run_command("apply")
    expect result.exit_code == (if wait > 1h { 2 } else { 0 })
    expect (written_files() == before) == (wait > 1h)
  })
}

test "the hour before a shift is a real one, even when the clocks change" with scenarios {
  with_plant(() => {
    // The clocks change at 01:00 in UTC. Each shift is given with its start in UTC.
    (shift, start) = each(
      ("2030-10-27 03:00", "2030-10-27 02:00"),  // just after they go back
      ("2030-10-27 02:30", "2030-10-27 00:30"),  // a time that comes twice
      ("2030-03-31 03:00", "2030-03-31 01:00"),  // just after they go forward
      ("2030-03-31 02:00", "2030-03-31 01:00"),  // a time that's skipped
    )
    write_file("schedule.csv", "shift,machine,job,setup\n{shift},p1,J1,lid.set")
    wait = each(110m, 61m, 1h, 10m)
    set_time(start)
    move_clock(-wait)
    result = run_command("TZ=CET-1CEST,M3.5.0,M10.5.0/3 apply")
    expect result.exit_code == (if wait > 1h { 2 } else { 0 })
  })
}

test "apply --machine loads that machine's own next shift" with scenarios {
  with_staggered_plant(() => {
    expect run_command("apply --machine p2") == CommandResult {
      stdout: "p2: 2030-01-07 06:05, for J2\n  loaded  TUB.SET  tub.set\n  Ready.\n",
    }
  })
}

test "a staggered plant is loaded one start time at a time" with scenarios {
  with_staggered_plant(() => {
    set_time("2027-01-08 06:00")
    expect run_command("apply") == refusal(
      "the next shift, 2030-01-07 06:00, is over an hour away. Say which to load with --shift"
    )
    expect run_command("apply --machine p2") == refusal(
      "the next shift, 2030-01-07 06:05, is over an hour away. Say which to load with --shift"
    )
    expect run_command("apply --machine p3") == refusal("schedule.csv has no shift to come for p3")
    expect run_command("plan --machine p3").exit_code == 0
    expect run_command("apply --shift 2030-01-07T06:00") == CommandResult {
      stdout: """
        p1: 2030-01-07 06:00, for J1
          loaded  LID.SET  lid.set
          Ready.

        p2: no jobs at 2030-01-07 06:00. Its next shift is 2030-01-07 06:05.

        p3: no jobs at 2030-01-07 06:00

        """,
    }

    expect run_command("apply --machine p2 --emptied --shift 2030-01-07T06:05") == CommandResult {
      stdout: "p2: 2030-01-07 06:05, for J2\n  loaded  TUB.SET  tub.set\n  Ready.\n",
    }
  })
}

type Press = p1 | p2 | p3

// The clock stands at 05:50.
table Start  | clock: Str | minutes_away: Int {
  past       | "05:00"    | -50
  soon       | "06:00"    | 10
  just_after | "06:05"    | 15
  in_an_hour | "06:50"    | 60
  too_far    | "06:51"    | 61
  afternoon  | "14:00"    | 490
}

fn Start.label(self) -> Text { "2030-01-07 {@clock}" }

data Booking { press: Press, start: Start }
type Bookings = List<Booking> where it.size <= 6

fn earliest(bookings: [Booking], press: Press?, from_minutes: Int) -> Start? {
  bookings
    .filter(booking => (press else booking.press) == booking.press)
    .map(booking => booking.start)
    .filter(start => start.minutes_away >= from_minutes)
    .min_by(start => start.minutes_away)
}

test "apply loads the right machines of any staggered plant, and says when the rest are due" (
  bookings: Bookings,
  only: Press?,
  named: Start?,
) with scenarios {
  set_time_limit(120s)
  with_staggered_plant(() => {
    rows = bookings.map(booking => "{booking.start.label()},{booking.press.name},J,lid.set\n")
    write_file("schedule.csv", "shift,machine,job,setup\n{rows.join("")}")
    var command = "apply"
    if only is some(press) { command.add(" --machine {press.name}") }
    if named is some(start) { command.add(" --shift 2030-01-07T{start.clock}") }

    before = written_files()
    result = run_command(command)
    expected = if named is none {
      earliest(bookings, only, 0)
    } else {
      bookings.first_where(booking => booking.start == named)?.start
    }

    if expected is none or (named is none and expected is some(next) and next.minutes_away > 60) {
      expect result.exit_code == 2 and result.stdout == "" and written_files() == before
      if expected is some(far) {
        expect result.stderr.contains("shift, {far.label()},") and result.stderr.contains("--shift")
      }

      return
    }

    start = expected else panic("that was refused above")
    var sections = List<Text>()
    for press in Press.all {
      (is_asked, due) = ((only else press) == press, earliest(bookings, press, start.minutes_away))
      expect files_in("machines/{press.name}").has("LID.SET") == (is_asked and due == start)
      if not is_asked { continue }
      sections.push(match due {
        none => "{press.name}: no jobs at {start.label()}\n"
        some(later) if later != start =>
          "{press.name}: no jobs at {start.label()}. Its next shift is {later.label()}.\n"
        some(_) => "{press.name}: {start.label()}, for J\n  loaded  LID.SET  lid.set\n  Ready.\n"
      })
    }

    expect result == CommandResult { stdout: sections.join("\n") }
  })
}
