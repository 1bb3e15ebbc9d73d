const presses: List<Machine> = [Machine { name: "p1", slots: 2, name_length: 8 }]

fn shift(text: Str) -> Shift { Shift.parse(text) else panic("that's a shift") }

fn jobs(rows: Str) -> List<Job> { read_jobs("shift,machine,job,setup\n{rows}", presses) }

fn machines_problem(text: Str) -> Text {
  _ = read_machines(text) catch e { return "{e.line}: {e.problem}" }
  "none"
}

fn jobs_problem(rows: Str) -> Text {
  _ = jobs(rows) catch e { return "{e.line}: {e.problem}" }
  "none"
}

fn names_problem(rows: Str) -> Text {
  _ = read_chosen_stems("setup,name\n{rows}") catch e { return "{e.line}: {e.problem}" }
  "none"
}

test "machines are read as a spreadsheet saves them" {
  expect read_machines("machine,slots\np1,2\n") == presses
  expect read_machines("\u{feff}Slots; Machine ;Notes;name_length\r\n2; p1 ;old;\r\n;;;\r\n")
    == presses
  expect read_machines("machine,slots,name_length\np1,2,6")[0].name_length == 6
}

test "a bad machine is refused, with its line" {
  expect machines_problem("") == "1: there's no column named machine"
  expect machines_problem("machine,size\np1,2") == "1: there's no column named slots"
  expect machines_problem("machine,slots\np1,2\nP1,3") == "3: P1 is listed twice"
  expect machines_problem("machine,slots\np1,") == "2: the slots cell is blank"
  expect machines_problem("machine,slots\np1,{each("-1", "two", "99999999999999999999")}")
    == "2: slots has to be a whole number, 0 or more"
  expect machines_problem("machine,slots\n{each("..", "a/b")},2")
    == "2: a machine's name has to be the name of a folder"
  expect machines_problem("machine,slots,name_length\np1,2,0")
    == "2: name_length has to be from 1 to 251"
}

test "chosen names are read as a spreadsheet saves them, and put in capitals" {
  expect read_chosen_stems("setup,name\n").is_empty()
  expect read_chosen_stems(
    "\u{feff}Name; Setup ;Notes\r\n m-5_8 ;lid.set;\r\n;;\r\ncon1;Lid.set;old\r\n"
  ) == Map.of_pairs<Text, Text>([("lid.set", "M-5_8"), ("Lid.set", "CON1")])
}

test "a bad chosen name is refused, with its line" {
  expect names_problem("lid.set, ") == "2: the name cell is blank"
  expect names_problem(",M58") == "2: the setup cell is blank"
  expect names_problem(
    "lid.set,{each("M58.SET", "M 58", "../M", "M~1", "é", "ß", "CON", "nul", "Lpt1")}"
  ) == "2: a name can only have A to Z, digits, - and _, and can't be a device's, like CON"
  expect names_problem("lid.set,M58\nlid.set,{each("M58", "M59")}") == "3: lid.set is listed twice"
  expect names_problem("lid.set,M58\n\ntub.set,m58") == "4: the name M58 is chosen twice"
}

test "a chosen name that no machine could take is no error" {
  expect names_problem("lid.set,{"M".repeat(300)}") == "none"
}

test "jobs are put in order of their shifts" {
  read = jobs("2027-01-09 06:00,p1,late,a\n2027-01-08T22:00:00,p1,early,b")
  expect read.map(job => "{job.shift.label()} {job.name}")
    == ["2027-01-08 22:00 early", "2027-01-09 06:00 late"]
}

test "a bad job is refused, with its line" {
  expect jobs_problem("2027-01-08 06:00,p2,j,a") == "2: there's no machine named p2"
  expect jobs_problem("2027-01-08 06:00,p1,j, ") == "2: the setup cell is blank"
  expect jobs_problem("2027-01-08 06:00,p1,j,a\n2027-01-08 06:00,p1,j").starts_with("3: ")
  expect jobs_problem(
    "{each("Monday", "2027-01-08", "2027-02-30 06:00", "2027-01-08 06:00:30")},p1,j,a"
  ) == "2: a shift is written as its start, such as 2027-01-08 06:00"
}

test "a shift is next until its first minute is over" {
  day = jobs("2027-01-08 14:00,p1,j,a\n2027-01-08 06:00,p1,j,a\n9999-12-31 23:59,p1,j,a")
  morning = shift("2027-01-08 06:00")
  expect next_shift(day, morning.start + each(-48h, 0s, 59s)) == morning
  expect next_shift(day, morning.start + 1m) == shift("2027-01-08 14:00")
  expect next_shift(day, morning.start + 9h) == shift("9999-12-31 23:59")
  expect next_shift(day[..2], morning.start + 9h) is none
  expect next_shift([], morning.start) is none
}

test "the shift before another is the latest of the earlier ones" {
  day = jobs("2027-01-08 06:00,p1,j,a\n2027-01-08 14:00,p1,j,a\n2027-01-08 22:00,p1,j,a")
  expect day.map(job => shift_before(day, job.shift)) == [none, day[0].shift, day[1].shift]
}

test "damaged input is read or refused" (position: u8, new_byte: u8?) {
  var input = copy "shift,machine,job,setup\n2027-01-08 06:00,p1,\"j, 1\",a.set\n".bytes
  at = Int(position) % input.size
  if new_byte is some(byte) { input[at] = byte } else { input.truncate(at) }
  _ = read_jobs(input.utf8_lossy(), presses) catch e { expect e.line >= 1 }
}
