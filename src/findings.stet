// Searches the whole plant for the edits that wait for a decision. It changes nothing.
import io
import ./edits { Edit, SetupCopy, Stock }
import ./fault { Fault }
import ./plant { BadInput, Library, Plant }
import ./review
import ./schedule { Machine }
import ./survey

pub data Findings {
  edits: List<Edit> = [],            // those that wait, in the order that they're listed
  stocks: Map<Text, Stock> = Map(),  // by machine
  faults: List<Fault> = [],
}

// `only` is the machine that --machine names.
pub fn find_edits(whole: Plant, only: Text?) -> Findings {
  machines = whole.selected_machines(only)
  no_masters = plant.read_library([])  // This refuses a plant that has no library.
  var findings = Findings {}, on_machines = Map<Text, List<SetupCopy>>()
  for machine in machines {
    on_machines[machine.name] = fault.attempt(
      machine.name,
      edit findings.faults,
      () => copies_on(machine, whole, no_masters),
    ) else continue
  }

  // A machine's saved edits still wait after it has been taken out of machines.csv.
  var owners = Set.of(machines.map(machine => machine.name))
  if only is none {
    owners.extend(fault.attempt(none, edit findings.faults, () => review.machines()) else [])
  }

  for machine in owners {
    var faults = List<Fault>()
    copies = (on_machines.get(machine) else []) + edits.saved(machine, edit faults)
    library = plant.read_library(copies.map(setup_copy => setup_copy.setup))
    findings.edits.append(edits.list_waiting(machine, copies, library))
    findings.stocks[machine] = Stock {
      copies,
      is_machine_read: on_machines.has(machine),
      is_review_read: faults.is_empty(),
    }

    for fault in faults { findings.faults.push_unique(fault) }
  }

  findings
}

// The survey is given no jobs, since only a file with a recorded name can be an edit.
fn copies_on(machine: Machine, whole: Plant, library: Library) -> List<SetupCopy> {
  plant.check_folder(machine, whole.machines)
  folder = io.Folder.open_to_read(plant.folder_of(machine))
  edits.on_machine(folder, survey.survey(folder, machine, [], library))
}

// Edits may be waiting behind these, so nobody is told that none are.
pub fn Findings.broken_links(self) -> List<Fault> { @faults.filter(fault => fault.is_broken_link) }

// A fault may be why an edit isn't found.
pub fn Findings.edit_with(self, code: Text) -> Edit {
  claim succeeds == (@edits.count(waiting => waiting.code() == code) == 1)
  claim if succeeds { result.code() == code and @edits.has(result) }

  match @edits.filter(waiting => waiting.code() == code) {
    [only] => only
    [] => {
      faults = @faults.map(fault => " ({fault.message()})").join("")
      fail BadInput { message: "{code}: nothing waits under that code{faults}" }
    }
    else => fail BadInput { message: "{code}: more than one edit waits under that code" }
  }
}
