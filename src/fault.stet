// What a run reports with exit code 3, once it has done all else that it can.
import io
import ./links
import ./plant { BadInput }
import ./records
import ./review
import ./survey
import ./swap

pub data Fault { machine: Text?, problem: Text, is_broken_link: Bool = false }

pub fn Fault.message(self) -> Text { @machine.map(name => "{name}: {@problem}") else @problem }

// Returns what `work` does. If that fails, it adds to `faults` and returns none. Bad input is no
// fault, and is passed on. `advice` follows the error of a file operation.
pub fn attempt<T: Owned>(
  machine: Text?,
  edit faults: List<Fault>,
  advice: Str = "",
  work: fn() -> T fails BadInput | io.Error | links.Broken | plant.SharedFolder | records.Damaged | records.Unrecorded | review.UnknownSetup | survey.Empty | survey.Twins | swap.Disturbed,
) -> T? {
  work() catch e {
    problem = match e {
      BadInput(refusal) => fail refusal
      io.Error(failure) => "{failure.unquoted()}{advice}"
      links.Broken(link) => link.message
      plant.SharedFolder(folder) => "its folder is also {folder.used_by}"
      records.Damaged(damage) => damage.message
      records.Unrecorded(late) =>
        "the edit is now the master, but that wasn't recorded: {late.failure.unquoted()}"
      review.UnknownSetup(saved) => "{saved.path} has no note to name its setup"
      survey.Empty(empty) =>
        "its folder is empty, and may not be mounted. If the machine really was wiped, "
          + "use --machine {empty.machine} --emptied"
      survey.Twins(twins) =>
        "{twins.first} and {twins.second} differ only in case, so either could be the setup. "
          + "Move one of them"
      swap.Disturbed(disturbance) => "{disturbance.message}. Run apply again"
    }

    faults.push(Fault { machine, problem, is_broken_link: e is links.Broken(_) })
    none
  }
}
