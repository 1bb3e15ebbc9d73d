// What a run reports with exit code 3, once it has done all else that it can.
import io
import ./links
import ./records

pub data Fault { machine: Text? = none, problem: Text, is_broken_link: Bool = false }

pub fn Fault.message(self) -> Text { @machine.map(name => "{name}: {@problem}") else @problem }

// Returns what `read` does. If that fails, it adds to `faults` and returns none.
pub fn attempt<T: Owned>(
  machine: Text?,
  edit faults: List<Fault>,
  read: fn() -> T fails io.Error | links.Broken | records.Damaged,
) -> T? {
  read() catch e {
    faults.push(match e {
      io.Error(failure) => Fault { machine, problem: failure.unquoted() }
      links.Broken(link) => Fault { machine, problem: link.message, is_broken_link: true }
      records.Damaged(damage) => Fault { machine, problem: damage.message }
    })

    none
  }
}
