// What a run has to print once its turn is over, and its exit code.
import ./fault { Fault }

pub table Status | code: u8 {
  done           | 0
  impossible     | 1
  bad_input      | 2
  fault          | 3
}

// The faults and then the refusal go to standard error, and the sections to standard output.
pub data Output {
  faults: List<Fault> = [],
  refusal: Text? = none,
  sections: List<Text> = [],
  has_impossible_shift: Bool = false,
}

// Where several apply, the highest code counts.
pub fn Output.status(self) -> Status {
  if not @faults.is_empty() { return :fault }
  if @refusal is not none { return :bad_input }
  if @has_impossible_shift { :impossible } else { :done }
}
