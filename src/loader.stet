// Loads one machine for a shift: it surveys the folder, plans the swaps, carries out the first
// batch and confirms the result.
import io
import ./forecast
import ./output { Status }
import ./plant { Library }
import ./records
import ./report
import ./schedule { Job, Machine }
import ./survey
import ./swap

// Gets a machine ready for the first shift of `jobs`. `scheduled` has its earlier jobs too.
pub fn load_machine(
  machine: Machine,
  scheduled: [Job],
  jobs: [Job],
  library: Library,
  chosen_stems: Map<Text, Text>,
  is_emptied: Bool,
  edit text: Text,
) -> Status {
  proved require schedule.is_in_order(jobs)

  claim before forecast.forecast(found, planned) { found.machine == machine and planned == jobs }
  claim before report.ready { swap.confirm returned _ and records.mark_ready returned _ }
  claim before records.mark_ready(name) { name == machine.name and swap.confirm returned _ }

  // It's only done if the folder was confirmed after the swap, for every job of that shift.
  claim if succeeds and result is :done {
    swap.carry_out returned _
      and (after swap.carry_out returned _ { swap.confirm returned _ })
      and last swap.confirm(_, _, confirmed) returned _
      and every job in jobs { job.shift != jobs[0].shift or confirmed.has(job) }
  }

  // Each of those jobs gets its master if its copy was found empty, whatever the records say, or
  // was rejected and doesn't have the master's bytes.
  claim before swap.carry_out(_, found, _, batch) {
    every job in jobs {
      if job.shift == jobs[0].shift
          and found.names.stem_of(job.setup) is some(stem)
          and found.held.get(stem) is some(held)
          and (held.contents.is_empty()
            or (held.verdict == :rejected
              and held.master is some(master)
              and held.contents != master)) {
        batch.loads.has(stem)
      }
    }
  }

  // `apply`'s rule on empty machines rests on this.
  claim before swap.carry_out(_, found) {
    found.machine == machine
      and (found.file_count() > 0
        or is_emptied
        or (last records.was_left_ready(name) returned false and name == machine.name))
  }

  claim before io.Folder.open_to_edit(path) { path == plant.folder_of(machine) }

  // Otherwise the shift is called impossible, and the machine is left as it was.
  claim if succeeds and result is not :done {
    result is :impossible and swap.carry_out never called
  }

  folder = io.Folder.open_to_edit(plant.folder_of(machine))
  found = survey.survey(folder, machine, scheduled, library, chosen_stems, is_emptied)
  plan = forecast.forecast(found, jobs, library)[0]
  text.add(report.line(0, "{machine.name}: {report.heading(plan)}"))
  match plan.outcome {
    :impossible(obstacles) => {
      text.add(report.reasons(1, found, obstacles, library))
      :impossible
    }
    :ready(batch) => {
      prove every job in jobs { job.shift != jobs[0].shift or plan.jobs.has(job) }
      prove every job in plan.jobs {
        found.names.stem_of(job.setup) is some(stem) and plan.stems.has(stem)
      }

      prove every stem, held in found.held {
        if plan.stems.has(stem) and held.needs_reload() { batch.loads.has(stem) }
      }

      var events = List<swap.Event>()
      {
        swap.carry_out(folder, found, plan.shift, batch, library, edit events)
        swap.confirm(folder, found, plan.jobs)
        records.mark_ready(machine.name)
      } catch e {
        text.add(report.progress(found, events) + report.line(1, "NOT READY."))
        fail e
      }

      text.add(report.progress(found, events) + report.ready(found, plan.stems, batch))
      :done
    }
  }
}
