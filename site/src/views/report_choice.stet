// What she has chosen for her next report. Her choice of queue and her choice of place are each one
// of these. Neither is saved, so a reload clears it, and other tabs don't share it.
import ../rules/choices { Target }
import ../rules/journey { Report }
import ../state

pub helper report_choice() {
  // It's for one report, so it's kept with the reports that came before.
  var made: (List<Report>, Target)? = none

  pub live target = if @made is some((reports, chosen))
      and reports == state.progress.reports
      and state.options?.is_possible(chosen) == true {
    chosen
  } else {
    none
  }

  pub fn choose(target: Target) { @made = (state.progress.reports, target) }

  pub fn clear() { @made = none }

  // Once it has lapsed it's forgotten, so that it doesn't come back when its way is opened again.
  task forget {
    run while @made is not none and @target is none

    clear()
  }
}
