// Proves that a trial agrees with the spare minutes in the panel beside it, on any sheet, whatever
// else is late. Nothing here is run.
import ./impact { Impact }
import ./sheet { Sheet }
import ./timetable { Slot, Timetable }
import ./timing { Delay }

pub proof fn trial_agrees_with_the_panel(sheet: Sheet, delay: Delay, panel: Slot, trial: Impact) {
  require Timetable(sheet).get(delay.item) == panel
  require trial == Impact.of_trial(Timetable(sheet), Timetable(sheet, delay), delay.item)

  // If I try more than my spare minutes, the trial names the moment that my panel names.
  claim if panel.spare() is some(spare) and delay.minutes > spare {
    any hit in trial.hit { panel.deadline?.moment == hit.moment.item.id }
  }

  // If I try no more than that, or have no deadline, it names none.
  claim if panel.spare() is not some(spare) or delay.minutes <= spare { trial.hit.is_empty() }
}
