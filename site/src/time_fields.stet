// The fields for a time on the wedding day or the next.
import editing { Draft }
import time
import ../../share/day_time { DayTime, next_day_mark }
import ./layout { Field }

// A time before this hour is taken to be after midnight, until the person says otherwise.
const first_morning_hour = 5

pub fn seems_next_day(at: time.TimeOfDay) -> Bool { at.hour < first_morning_hour }

fn guess_for(typed: Str) -> Bool {
  time.TimeOfDay.parse(typed) is some(at) and seems_next_day(at)
}

// The field and the box share one part of the draft. `children` goes beside the time.
pub view TimeFields(edit when: Draft<DayTime>, children: view()) {
  var is_day_chosen = false
  live is_next_day = @when.text().ends_with(next_day_mark)
  live typed: Text = @when.text().strip_suffix(next_day_mark) else @when.text()

  fn enter(at: Text, is_next: Bool) {
    editing.enter(edit @when, if is_next { at + next_day_mark } else { at })
  }

  // They may have overruled the guess before this form was opened.
  fn notice_an_earlier_choice() {
    if @is_next_day != guess_for(@typed) { @is_day_chosen = true }
  }

  <div class="field-pair">
    <Field
      label="Time"
      type="time"
      value={@typed}
      form-part={edit @when}
      on.focus={notice_an_earlier_choice()}
      on.input={enter(value, if @is_day_chosen { @is_next_day } else { guess_for(value) })}
      required
    />
    children()
  </div>
  <label>
    <input
      type="checkbox"
      checked={@is_next_day}
      on.change={
        @is_day_chosen = true
        enter(@typed, checked)
      }
    />
    "After midnight, on the next day"
  </label>
}
