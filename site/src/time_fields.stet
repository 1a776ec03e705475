// The fields for a time on the wedding day or the next.
import editing { Draft }
import time
import ./layout { Field }

// A time before this hour is taken to be after midnight, until the person says otherwise.
const first_morning_hour = 5

pub fn seems_next_day(at: time.TimeOfDay) -> Bool { at.hour < first_morning_hour }

// `children` goes beside the time.
pub view TimeFields(
  edit at: Draft<time.TimeOfDay>,
  edit is_next_day: Draft<Bool>,
  children: view(),
) {
  var is_day_chosen = false
  live guess = @at.value() is some(typed) and seems_next_day(typed)

  // They may have overruled the guess before this form was opened.
  fn notice_an_earlier_choice() {
    if @is_next_day.value() != @guess { @is_day_chosen = true }
  }

  <div class="field-pair">
    <Field
      label="Time"
      type="time"
      value={edit @at}
      on.focus={notice_an_earlier_choice()}
      on.change={if not @is_day_chosen { @is_next_day.set(@guess) }}
      required
    />
    children()
  </div>
  <label>
    <input type="checkbox" checked={edit @is_next_day} on.change={@is_day_chosen = true}/>
    "After midnight, on the next day"
  </label>
}
