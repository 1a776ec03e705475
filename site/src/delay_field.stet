// The field in which someone types the minutes of a delay.
import ../../share/timing { DelayLength }

pub fn read_delay(text: Str) -> DelayLength? { DelayLength.of(try text.trim().to_int()) }

// The trial follows each key, so on the way to "1441" it passes through 144. `before` is the delay
// from before this entry began, which the trial goes back to.
data Entry { text: Text, before: DelayLength, is_erasing: Bool = false }

fn Entry.of(minutes: DelayLength) -> Entry { Entry { text: "{minutes}", before: minutes } }

fn Entry.minutes(self) -> DelayLength { read_delay(@text) else @before }

// A new entry begins when the text is replaced, or starts to be erased. A tied field would go back
// to what it had when it got the focus, and lose each delay that was tried since.
fn Entry.changed_to(self, text: Str) -> Entry {
  is_erasing = @text.starts_with(text)
  goes_on = text.starts_with(@text) or (is_erasing and @is_erasing)
  Entry { text, before: if goes_on { @before } else { @minutes() }, is_erasing }
}

pub view DelayField(edit minutes: DelayLength) {
  var entry = Entry.of(@minutes)
  var is_refused = false

  task follow_the_trial {
    restart on @minutes

    if @entry.minutes() != @minutes {
      @entry = Entry.of(@minutes)
      @is_refused = false
    }
  }

  <input
    aria-label="Delay in minutes"
    inputmode="numeric"
    autocomplete="off"
    value={@entry.text}
    on.input={
      @entry = @entry.changed_to(value)
      @minutes = @entry.minutes()
      @is_refused = read_delay(value) is none
    }
    on.change={@entry = Entry.of(@minutes)}
  />
  <span class="muted" aria-hidden="true">"min"</span>
  if @is_refused {
    <small class="field-error" role="alert">"Enter whole minutes from 0 to 1,440."</small>
  }
}
