// Telling a slip of the finger from a second press that's meant.

const double_press_time = 1s

// When a press did something, and the form that it left.
pub type Press<Fields> { at: MonotonicTime, form_left: Fields }

pub fn leaving<Fields: Owned>(take form_left: Fields) -> Press<Fields> {
  Press { at: Clock.monotonic(), form_left }
}

// Whether a press now, with the form as it is, only repeats the last one.
pub fn is_repeat<Fields: Equal>(last: Press<Fields>?, form: Fields) -> Bool {
  last is some(press)
    and form == press.form_left
    and Clock.monotonic() - press.at < double_press_time
}
