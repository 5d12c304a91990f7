// The controls for the days on which she can interview.
import ../changes
import ../rules/days { Day }
import ../rules/scale { Scale }
import ../state

const weekday_names = ["Monday", "Tuesday", "Wednesday", "Thursday", "Friday", "Saturday", "Sunday"]

pub view DayStrip(axis: Scale) {
  live booked = state.current.booked_days()

  <div class="days" role="group" aria-label="Free days">
    for day in axis.first..axis.first + axis.size {
      <DayButton day={day} is_booked={@booked.has(day)}/>
    }
  </div>
}

view DayButton(day: Day, is_booked: Bool) {
  live is_free = state.open_days.is_free(day)
  live number = days.written(day, "%-d")

  <button
    class="plain day"
    class.today={day == state.today}
    class.booked={is_booked}
    aria-label="Free on {days.long(day)}"
    aria-pressed={@is_free}
    aria-disabled={is_booked}
    data-day={days.short(day)}
    data-tip={tip(is_booked, @is_free)}
    on.click={if not is_booked { changes.set_free(day, not @is_free) }}
  >
    <b>
      if day == state.today or @number == "1" { {days.written(day, "%b")} }
    </b>
    <small>{days.written(day, "%a").first_bytes(2)}</small>
    <span>{@number}</span>
  </button>
}

table tip(is_booked: Bool, is_free: Bool) -> Str {
  true | _    => "An interview is booked"
  _    | true => "Free. Click to mark it busy"
  _    | _    => "Busy. Click to mark it free"
}

pub view UsualWeek() {
  <div class="week" role="group" aria-label="Usually free to interview">
    <span>"Usually free to interview"</span>
    <div>
      for weekday in 1..=7 {
        name = weekday_names[weekday - 1]
        is_free = state.current.calendar.usual.has(weekday)
        <button
          class="plain"
          aria-label="{name}s"
          aria-pressed={is_free}
          on.click={changes.set_usual(weekday, not is_free)}
        >
          {name.first_bytes(2)}
        </button>
      }
    </div>
    <span class="muted">"Click a date above to change just that day."</span>
  </div>
}
