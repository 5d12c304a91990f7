// The days along the top of the timeline.
import ../rules/days
import ../rules/scale { Scale }
import ../state

pub view DayStrip(axis: Scale) {
  <div class="days">
    for day in axis.first..axis.first + axis.size {
      number = days.written(day, "%-d")
      <div
        class="day"
        class.today={day == state.today}
        class.free={state.open_days.is_free(day)}
        data-day={days.short(day)}
      >
        <b>
          if day == axis.first or number == "1" { {days.written(day, "%b")} }
        </b>
        <small>{days.written(day, "%a").first_bytes(2)}</small>
        <span>{number}</span>
      </div>
    }
  </div>
}
