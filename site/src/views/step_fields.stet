// The part of the form that holds the remaining steps.
import icons { Icon }
import ../rules/days
import ../rules/entry { Entry, StepEntry }
import ../rules/plan
import ../rules/steps { Kind }
import ../state

pub view StepFields(edit form: Entry) {
  <div class="steps">
    <h3>"Remaining steps"</h3>
    <p class="muted">
      "How many days might you wait for each, after the one before? Count weekends too."
    </p>
    for index, _ in @form.rows key index {
      <Row
        row={edit @form.rows[index]}
        number={index + 1}
        is_last={index == @form.rows.size - 1}
        on.remove={_ = @form.rows.remove(index)}
      />
    }
    <div class="below">
      <button type="button" class="small" on.click={@form.add_step()}>
        <Icon name={icons.plus}/>"Add a step"
      </button>
      <p class="preview" role="status">{preview(@form)}</p>
    </div>
  </div>
}

view Row(edit row: StepEntry, number: Int, is_last: Bool, on.remove) {
  <div class="step" class.first={number == 1}>
    <label class="kind">
      <span>"Step"</span>
      <select aria-label="Step {number}" disabled={is_last} value={edit @row.kind}>
        for kind in Kind.all {
          if (kind == :decision) == is_last { <option value={kind.name}>{kind.label}</option> }
        }
      </select>
    </label>
    <label>
      <span>"Shortest"</span>
      <input
        inputmode="numeric"
        aria-label="Shortest wait for step {number}"
        value={edit @row.shortest}
      />
    </label>
    <label>
      <span>"Longest"</span>
      <input
        inputmode="numeric"
        aria-label="Longest wait for step {number}"
        value={edit @row.longest}
      />
    </label>
    <div class="booking" class.unused={not @row.kind.is_meeting}>
      <span>"Date, if booked"</span>
      if @row.kind.is_meeting {
        <input type="date" aria-label="Date of step {number}, if booked" value={edit @row.booked}/>
      }
    </div>
    if not is_last {
      <button
        type="button"
        class="ghost icon"
        aria-label="Remove step {number}"
        on.click={on.remove()}
      >
        <Icon name={icons.x}/>
      </button>
    }
  </div>
}

// Tries the form on a copy of the board, so that it shows just the dates that saving would give.
fn preview(form: Entry) -> Text {
  named = if form.employer.is_blank() { Entry { ..form, employer: "Preview" } } else { form }
  finished = named.finished(state.today) catch _ { return "" }
  var trial = copy state.current
  if not trial.save(finished, form.original, place: 0, stamp: 0) { return "" }
  standing = plan.standings(trial, state.today)[0]
  if standing.application.status != :open {
    return "Another tab has moved this application to {standing.application.stage().label}."
  }

  if standing.application.has_overdue_step(state.today) and standing.forecast is none {
    return "The first step is overdue, and there are no dates to go by."
  }

  answer = standing.answer() else return "You have no free day for one of these steps."
  "Expect an answer: {days.range(answer.earliest, answer.latest)}"
}
