// One application's card in its column.
import icons { Icon }
import ../changes
import ../rules/application { Application }
import ../rules/days
import ../rules/plan { Standing }
import ../state
import ./accepting
import ./editor
import ./labels { Promise, Rank, Verdict }

pub view Card(standing: Standing) {
  live applied = standing.application

  <div class="application" data-outlook={standing.outlook}>
    <div class="title">
      <Rank place={standing.place}/>
      <h4>
        <button
          class="plain"
          aria-label="Edit {@applied.employer}"
          on.click={editor.open(@applied)}
        >
          {@applied.employer}
        </button>
      </h4>
    </div>
    if not @applied.role.is_empty() { <p class="muted">{@applied.role}</p> }
    if standing.outlook != :closed {
      <div class="outcome">
        if standing.outlook != :waiting { <Verdict outlook={standing.outlook}/> }
        if @applied.status != :closed { <p class="dates">{labels.dates(standing)}</p> }
        <Promise of={@applied}/>
      </div>
    }
    if @applied.status == :open {
      <NextStep of={@applied} is_overdue={@applied.has_overdue_step(state.today)}/>
    } else if @applied.is_accepted() {
      <WaysOut of={@applied}/>
    } else if @applied.stage() == :offer {
      if @applied.is_firm { <Firm of={@applied}/> }
      <div class="next answers">
        <button
          class="small"
          aria-label="Accept the offer from {@applied.employer}"
          on.click={accepting.open(@applied)}
        >
          "Accept…"
        </button>
      </div>
    }
  </div>
}

view WaysOut(of: Application) {
  <div class="next answers">
    <button
      class="small"
      aria-label="Take back accepting {of.employer}"
      on.click={changes.take_back_acceptance(of)}
    >
      "Take it back"
    </button>
    <button
      class="small"
      aria-label="It fell through with {of.employer}"
      on.click={changes.move(of, :closed)}
    >
      "It fell through"
    </button>
  </div>
}

view Firm(of: Application) {
  <div class="firm">
    <p>"Deadline is firm"</p>
    <button
      class="ghost small icon"
      aria-label="Remove the firm mark from {of.employer}"
      data-tip="Remove this mark"
      on.click={changes.unmark_firm(of.id)}
    >
      <Icon name={icons.x}/>
    </button>
  </div>
}

view NextStep(of: Application, is_overdue: Bool) {
  live step = of.remaining[0]

  <div class="next">
    <p>
      <b>{@step.kind.label}</b>
      if is_overdue {
        <span class="overdue">"Later than expected"</span>
      } else if @step.booking(of.since) is some(day) {
        <span>{days.medium(day)}</span>
      } else {
        <span>"{@step.wait.label()} from {days.short(of.since)}"</span>
      }
    </p>
    if of.remaining.size > 1 {
      // A double click mustn't tick off the following step too.
      <button
        class="small icon"
        aria-label="{@step.kind.label} done for {of.employer}"
        data-tip="Mark as done"
        on.click={if event.click_count <= 1 { changes.finish_step(of) }}
      >
        <Icon name={icons.check}/>
      </button>
    } else {
      <div class="answers">
        <button
          class="small"
          aria-label="Got offer from {of.employer}"
          on.click={editor.open_as_offer(of)}
        >
          "Got offer"
        </button>
        <button
          class="small"
          aria-label="No offer from {of.employer}"
          on.click={changes.move(of, :closed)}
        >
          "No offer"
        </button>
      </div>
    }
  </div>
}
