// One application's row in the timeline.
import ../rules/days { Day }
import ../rules/forecast { Forecast, Span }
import ../rules/plan { Standing }
import ../rules/scale { Scale }
import ../rules/steps { Step }
import ../state
import ./editor
import ./labels { Promise, Rank, Verdict }

// A bar of fewer days has no room for its dates, so they go beside it.
const days_for_a_label = 5

table Pace | phrase: Str {
  quick    | "at the earliest"
  slow     | "at the latest"
}

pub view Lane(standing: Standing, axis: Scale) {
  live application = standing.application

  <div class="lane" data-outlook={standing.outlook}>
    <div class="who">
      <Rank place={standing.place}/>
      <div>
        <button
          class="plain"
          aria-label="Open {@application.employer}"
          on.click={editor.open(@application)}
        >
          <strong>{@application.employer}</strong>
        </button>
        <Verdict outlook={standing.outlook}/>
        <Promise of={@application}/>
      </div>
    </div>
    <div class="track">
      if standing.forecast is some(known)
          and standing.answer() is some(answer)
          and axis.shows(answer.earliest) {
        for pace in Pace.all key pace {
          <Route
            pace={pace}
            steps={@application.remaining}
            forecast={known}
            answer={answer}
            axis={axis}
          />
        }
        <Bar
          first={answer.earliest}
          last={answer.latest}
          label={days.range(answer.earliest, answer.latest)}
          axis={axis}
        />
      } else if @application.live_deadline(axis.first) is some(deadline) {
        if standing.outlook == :best_offer
            and state.extension?.until is some(wanted)
            and axis.shows(deadline + 1) {
          <div
            class="extension"
            tabindex="0"
            data-tip="The extension to ask for, until {days.medium(wanted)}"
            style.left="{axis.end_of(deadline)}%"
            style.width="{axis.width_of(deadline + 1, wanted)}%"
          >
            if wanted - deadline < days_for_a_label {
              "+{wanted - deadline}"
            } else {
              "Ask for {days.short(wanted)}"
            }
          </div>
        }
        <Bar first={axis.first} last={deadline} label={labels.dates(standing)} axis={axis}/>
      } else {
        <p class="remark">{labels.dates(standing)}</p>
      }
      if standing.promise is some(day) and axis.shows(day) {
        tip = "Promised to decide by {days.medium(day)}"
        <span
          class="promised-day"
          role="img"
          tabindex="0"
          aria-label={tip}
          data-tip={tip}
          style.left="{axis.middle_of(day)}%"
        ></span>
      }
    </div>
  </div>
}

view Bar(first: Day, last: Day, label: Str, axis: Scale) {
  live is_short = last - first + 1 < days_for_a_label or not axis.shows(first + days_for_a_label)

  <div
    class="bar"
    class.short={@is_short}
    class.near-end={not axis.shows(last + days_for_a_label)}
    style.left="{axis.start_of(first)}%"
    style.width="{axis.width_of(first, last)}%"
  >
    <span>{label}</span>
  </div>
}

// A line from today to one end of the answer's bar, with a dot for each step on the way.
view Route(pace: Pace, steps: [Step], forecast: Forecast, answer: Span, axis: Scale) {
  live spans = forecast.spans[..forecast.spans.size - 1] + [answer]
  live stops = @spans.map(span => if pace == :quick { span.earliest } else { span.latest })

  <div class="route {pace.name}">
    <div class="line" style.width="{axis.middle_of(@stops[@stops.size - 1])}%"></div>
    for i, day in @stops[..@stops.size - 1] key i {
      tip = "{steps[i].kind.label}: {days.medium(day)} {pace.phrase}"
      <span
        class="stop"
        role="img"
        tabindex="0"
        aria-label={tip}
        data-tip={tip}
        style.left="{axis.middle_of(day)}%"
      ></span>
    }
  </div>
}
