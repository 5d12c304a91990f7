// The applications in order of preference, laid against deadlines and free days.
import browser
import extra/sortable { Sortable }
import ../changes
import ../rules/days
import ../rules/plan { Standing }
import ../rules/scale { Scale }
import ../state
import ./free_days { DayStrip, UsualWeek }
import ./lane { Lane }

pub view Timeline() {
  var scrolled = 0.0

  live rows = state.standings.filter(it => it.application.status != :closed)
  live axis = scale.fitting(@rows, state.today, also: state.extension?.until)

  // The other box reports this scroll in its turn. Passing that back would stop a swipe short.
  fn follow(left: F64, other: Str) {
    if (left - @scrolled).abs() < 1.0 { return }
    @scrolled = left
    if document.get_element_by_id(other) is some(box) { box.scroll_left = left }
  }

  <section id="timeline" class="timeline paper" aria-label="Timeline">
    <div style.--days={@axis.size}>
      // A box that scrolls sideways can't hold anything to the window, so the dates have their own.
      <div
        id="timeline-dates"
        class="scroller pinned"
        on.scroll={follow(event.left, "timeline-lanes")}
      >
        <div class="chart head">
          <p class="corner">"Your ranking" <small class="muted">"Drag to reorder"</small></p>
          <DayStrip axis={@axis}/>
        </div>
      </div>
      <div id="timeline-lanes" class="scroller" on.scroll={follow(event.left, "timeline-dates")}>
        <div class="chart lanes">
          <Backdrop rows={@rows} axis={@axis}/>
          if @rows.is_empty() {
            <p class="no-lanes">"Each open application gets a lane here."</p>
          }
          <Sortable
            class="ranking"
            items={@rows}
            id={it => it.application.id}
            name={it => it.application.employer}
            label="Your ranking"
            by_handle_only
            on.move={changes.rank(value.id, @rows[value.to.index].place)}
          >
            view row(standing) { <Lane standing={standing} axis={@axis}/> }
          </Sortable>
        </div>
      </div>
    </div>
    <footer>
      <UsualWeek/>
      <ul class="legend" aria-label="Legend">
        <li><i class="key-answer"></i>"When the answer could come"</li>
        <li><i class="key-quick"></i>"Steps, at their quickest"</li>
        <li><i class="key-slow"></i>"At their slowest"</li>
        if @rows.any(it => it.promise is not none) {
          <li><i class="key-promise"></i>"Promised day"</li>
        }
      </ul>
    </footer>
  </section>
}

view Backdrop(rows: [Standing], axis: Scale) {
  <div class="backdrop">
    for day in axis.first..axis.first + axis.size {
      <div
        class="stripe"
        class.free={state.open_days.is_free(day)}
        class.weekend={not days.is_working_day(day)}
      ></div>
    }
    for row in rows key row.application.id {
      deadline = row.application.live_deadline(state.today) else continue
      if not axis.shows(deadline) { continue }
      <div class="deadline" data-outlook={row.outlook} style.left="{axis.end_of(deadline)}%">
        if row.outlook == :best_offer {
          <span class.after={deadline < axis.first + 2}>"Deadline"</span>
        }
      </div>
    }
  </div>
}
