// The applications in order of preference, laid against deadlines and free days.
import extra/sortable { Sortable }
import ../changes
import ../rules/days { Day }
import ../rules/plan { Standing }
import ../rules/scale { Scale }
import ../state
import ./free_days { DayStrip, UsualWeek }
import ./lane { Lane }

pub view Timeline() {
  live rows = state.standings.filter(it => it.application.status != :closed)
  live axis = scale.fitting(@rows, state.today, also: state.extension?.until)

  <section id="timeline" class="timeline paper" aria-label="Timeline">
    <div class="scroller">
      <div class="chart" style.--days={@axis.size}>
        <div class="head">
          <p class="corner">"Your ranking" <small class="muted">"Drag to reorder"</small></p>
          <DayStrip axis={@axis}/>
        </div>
        <div class="lanes">
          <Backdrop rows={@rows} axis={@axis}/>
          if @rows.is_empty() {
            <p class="no-lanes">"Each open application gets a lane here."</p>
          }
          <Sortable
            class="ranking"
            items={@rows}
            id={it => it.application.id}
            name={it => it.application.employer}
            label="Your ranking"
            by_handle_only
            on.move={changes.rank(value.id, @rows[value.to.index].place)}
          >
            view row(standing) { <Lane standing={standing} axis={@axis}/> }
          </Sortable>
        </div>
      </div>
    </div>
    <footer>
      <UsualWeek/>
      <ul class="legend" aria-label="Legend">
        <li><i class="key-answer"></i>"When the answer could come"</li>
        <li><i class="key-quick"></i>"Steps, at their quickest"</li>
        <li><i class="key-slow"></i>"At their slowest"</li>
        if @rows.any(it => it.promise is not none) {
          <li><i class="key-promise"></i>"Promised day"</li>
        }
      </ul>
    </footer>
  </section>
}

view Backdrop(rows: [Standing], axis: Scale) {
  <div class="backdrop">
    for day in axis.first..axis.first + axis.size {
      <div
        class="stripe"
        class.free={state.open_days.is_free(day)}
        class.weekend={not days.is_working_day(day)}
      ></div>
    }
    for row in rows key row.application.id {
      deadline = row.application.live_deadline(state.today) else continue
      if not axis.shows(deadline) { continue }
      <div class="deadline" data-outlook={row.outlook} style.left="{axis.end_of(deadline)}%">
        if row.outlook == :best_offer {
          <span class.after={deadline < axis.first + 2}>"Deadline"</span>
        }
      </div>
    }
  </div>
}
