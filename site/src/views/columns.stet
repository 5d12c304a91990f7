// The applications, in a column for each stage.
import ../rules/plan { Standing }
import ../rules/steps { Stage }
import ../state
import ./editor
import ./labels { Rank, Verdict }

pub view Columns() {
  live lists = Stage.all.map(stage => state.standings.filter(it => it.application.stage() == stage))

  <section id="applications" class="part">
    <header>
      <h2>"Applications"</h2>
    </header>
    <div class="stages">
      for index, stage in Stage.all key stage {
        <div class="stage" data-stage={stage}>
          <h3>{stage.label} <span>"{@lists[index].size}"</span></h3>
          for standing in @lists[index] key standing.application.id { <Card standing={standing}/> }
        </div>
      }
    </div>
  </section>
}

view Card(standing: Standing) {
  live application = standing.application

  <div class="application paper" data-outlook={standing.outlook}>
    <div class="title">
      <Rank place={standing.place}/>
      <h4>
        <button
          class="plain"
          aria-label="Edit {@application.employer}"
          on.click={editor.open(@application)}
        >
          {@application.employer}
        </button>
      </h4>
    </div>
    if not @application.role.is_empty() { <p class="muted">{@application.role}</p> }
    if standing.outlook != :closed {
      <div class="outcome">
        if standing.outlook != :waiting { <Verdict outlook={standing.outlook}/> }
        <p class="dates">{labels.dates(standing)}</p>
      </div>
    }
  </div>
}
