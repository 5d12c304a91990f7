// The applications, in a column for each stage.
import extra/sortable
import ../changes
import ../rules/steps { Stage }
import ../state
import ./card { Card }
import ./editor

pub view Columns() {
  live lists = Stage.all.map(stage => state.standings.filter(it => it.application.stage() == stage))
  live board = sortable.board(
    @lists,
    it => it.application.id,
    it => it.application.employer,
    on.move: drop(value),
  )

  // A move within a column changes her ranking, and a move between columns leaves it alone.
  fn drop(move: sortable.Move<Int>) {
    moved = copy @lists[move.from.list][move.from.index].application
    stage = Stage.all[move.to.list]
    if move.to.list == move.from.list {
      changes.rank(moved.id, @lists[move.to.list][move.to.index].place)
    } else if stage == :offer {
      editor.open_as_offer(moved)
    } else {
      changes.move(moved, stage)
    }
  }

  <section id="applications" class="part">
    <header>
      <h2>"Applications"</h2>
      <p>
        "Tick off each step as it happens, or drag a card to its stage. Click a name to change its waits, or to record a promised day."
      </p>
    </header>
    <div class="stages">
      for index, stage in Stage.all key stage {
        <div class="stage" data-stage={stage}>
          <h3>{stage.label} <span>"{@lists[index].size}"</span></h3>
          <sortable.Column class="cards" board={@board} index={index} label={stage.label}>
            view row(standing) { <Card standing={standing}/> }
          </sortable.Column>
        </div>
      }
    </div>
  </section>
}
