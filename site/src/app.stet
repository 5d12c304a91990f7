import widgets/tooltips
import ./views/columns { Columns }
import ./views/timeline { Timeline }

view Page() {
  <div>
    <main>
      <Timeline/>
      <Columns/>
    </main>
    <tooltips.Tooltips/>
  </div>
}
