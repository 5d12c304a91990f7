import ./views/columns { Columns }

view Page() {
  <div>
    <main>
      <Columns/>
    </main>
  </div>
}
