import ./state
import ./views/side_by_side { SideBySide }
import ./views/summary { Summary }

view Page() {
  <div class="app">
    <main>
      <h1>{state.sheet.title}</h1>
      <Summary/>
      <SideBySide/>
    </main>
  </div>
}
