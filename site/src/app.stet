import ./state
import ./views/summary { Summary }

view Page() {
  <div class="app">
    <main>
      <h1>{state.sheet.title}</h1>
      <Summary/>
    </main>
  </div>
}
