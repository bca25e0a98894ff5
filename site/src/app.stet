import ./views/diagram { Diagram }
import ./views/section { Section }
import ./views/soils

view Page() {
  <div class="page">
    <soils.Patterns/>
    <header class="masthead">
      <h1>"Trench Wall Sequence"</h1>
    </header>
    <main class="desk">
      <section class="sheet wall-sheet" aria-label="Wall">
        <Section/>
      </section>
      <section class="sheet sequence-sheet" aria-label="Sequence">
        <header>
          <h2>"Sequence"</h2>
          <p class="muted">"Latest on top. Only lines give an order."</p>
        </header>
        <div class="diagram-frame"><Diagram/></div>
      </section>
    </main>
  </div>
}
