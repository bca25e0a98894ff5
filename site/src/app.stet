import ./views/section { Section }
import ./views/soils

view Page() {
  <div class="page">
    <soils.Patterns/>
    <header class="masthead">
      <h1>"Trench Wall Sequence"</h1>
    </header>
    <main>
      <section class="sheet wall-sheet" aria-label="Wall">
        <Section/>
      </section>
    </main>
  </div>
}
