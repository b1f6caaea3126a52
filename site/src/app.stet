import ./views/cycle { CycleCard }

view Page() {
  <div class="app">
    <header class="masthead">
      <hgroup>
        <h1>"Shift Pattern Review"</h1>
        <p>"Test a rotating shift pattern against the works council’s terms."</p>
      </hgroup>
    </header>
    <main><CycleCard/></main>
  </div>
}
