// The card on which the cycle is drawn.
import icons { Icon }
import ../state
import ./week { Week, WeekdayNames }

pub view CycleCard() {
  <section class="card stack cycle">
    <header>
      <h2>"The cycle"</h2>
    </header>
    <Weeks/>
  </section>
}

view Weeks() {
  live pattern = state.shown.pattern

  <div class="weeks">
    <WeekdayNames/>
    for week in 0..@pattern.weeks() {
      <Week pattern={@pattern} verdicts={state.shown_verdicts} week={week} data-week={week + 1}/>
    }
    <p class="join"><Icon name={icons.repeat}/>"The join, where the cycle begins again"</p>
    <div class="again" aria-hidden="true">
      <Week pattern={@pattern} verdicts={state.shown_verdicts} week={0}/>
    </div>
  </div>
}
