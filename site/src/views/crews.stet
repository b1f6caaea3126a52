// The card on which the crews are staggered.
import icons { Icon }
import widgets/toasts
import ../rules/cover
import ../rules/pattern { Pattern, crew_names, max_crews }
import ../state
import ./findings { staffing }
import ./number_field { NumberField }
import ./stepper { Stepper }
import ./strips { CycleStrip }
import ./week { OffsetNote }
import ./wheel { Wheel }
import ./words

pub view CrewsCard() {
  live pattern = state.shown.pattern
  live gaps = cover.gaps(@pattern)

  <section class="card stack crews">
    <header>
      <hgroup>
        <h2>"The crews"</h2>
        <p>
          "All work the same cycle. Turn a ring, or enter how long after {words.date(@pattern.first_monday)} each begins it."
        </p>
      </hgroup>
      <Stepper
        count={@pattern.offsets.size}
        most={max_crews}
        noun="crew"
        on.remove={state.make(:remove_crew)}
        on.add={state.make(:add_crew)}
      />
    </header>
    <div class="beside">
      <div class="wheel-box"><Wheel pattern={@pattern} gaps={@gaps}/></div>
      <div class="offsets">
        for crew in 0..@pattern.offsets.size { <CrewRow pattern={@pattern} crew={crew}/> }
        <div class="row">
          <p
            class="staffing"
            class.success={@gaps.is_empty()}
            class.danger={not @gaps.is_empty()}
            role="status"
          >
            {staffing(@pattern, @gaps)}
          </p>
          <button class="small" on.click={stagger()}>
            <Icon name={icons.wand_sparkles}/>"Stagger evenly"
          </button>
        </div>
      </div>
    </div>
    <OffsetNote pattern={@pattern}/>
  </section>
}

fn stagger() {
  before = state.shown.pattern.offsets
  state.make(:stagger)
  if state.shown.pattern.offsets == before {
    toasts.show("No even stagger staffs more hours than this one.")
  }
}

fn enter_offset(crew: Int, entered: Int?) {
  if entered is some(days) {
    state.save_entry(state.review_after(:set_offset(crew, days)))
  } else {
    toasts.show("Give the offset as a whole number of days.", kind: :error)
  }
}

view CrewRow(pattern: Pattern, crew: Int) {
  <div class="crew">
    <label>
      <strong>"Crew {crew_names[crew]}"</strong>
      "offset by"
      <NumberField
        label="Offset of crew {crew_names[crew]}, in days"
        number={pattern.offsets[crew]}
        on.enter={enter_offset(crew, value)}
      />
      "days"
    </label>
    <CycleStrip pattern={pattern} crew={crew}/>
  </div>
}
