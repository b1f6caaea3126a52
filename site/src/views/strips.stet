// Small drawings that fit on one line.
import ../rules/pattern { Pattern }
import ../rules/roster { Roster }

// What a crew works in the weeks of one cycle, from the pattern's first Monday.
pub view CycleStrip(pattern: Pattern, crew: Int) {
  <div class="cycle-strip" style.--days={pattern.days.size}>
    for day in 0..pattern.days.size {
      duty = pattern.duty(day - pattern.offsets[crew])
      <span class="duty-{duty.name}">{pattern.kinds.letter(duty)}</span>
    }
  </div>
}

// A mark for each weekend of the year, which is tall if it's free.
pub view WeekendStrip(label: Str, roster: Roster?) {
  <div class="weekend-strip">
    <small>{label}</small>
    if roster is some(year) {
      <div
        class="marks"
        role="img"
        aria-label="{year.free_weekends()} of {year.saturdays().size} weekends are free"
      >
        for day in year.saturdays() { <span class.free={day.begins_free_weekend}></span> }
      </div>
    } else {
      <small>"This pattern has no such crew."</small>
    }
  </div>
}
