// Small drawings that fit on one line.
import ../rules/pattern { Pattern }

// What a crew works in the weeks of one cycle, from the pattern's first Monday.
pub view CycleStrip(pattern: Pattern, crew: Int) {
  <div class="cycle-strip" style.--days={pattern.days.size}>
    for day in 0..pattern.days.size {
      duty = pattern.duty(day - pattern.offsets[crew])
      <span class="duty-{duty.name}">{duty.letter}</span>
    }
  </div>
}
