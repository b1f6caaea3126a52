// The cycle as a wheel with a ring for each crew. Turning a ring sets that crew's offset.
import browser
import ../rules/pattern { Pattern, crew_names }
import ../rules/roster { saturday }
import ../rules/shifts { Span, minutes_per_day }
import ../state
import ./dial { center, inner_radius, outer_radius }
import ./words

// Where a ring was taken hold of.
data Grip { crew: Int, turns: F64, pointer: Int }

pub view Wheel(pattern: Pattern, gaps: [Span]) {
  var grip: Grip? = none

  fn take_hold(event: PointerEvent) {
    if event.button != 0 or state.draft is not none { return }
    (turns, radius) = position(event)
    crew = dial.ring_at(radius, pattern.offsets.size) else return
    @grip = Grip { crew, turns, pointer: event.id }
    state.set_draft(:turn(crew, 0))

    // A finger's drag wouldn't take the focus from a field, whose entry has to come first.
    if event.touch and document.active_element is some(focused) { focused.blur() }
  }

  // The grip only counts while its draft lasts, so that ending the draft ends the drag.
  fn turn(event: PointerEvent) {
    held = @grip else return
    if state.draft is not some(:turn(_, _)) or event.id != held.pointer { return }
    size = pattern.days.size
    days = ((position(event).0 - held.turns) * F64(size)).round().to_int_clamped(-size, size)
    state.set_draft(:turn(held.crew, days))
  }

  <svg
    class="wheel"
    viewBox="0 0 {dial.size} {dial.size}"
    role="img"
    aria-label="The cycle as a wheel, with a ring for each crew"
    on.pointerdown={take_hold(event)}
    on.pointermove={turn(event)}
  >
    <Face pattern={pattern}/>
    for gap in gaps key gap.start {
      <Wedge pattern={pattern} span={gap} class="gap"/>
      <path class="notch" d={arc(pattern, gap, outer_radius + 3.0)}/>
    }
    for crew in 0..pattern.offsets.size { <Ring pattern={pattern} crew={crew}/> }
    <Hub unstaffed={gaps.sum(gap => gap.minutes())}/>
  </svg>
}

fn position(event: PointerEvent) -> (F64, F64) {
  dial.polar(event.x * dial.size / event.width, event.y * dial.size / event.height)
}

fn arc(pattern: Pattern, span: Span, radius: F64) -> Text {
  cycle = F64(pattern.days.size * minutes_per_day)
  dial.arc(F64(span.start) / cycle, F64(span.end) / cycle, radius)
}

view Face(pattern: Pattern) {
  weeks = pattern.weeks()

  <circle class="face" cx={center} cy={center} r={outer_radius}/>
  for week in 0..weeks {
    degrees = (F64(week) + 0.5) * 360.0 / F64(weeks)
    (x, y) = dial.point(degrees / 360.0, outer_radius + 15.0)
    upright = if 90.0 < degrees < 270.0 { degrees + 180.0 } else { degrees }
    <Wedge pattern={pattern} span={state.weekend.span(week * 7 + saturday)} class="weekend-wedge"/>
    <text class="caption" transform="translate({x} {y}) rotate({upright})">"Week {week + 1}"</text>
  }
}

view Wedge(pattern: Pattern, span: Span, ...path) {
  <path
    d={arc(pattern, span, (outer_radius + inner_radius) / 2.0)}
    stroke-width={outer_radius - inner_radius}
    ...
  />
}

view Ring(pattern: Pattern, crew: Int) {
  radius = dial.ring_radius(crew, pattern.offsets.size)
  width = dial.ring_width(pattern.offsets.size)
  turns = F64(pattern.offsets[crew]) / F64(pattern.days.size)
  (x, y) = dial.point(turns, radius)

  <g class="ring">
    <circle class="band" cx={center} cy={center} r={radius} stroke-width={width}/>
    <circle class="edge" cx={center} cy={center} r={radius + width / 2.0}/>
    <g data-ring={crew} transform="rotate({turns * 360.0} {center} {center})">
      for day, duty in pattern.days key day {
        shift = pattern.shift(day) else continue
        // A paler arc ties shifts of one kind together, so that they read as a block.
        if pattern.duty(day + 1) == duty {
          pause = Span { start: shift.end, end: shift.start + minutes_per_day }
          <path
            class="pause duty-{duty.name}"
            d={arc(pattern, pause, radius)}
            stroke-width={width - 2.0}
          />
        }
        <path
          class="shift duty-{duty.name}"
          d={arc(pattern, shift, radius)}
          stroke-width={width - 2.0}
        />
      }
    </g>
    <circle class="knob" cx={x} cy={y} r={min(width / 2.0, 8.0)}/>
    <text class="letter" x={x} y={y}>{crew_names[crew]}</text>
  </g>
}

view Hub(unstaffed: Int) {
  <g class="hub" class.has-gaps={unstaffed > 0}>
    <circle cx={center} cy={center} r={inner_radius - 2.0}/>
    <text class="figure" x={center} y={center - 8.0}>
      if unstaffed == 0 { "24/7" } else { {words.duration(unstaffed)} }
    </text>
    <text class="caption" x={center} y={center + 16.0}>
      if unstaffed == 0 { "staffed" } else { "unstaffed" }
    </text>
  </g>
}
