import icons { Icon }

// A count from 1 to `most`, with a button on each side.
pub view Stepper(count: Int, most: Int, noun: Str, on.remove, on.add) {
  <div class="stepper">
    <button
      class="icon small"
      aria-label="Remove the last {noun}"
      data-tip="Remove the last {noun}"
      disabled={count == 1}
      on.click={on.remove()}
    >
      <Icon name={icons.minus}/>
    </button>
    <output>{count.with_noun(noun, "{noun}s")}</output>
    <button
      class="icon small"
      aria-label="Add a {noun}"
      data-tip="Add a {noun}"
      disabled={count == most}
      on.click={on.add()}
    >
      <Icon name={icons.plus}/>
    </button>
  </div>
}
