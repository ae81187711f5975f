import icons { Icon }

// A whole number between two buttons. `noun` finishes their labels, as in "More teams".
pub view Stepper(noun: Str, number: Int, low: Int, high: Int, on.change: Int) {
  <span class="stepper">
    <button
      class="ghost icon small"
      aria-label="Fewer {noun}"
      disabled={number <= low}
      on.click={on.change(number - 1)}
    >
      <Icon name={icons.minus}/>
    </button>
    <b class="count">"{number}"</b>
    <button
      class="ghost icon small"
      aria-label="More {noun}"
      disabled={number >= high}
      on.click={on.change(number + 1)}
    >
      <Icon name={icons.plus}/>
    </button>
  </span>
}
