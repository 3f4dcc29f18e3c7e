// A labeled slider, with its value in words beside the label.
pub view Slider(
  label: Str,
  reading: Str,
  amount: Int,
  low: Int,
  high: Int,
  step: Int,
  on.slide: Int,
  on.release,
) {
  <label class="slider">
    <span>{label}</span>
    <span class="reading">{reading}</span>
    <input
      type="range"
      aria-label={label}
      aria-valuetext={reading}
      min={low}
      max={high}
      step={step}
      value={amount}
      on.input={on.slide(value)}
      on.change={on.release()}
      on.pointercancel={on.release()}
    />
  </label>
}
