// The field for one count. Its text is kept at each key, as a note's is, even if it's no number.
import icons { Icon }
import ../rules/gear { Count, read_count }

// `on.type` hears each key, and `on.enter` hears a count that's finished.
pub view Counter(name: Str, place: Str, text: Str, expected: Count, on.type: Text, on.enter: Text) {
  live count = read_count(text)

  // A count that has been rubbed out starts again from none.
  fn step(change: Int) { on.enter("{Count.of((@count else 0) + change) else return}") }

  <div class="counter" class.short={@count is some(it) and it < expected}>
    <span>{name}<small class="muted">" {expected} expected"</small></span>
    <button
      class="icon"
      aria-label="One fewer: {name}, {place}"
      disabled={(@count else 0) == 0}
      on.click={step(-1)}
    >
      <Icon name={icons.minus}/>
    </button>
    <input
      inputmode="numeric"
      aria-label="{name}, {place}"
      aria-invalid={@count is none}
      value={text}
      on.input={on.type(value)}
      on.change={on.enter(value)}
    />
    <button class="icon" aria-label="One more: {name}, {place}" on.click={step(1)}>
      <Icon name={icons.plus}/>
    </button>
  </div>
  if @count is none {
    <small class="danger" role="alert">"Enter a whole number from 0 to 999."</small>
  }
}
