// A place for the skipper to sign with a finger, a pen or the mouse.
import ../rules/ink { Ink, pad_height, pad_width, path_of }

pub view Pad(edit ink: Ink) {
  // Only the pointer that began a stroke adds to it, so a resting palm leaves no mark.
  var pen: Int? = none

  fn put_down(event: PointerEvent) {
    if @pen is not none or event.button != 0 { return }
    @pen = event.id
    @ink.push([point_of(event)])
  }

  fn move(event: PointerEvent) {
    if @pen == event.id and not @ink.is_empty() { @ink[@ink.size - 1].push(point_of(event)) }
  }

  fn lift(event: PointerEvent) {
    if @pen == event.id { @pen = none }
  }

  <div class="signing">
    <div class="row">
      <span>"Skipper's signature " <small class="muted">"(optional)"</small></span>
      <button type="button" class="small ghost end" disabled={@ink.is_empty()} on.click={@ink = []}>
        "Clear"
      </button>
    </div>
    <div class="pad">
      <svg
        viewBox="0 0 {pad_width} {pad_height}"
        role="img"
        aria-label="Signature pad"
        on.pointerdown={put_down(event)}
        on.pointermove={move(event)}
        on.pointerup={lift(event)}
        on.pointercancel={lift(event)}
      >
        <path d={path_of(@ink)}/>
      </svg>
    </div>
  </div>
}

fn point_of(event: PointerEvent) -> (Int, Int) {
  scale = F64(pad_width) / max(event.width, 1.0)
  ((event.x * scale).to_int_clamped(0, pad_width), (event.y * scale).to_int_clamped(0, pad_height))
}

pub view Signature(ink: Ink) {
  if not ink.is_empty() {
    <svg
      class="signature"
      viewBox="0 0 {pad_width} {pad_height}"
      role="img"
      aria-label="The skipper's signature"
    >
      <path d={path_of(ink)}/>
    </svg>
  }
}
