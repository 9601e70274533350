// The grid that lines are marked on, by mouse, finger or keyboard.
import browser
import ./draft { Draft }
import ./drawing { along, reach, to_square, unit }
import ./grid { Line, Square, columns, rows }
import ./marking
import ./yard

pub view GridLines() {
  <g class="grid">
    for column in 0..=columns { <path d="M {column * 100 - 50} -50 v {rows * 100}"/> }
    for row in 0..=rows { <path d="M -50 {row * 100 - 50} h {columns * 100}"/> }
  </g>
}

// A pointer that's down, the square where it went down, and the draft as it was until then.
data Hold { pointer: Int, from: Square, before: Draft }

// This goes on top of the beams, so that a line can start from any of their letters.
pub view Board() {
  var cursor = Square { x: 0, y: rows - 1 }
  var held: Hold? = none
  var is_pinching = false

  fn press(event: PointerEvent) {
    if event.button != 0 or @is_pinching { return }
    @cursor = square_under(event)
    @held = Hold { pointer: event.id, from: @cursor, before: draft.current }
    draft.press(@cursor)
  }

  // The event is captured, so that a second finger is known before the grid hears of it.
  fn watch_for_pinch() {
    document.on_pointerdown(event => count_finger(event.is_primary), capture: true)
  }

  // A second finger, anywhere on the page, means that the first was only the start of a pinch.
  fn count_finger(is_first: Bool) {
    @is_pinching = not is_first
    if @is_pinching and @held is some(hold) {
      draft.restore(hold.before)
      @held = none
    }
  }

  fn move(event: PointerEvent) {
    @cursor = square_under(event)
    if @held is some(hold) and hold.pointer == event.id { draft.drag(hold.from, @cursor) }
  }

  fn release(event: PointerEvent) {
    @held = none

    // On a phone, the keyboard would cover the pile.
    if draft.line is not none and not event.touch { Window.focus("word") }
  }

  fn step(dx: Int, dy: Int) {
    @cursor = grid.square_at(@cursor.x + dx, @cursor.y + dy) else @cursor
  }

  fn press_at_cursor() {
    draft.press(@cursor)
    if draft.line is not none { Window.focus("word") }
  }

  <g class="board" on.mount={watch_for_pinch()}>
    match draft.mark {
      :clear => {}
      :started(from) => <Start from={from}/>
      :drawn(_, line) => <MarkedLine line={line}/>
    }
    <rect
      class="cursor"
      x="-48"
      y="-48"
      width="96"
      height="96"
      rx="10"
      transform={to_square(@cursor)}
    />
    <rect
      id="grid"
      x="-50"
      y="-50"
      width={F64(columns) * unit}
      height={F64(rows) * unit}
      tabindex="0"
      role="application"
      aria-label="Grid. The arrow keys move, and Enter marks each end of a line."
      on.pointerdown={press(event)}
      on.pointermove={move(event)}
      on.pointerup={release(event)}
      on.pointercancel={@held = none}
      on.keydown.left.prevent={step(-1, 0)}
      on.keydown.right.prevent={step(1, 0)}
      on.keydown.up.prevent={step(0, -1)}
      on.keydown.down.prevent={step(0, 1)}
      on.keydown.enter.prevent={press_at_cursor()}
      on.keydown.space.prevent={press_at_cursor()}
    />
    <text class="spoken" aria-live="polite">{describe(@cursor)}</text>
  </g>
}

view Start(from: Square) {
  <circle class="start" r="42" transform={to_square(from)}/>
  for end in marking.ends_from(from) key end.name() {
    <circle
      class="stop"
      r={if yard.laid.covers(end) { 36 } else { 11 }}
      transform={to_square(end)}
    />
  }
}

view MarkedLine(line: Line) {
  <g class="marked" class.refused={draft.is_line_refused}>
    <rect
      x={-reach(line)}
      y="-33"
      width={2.0 * reach(line)}
      height="66"
      rx="12"
      transform={along(line)}
    />
    for index, square in line.squares() key index {
      given = yard.laid.letter_at(square)
      <g transform={to_square(square)}>
        match (draft.word.bytes.get(index), given) {
          (some(letter), _) => <text class="letter" class.clash={(given else letter) != letter}>
            "{Char(letter)}"
          </text>
          (none, some(letter)) => <text class="letter given">"{Char(letter)}"</text>
          (none, none) => <path d="M -14 16 h 28"/>
        }
      </g>
    }
  </g>
}

fn square_under(event: PointerEvent) -> Square {
  Square {
    x: (event.x / event.width * F64(columns)).floor().to_int_clamped(0, columns - 1),
    y: (event.y / event.height * F64(rows)).floor().to_int_clamped(0, rows - 1),
  }
}

fn describe(square: Square) -> Text {
  var parts: List<Text> = [square.name()]
  if yard.laid.letter_at(square) is some(letter) { parts.push("letter {Char(letter)}") }
  if yard.open_lines.any(line => line.covers(square)) { parts.push("chalk") }
  if yard.plan.stones().has(square) { parts.push("stone") }
  if yard.plan.roof_points().has(square) { parts.push("roof point") }
  parts.join(", ")
}
