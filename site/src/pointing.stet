// Picks out a line or a beam in the picture, while its entry in a list is pointed at or focused.
import ./drawing { along, reach }
import ./grid { Line }

// A spelled line and its beam are two entries, so a line can be here twice.
var pointed: List<Line> = []

pub view Entry(line: Line, children: view()) {
  var is_hovered = false
  var is_focused = false

  // An entry that's removed hears no more events, but its task is stopped.
  task point {
    run while @is_hovered or @is_focused

    @pointed.push(line)
    on_exit(() => if @pointed.find(line) is some(index) { _ = @pointed.remove(index) })
    await until false
  }

  <span
    on.pointerenter={@is_hovered = true}
    on.pointerleave={@is_hovered = false}
    on.focusin={@is_focused = true}
    on.focusout={@is_focused = false}
  >
    children()
  </span>
}

pub view Halos() {
  for index, line in @pointed key index {
    tip = reach(line) + 10.0
    <rect
      class="halo"
      x={-tip}
      y="-42"
      width={2.0 * tip}
      height="84"
      rx="18"
      transform={along(line)}
    />
  }
}
