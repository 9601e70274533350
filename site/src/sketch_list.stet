// The list of the sketch's lines, from which each can be spelled or rubbed out.
import icons { Icon }
import ./draft
import ./grid { Line }
import ./pointing { Entry }
import ./sketch { most_lines }
import ./yard

pub view SketchList() {
  <section class="shelf" aria-label="The sketch" tabindex="-1">
    <h3>
      "Sketch" <small class="kept">"{yard.kept.lines.size} of {most_lines} lines"</small>
      if not yard.kept.lines.is_empty() {
        <button class="ghost small" on.click={yard.rub_all_out()}>
          <Icon name={icons.eraser}/>"Rub out the sketch"
        </button>
      }
    </h3>
    <div class="chips">
      if yard.kept.lines.is_empty() {
        <p class="muted">"Keep lines in chalk, and try a shape before you spell it."</p>
      }
      for line in yard.kept.lines key line.name() {
        <Entry line={line}><KeptLine line={line}/></Entry>
      }
    </div>
  </section>
}

view KeptLine(line: Line) {
  live is_open = yard.open_lines.has(line)

  fn mark(event: PointerEvent) {
    if not @is_open { return }
    draft.mark_along(line)

    // On a phone, the keyboard would cover the pile.
    if not event.touch { Window.focus("word") }
    Window.scroll_into_view("scene")
  }

  <span class="entry" class.spelled={not @is_open}>
    <button
      class="plain"
      aria-label={if @is_open { "Spell {line.name()}" } else { "{line.name()} is spelled" }}
      aria-disabled={not @is_open}
      on.click={mark(event)}
    >
      if not @is_open { <Icon name={icons.check}/> }
      {line.name()}
    </button>
    <button class="plain" aria-label="Rub out {line.name()}" on.click={yard.rub_out(line)}>
      <Icon name={icons.x}/>
    </button>
  </span>
}
