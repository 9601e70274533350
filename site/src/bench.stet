// The workbench, where words are spelled from the pile.
import icons { Icon }
import ./draft
import ./grid { Line }
import ./pointing { Entry }
import ./sketch { most_lines }
import ./spelling
import ./suggestions { Suggestions }
import ./trading { TradeDialog }
import ./yard

var wants_suggestions = false

pub view Bench() {
  <section aria-label="The next beam">
    <WordField/>
    <Guidance/>
  </section>
  <Pile/>
  <SketchList/>
  <BeamList/>
}

fn lay() {
  if draft.lay() { Window.focus("grid") }
}

fn lay_word(word: Str) {
  draft.spell(word)
  lay()
}

fn keep() {
  if draft.keep() { Window.focus("grid") }
}

view WordField() {
  live pattern = if draft.line is some(line) { spelling.pattern(yard.laid, line) } else { "" }

  <form on.submit={lay()}>
    <input
      id="word"
      aria-label="Word"
      placeholder={@pattern}
      maxlength="12"
      autocomplete="off"
      autocapitalize="characters"
      spellcheck="false"
      value={draft.typed}
      on.input={draft.spell(value)}
    />
    <button
      type="button"
      class="icon"
      aria-label="Take back a letter"
      disabled={draft.typed.is_empty()}
      on.click={draft.take_back_letter()}
    >
      <Icon name={icons.delete}/>
    </button>
    <button><Icon name={icons.hammer}/>"Lay beam"</button>
  </form>
}

view Guidance() {
  <div class="guidance">
    <p role="status" class.danger={draft.objection is not none}>
      match (draft.objection, draft.mark) {
        (some(objection), _) => "{objection}"
        (
          none,
          :clear,
        ) => "Drag on the grid to mark a beam: level, upright or diagonal, and 3 to 7 squares long."
        (none, :started(_)) => "Now pick the beam's other end."
        (
          none,
          :drawn(_, line),
        ) => "{line.size} letters, {line.direction.label}. Type the word, or pick tiles."
      }
    </p>
    if draft.line is some(line) {
      <button class="small keep" on.click={keep()}>
        <Icon name={icons.pencil}/>"Keep this line"
      </button>
      <div class="chips hints" class.asked={@wants_suggestions} aria-live="polite">
        if @wants_suggestions {
          <Suggestions line={line} on.pick={lay_word(value)}/>
        }
        <button class="link" on.click={@wants_suggestions = not @wants_suggestions}>
          if @wants_suggestions { "No more hints" } else { "Ask a neighbor for a word" }
        </button>
      </div>
    }
  </div>
}

view Pile() {
  var is_trading = false

  live letters = yard.laid.pile

  // Another tab may make the trade first, or go to another building.
  task close_when_outdated {
    restart on yard.pile

    @is_trading = false
  }

  fn trade_or_trade_back() {
    if yard.pile.trade is none { @is_trading = true } else { draft.trade_back() }
  }

  <section aria-label="The pile">
    <h3 class="pile-heading">
      "The pile"
      <small class="left">
        "{@letters.size - yard.laid.letters_used()} of {@letters.size} left"
      </small>
      if yard.pile.trade is some(trade) {
        <small class="deal">"Traded {Char(trade.given)} for {Char(trade.got)}"</small>
      }
      // It's one button for both, so that it keeps the focus.
      <button class="small" on.click={trade_or_trade_back()}>
        if yard.pile.trade is none {
          <Icon name={icons.arrow_left_right}/>"Trade a tile"
        } else {
          "Trade back"
        }
      </button>
    </h3>
    if @is_trading { <TradeDialog on.close={@is_trading = false}/> }
    <div class="pile">
      for index, letter in @letters.bytes key index {
        alike_before = @letters.bytes[..index].count(other => other == letter)
        is_used = alike_before >= yard.laid.left(letter)
        is_new = yard.pile.is_new(index)
        <button
          class="plain tile"
          class.traded={is_new}
          aria-label={if is_new { "{Char(letter)}, from the trade" } else { none }}
          class.picked={not is_used and alike_before < draft.tiles.count(other => other == letter)}
          disabled={is_used}
          tabindex="-1"
          on.mousedown.prevent={}
          on.click={draft.add_tile(letter)}
        >
          "{Char(letter)}"
          if is_new { <Icon name={icons.arrow_left_right}/> }
        </button>
      }
    </div>
  </section>
}

view SketchList() {
  <section aria-label="The sketch" tabindex="-1">
    <h3>
      "Sketch" <small class="kept">"{yard.kept.lines.size} of {most_lines} lines"</small>
      if not yard.kept.lines.is_empty() {
        <button class="ghost small" on.click={yard.rub_all_out()}>
          <Icon name={icons.eraser}/>"Rub out the sketch"
        </button>
      }
    </h3>
    <div class="chips">
      if yard.kept.lines.is_empty() {
        <p class="muted">"Keep lines in chalk, and try a shape before you spell it."</p>
      }
      for line in yard.kept.lines key line.name() {
        <Entry line={line}><KeptLine line={line}/></Entry>
      }
    </div>
  </section>
}

view KeptLine(line: Line) {
  live is_open = yard.open_lines.has(line)

  fn mark(event: PointerEvent) {
    if not @is_open { return }
    draft.mark_along(line)

    // On a phone, the keyboard would cover the pile.
    if not event.touch { Window.focus("word") }
    Window.scroll_into_view("scene")
  }

  <span class="entry" class.spelled={not @is_open}>
    <button
      class="plain"
      aria-label={if @is_open { "Spell {line.name()}" } else { "{line.name()} is spelled" }}
      aria-disabled={not @is_open}
      on.click={mark(event)}
    >
      if not @is_open { <Icon name={icons.check}/> }
      {line.name()}
    </button>
    <button class="plain" aria-label="Rub out {line.name()}" on.click={yard.rub_out(line)}>
      <Icon name={icons.x}/>
    </button>
  </span>
}

view BeamList() {
  <section aria-label="The beams" tabindex="-1">
    <h3>
      "Beams" <small class="used">{yard.laid.letters_used().with_noun("letter", "letters")}</small>
      <small class="par"><Icon name={icons.award}/>"Ribbon: {yard.plan.par} or fewer"</small>
    </h3>
    <div class="chips">
      if yard.laid.beams.is_empty() {
        <p class="muted">"None yet. A stone is a good place to start."</p>
      }
      for beam in yard.laid.beams key beam.text() {
        <Entry line={beam.line}>
          <button
            class="plain offcut"
            aria-label="Take down {beam.text()}"
            on.click={yard.take_down(beam)}
          >
            {beam.word}<Icon name={icons.x}/>
          </button>
        </Entry>
      }
    </div>
    <div class="chips tools">
      <button class="ghost small" disabled={not yard.can_undo} on.click={yard.undo()}>
        <Icon name={icons.undo_2}/>"Undo"
      </button>
      <button class="ghost small" disabled={not yard.can_redo} on.click={yard.redo()}>
        <Icon name={icons.redo_2}/>"Redo"
      </button>
      <button
        class="ghost small"
        disabled={yard.laid.beams.is_empty()}
        on.click={yard.take_all_down()}
      >
        <Icon name={icons.axe}/>"Take all down"
      </button>
    </div>
  </section>
}
