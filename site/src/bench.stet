// The workbench, where words are spelled from the pile.
import icons { Icon }
import ./draft
import ./spelling
import ./suggestions { Suggestions }
import ./trading { TradeHeading }
import ./yard

var wants_suggestions = false

pub view Bench() {
  <section aria-label="The next beam">
    <WordField/>
    <Guidance/>
  </section>
  <Pile/>
}

fn lay() {
  if draft.lay() { Window.focus("grid") }
}

fn lay_word(word: Str) {
  draft.spell(word)
  lay()
}

fn keep() {
  if draft.keep() { Window.focus("grid") }
}

view WordField() {
  live pattern = if draft.line is some(line) { spelling.pattern(yard.laid, line) } else { "" }

  <form on.submit={lay()}>
    <input
      id="word"
      aria-label="Word"
      placeholder={@pattern}
      maxlength="12"
      autocomplete="off"
      autocapitalize="characters"
      spellcheck="false"
      value={draft.typed}
      on.input={draft.spell(value)}
    />
    <button
      type="button"
      class="icon"
      aria-label="Take back a letter"
      disabled={draft.typed.is_empty()}
      on.click={draft.take_back_letter()}
    >
      <Icon name={icons.delete}/>
    </button>
    <button><Icon name={icons.hammer}/>"Lay beam"</button>
  </form>
}

view Guidance() {
  <div class="guidance">
    <p role="status" class.danger={draft.objection is not none}>
      match (draft.objection, draft.mark) {
        (some(objection), _) => "{objection}"
        (
          none,
          :clear,
        ) => "Drag on the grid to mark a beam: level, upright or diagonal, and 3 to 7 squares long."
        (none, :started(_)) => "Now pick the beam's other end."
        (
          none,
          :drawn(_, line),
        ) => "{line.size} letters, {line.direction.label}. Type the word, or pick tiles."
      }
    </p>
    if draft.line is some(line) {
      <button class="small keep" on.click={keep()}>
        <Icon name={icons.pencil}/>"Keep this line"
      </button>
      <div class="chips hints" class.asked={@wants_suggestions} aria-live="polite">
        if @wants_suggestions {
          <Suggestions line={line} on.pick={lay_word(value)}/>
        }
        <button class="link" on.click={@wants_suggestions = not @wants_suggestions}>
          if @wants_suggestions { "No more hints" } else { "Ask a neighbor for a word" }
        </button>
      </div>
    }
  </div>
}

view Pile() {
  live letters = yard.laid.pile

  <section class="shelf" aria-label="The pile">
    <TradeHeading>
      "The pile"
      <small class="left">
        "{@letters.size - yard.laid.letters_used()} of {@letters.size} left"
      </small>
    </TradeHeading>
    <div class="pile">
      for index, letter in @letters.bytes key index {
        alike_before = @letters.bytes[..index].count(other => other == letter)
        is_used = alike_before >= yard.laid.left(letter)
        is_new = yard.pile.is_new(index)
        <button
          class="plain wooden tile"
          class.traded={is_new}
          aria-label={if is_new { "{Char(letter)}, from the trade" } else { none }}
          class.picked={not is_used and alike_before < draft.tiles.count(other => other == letter)}
          disabled={is_used}
          tabindex="-1"
          on.mousedown.prevent={}
          on.click={draft.add_tile(letter)}
        >
          "{Char(letter)}"
          if is_new { <Icon name={icons.arrow_left_right}/> }
        </button>
      }
    </div>
  </section>
}
