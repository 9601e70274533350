// Trading a tile with a neighbor: the button, and choosing a tile to give and a letter to get.
import icons { Icon }
import widgets/dialog
import ./draft
import ./piles { Capital }
import ./yard

const alphabet: List<Capital> = List.filled_by(26, index => Capital('A' + index))

// The trade shares the pile's heading, since a phone has no room for another row.
pub view TradeHeading(children: view()) {
  var is_trading = false

  // Another tab may make the trade first, or go to another building.
  task close_when_outdated {
    restart on yard.pile

    @is_trading = false
  }

  fn trade_or_trade_back() {
    if yard.pile.trade is none { @is_trading = true } else { draft.trade_back() }
  }

  <h3>
    children()
    if yard.pile.trade is some(trade) {
      <small class="deal">"Traded {Char(trade.given)} for {Char(trade.got)}"</small>
    }
    // It's one button for both, so that it keeps the focus.
    <button class="small" on.click={trade_or_trade_back()}>
      if yard.pile.trade is none {
        <Icon name={icons.arrow_left_right}/>"Trade a tile"
      } else {
        "Trade back"
      }
    </button>
  </h3>
  if @is_trading { <TradeDialog on.close={@is_trading = false}/> }
}

view TradeDialog(on.close) {
  var given: Capital? = none
  var got: Capital? = none
  var was_tried = false

  live spare = alphabet.filter(letter => yard.laid.left(letter) > 0)
  live objection: Text? = match (@given, @got) {
    (some(tile), some(letter)) => yard.pile.objection(tile, letter, yard.laid)
    (none, _) if @was_tried => "Choose a tile to give first."
    (_, none) if @was_tried => "Choose a letter to get first."
    else => none
  }

  fn trade() {
    @was_tried = true
    if @objection is none and (@given, @got) is (some(tile), some(letter)) {
      yard.trade(tile, letter)
      on.close()
    }
  }

  <dialog.Dialog class="trade" aria-label="Trade with a neighbor" on.close={on.close()}>
    <h2>"Trade with a neighbor"</h2>
    <form on.submit={trade()}>
      <Letters name="Give" letters={@spare} chosen={edit @given}>
        "Give a tile that's left in the pile"
      </Letters>
      <Letters name="Get" letters={alphabet} chosen={edit @got}>"Get any other letter"</Letters>
      <p role="status" class.danger={@objection is not none}>
        match (@objection, @given, @got) {
          (some(reason), _, _) => "{reason}"
          (none, some(tile), some(letter)) => "{Char(tile)} for {Char(letter)}. Is it a deal?"
          else => "Each building has one trade."
        }
      </p>
      <footer>
        <button type="button" on.click={on.close()}>"Never mind"</button>
        <button class="primary"><Icon name={icons.arrow_left_right}/>"Trade"</button>
      </footer>
    </form>
  </dialog.Dialog>
}

view Letters(name: HtmlName, letters: [Capital], edit chosen: Capital?, children: view()) {
  fn choose_by_key(event: KeyEvent) {
    if event.ctrl or event.meta or event.alt { return }
    letter = letters.first_where(it => "{Char(it)}" == event.key.upper_ascii()) else return
    @chosen = letter
    Window.focus("{name}-{letter}")
  }

  <fieldset on.keydown={choose_by_key(event)}>
    <legend>children()</legend>
    <div class="letters">
      for letter in letters {
        <label>
          <input
            type="radio"
            id="{name}-{letter}"
            name={name}
            aria-label="{name} {Char(letter)}"
            checked={@chosen == letter}
            on.change={@chosen = letter}
          />
          "{Char(letter)}"
        </label>
      }
    </div>
    if letters.is_empty() {
      <p class="muted">"Every tile is in a beam. Take one down first."</p>
    }
  </fieldset>
}
