// The list of the beams that are laid, from which they can be taken down.
import icons { Icon }
import ./pointing { Entry }
import ./undoing { UndoButtons }
import ./yard

pub view BeamList() {
  <section class="shelf" aria-label="The beams" tabindex="-1">
    <h3>
      "Beams" <small class="used">{yard.laid.letters_used().with_noun("letter", "letters")}</small>
      <small class="par"><Icon name={icons.award}/>"Ribbon: {yard.plan.par} or fewer"</small>
    </h3>
    <div class="chips">
      if yard.laid.beams.is_empty() {
        <p class="muted">"None yet. A stone is a good place to start."</p>
      }
      for beam in yard.laid.beams key beam.text() {
        <Entry line={beam.line}>
          <button
            class="plain wooden offcut"
            aria-label="Take down {beam.text()}"
            on.click={yard.take_down(beam)}
          >
            {beam.word}<Icon name={icons.x}/>
          </button>
        </Entry>
      }
    </div>
    <div class="chips tools">
      <UndoButtons/>
      <button
        class="ghost small"
        disabled={yard.laid.beams.is_empty()}
        on.click={yard.take_all_down()}
      >
        <Icon name={icons.axe}/>"Take all down"
      </button>
    </div>
  </section>
}
