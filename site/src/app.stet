import ./frame { Frame }
import ./plans { Plan }
import ./scene { Scene }

view Page() {
  live frame = Frame.of(plans.pile_for(:woodshed), Plan.woodshed.head_start())

  <div class="page light">
    <header><h1>"Raise a Barn of Words"</h1></header>
    <main><Scene plan={:woodshed} frame={@frame}/></main>
  </div>
}
