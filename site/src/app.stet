import widgets/tabs
import widgets/tooltips
import ./bench { Bench }
import ./draft
import ./outcome { Outcome }
import ./plan_tabs { PlanTabs }
import ./plans
import ./raising
import ./scene { Scene }
import ./yard

view Page() {
  <div class="page light" on.keydown.escape={draft.rub_out()}>
    <header>
      <h1>"Raise a Barn of Words"</h1>
      <PlanTabs/>
    </header>
    <tabs.Panel id="plans">
      <main>
        <Scene/>
        <aside>
          <hgroup>
            <h2>"The {yard.plan.title}"</h2>
            if raising.is_building { <p>{plans.advice_for(yard.plan)}</p> }
          </hgroup>
          if raising.is_building { <Bench/> }
          <Outcome/>
        </aside>
      </main>
    </tabs.Panel>
    <tooltips.Tooltips/>
  </div>
}
