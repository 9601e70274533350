// The row of buildings to choose from, each of which is filled in once it has been raised.
import widgets/tabs
import ./drawing { path_through }
import ./plans { Plan }
import ./progress { Award }
import ./yard

table remark(award: Award) -> Str {
  :not_yet => ""
  :raised  => ", raised"
  :ribbon  => ", blue ribbon"
}

pub view PlanTabs() {
  <tabs.Tabs
    id="plans"
    aria-label="Buildings"
    items={Plan.all}
    selected={yard.plan}
    on.select={yard.choose(value)}
  >
    view label(plan) {
      <Silhouette plan={plan} award={yard.so_far.award(plan)}/>
    }
  </tabs.Tabs>
}

view Silhouette(plan: Plan, award: Award) {
  <span class="silhouette {award.name}" data-tip="{plan.title}{remark(award)}">
    <svg viewBox="-80 -80 1160 860" aria-hidden="true">
      <path class="walls" d="{path_through(plan.walls())} Z"/>
      if award == :ribbon {
        <path class="rosette" d="M 850 200 l -50 280 l 120 -70 l 120 70 l -50 -280 Z"/>
        <circle class="rosette" cx="920" cy="120" r="150"/>
      }
    </svg>
    <span class="sr-only">"{plan.title}{remark(award)}"</span>
  </span>
}
