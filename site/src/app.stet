// Builds the choice and pricing rules of a dish, and checks them as they change.
import icons { Icon }
import widgets/tabs
import ./rules/dish { Dish }
import ./rules/report
import ./views/trial_form { TrialForm }
import ./views/verdict { Verdict }
import ./workspace

view Page() {
  <div class="app">
    <header class="top">
      <h1><Icon name={icons.pizza}/>"Menu Option Rule Builder"</h1>
      <DishTabs/>
    </header>
    <main>
      if workspace.open_dish is some(open) {
        <tabs.Panel id="dishes"><Workbench key={workspace.position} dish={open}/></tabs.Panel>
      }
    </main>
  </div>
}

view DishTabs() {
  <tabs.Tabs
    id="dishes"
    aria-label="Dishes"
    items={List.filled_by(workspace.dishes.size, at => at)}
    selected={workspace.position}
    on.select={workspace.open(value)}
  >
    view label(at) { {workspace.dishes.get(at)?.name else ""} }
  </tabs.Tabs>
}

view Workbench(dish: Dish) {
  live findings = report.report(dish)

  <div class="workbench">
    <div class="builder">
      <Verdict dish={dish} report={@findings}/>
    </div>
    <TrialForm dish={dish}/>
  </div>
}
