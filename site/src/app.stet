// Builds the choice and pricing rules of a dish, and checks them as they change.
import widgets/dialog
import widgets/tabs
import widgets/toasts { ToastList }
import widgets/tooltips { Tooltips }
import ./rules/dish { Dish }
import ./rules/report
import ./undo_keys
import ./unreadable
import ./views/clauses { Clauses }
import ./views/groups { Groups }
import ./views/price_check { PriceCheck }
import ./views/toolbar { Toolbar }
import ./views/trial_form { TrialForm }
import ./views/verdict { Verdict }
import ./workspace

// Nothing calls either of these without a yes.
claim before workspace.remove_open_dish() { dialog.confirm returned true }
claim before unreadable.discard(_) { dialog.confirm returned true }

table Part    | label: Str {
  choices     | "Choices"
  clauses     | "Clauses"
  price_check | "Price check"
}

var part = Part.choices

view Page() {
  <div class="app" on.keydown={undo_keys.press(event)}>
    <Toolbar/>
    <main>
      for text in unreadable.texts { <UnreadableMenu text={text}/> }
      if workspace.open_dish is some(open) {
        <tabs.Panel id="dishes"><Workbench key={workspace.sitting} dish={open}/></tabs.Panel>
      } else {
        <p class="empty">
          "The menu is empty. Use New dish to start one, or to bring back a sample."
        </p>
      }
    </main>
    <dialog.ConfirmDialog/>
    <ToastList/>
    <Tooltips/>
  </div>
}

view UnreadableMenu(text: Text) {
  <div class="alert warning unreadable" role="alert">
    <p>"A menu that was saved in this browser couldn't be read. You can download it as it was."</p>
    <div class="row">
      <button class="small" on.click={unreadable.download(text)}>"Download"</button>
      <button class="small" on.click={unreadable.ask_to_discard(text)}>"Discard"</button>
    </div>
  </div>
}

view Workbench(dish: Dish) {
  live findings = report.report(dish)

  <div class="workbench">
    <div class="builder">
      <Verdict dish={dish} report={@findings}/>
      <button class="to-trial" on.click={workspace.go_to_trial()}>"Go to the trial order"</button>
      <tabs.Tabs
        id="parts"
        aria-label="Parts of the dish"
        items={Part.all}
        selected={@part}
        on.select={@part = value}
      >
        view label(shown) {
          {shown.label}
          if shown == :clauses { " " <span class="badge">"{dish.clauses.size}"</span> }
        }
      </tabs.Tabs>
      <tabs.Panel id="parts">
        match @part {
          :choices => <Groups dish={dish} dead={@findings.dead_ids()}/>
          :clauses => <Clauses dish={dish} findings={@findings}/>
          :price_check => <PriceCheck dish={dish} findings={@findings}/>
        }
      </tabs.Panel>
    </div>
    <TrialForm dish={dish} start={@findings.start}/>
  </div>
}
