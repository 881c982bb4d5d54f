// The bar along the top: which dish is open, and what can be done to the menu as a whole.
import icons { Icon }
import widgets/tabs { Tabs }
import ../workspace

pub view Toolbar() {
  <header class="top">
    <h1><Icon name={icons.pizza}/>"Menu Option Rule Builder"</h1>
    <DishTabs/>
    <div class="tools">
      <button
        class="ghost icon"
        aria-label="Undo"
        data-tip="Undo"
        disabled={not workspace.can_undo}
        on.click={workspace.go_back()}
      >
        <Icon name={icons.undo_2}/>
      </button>
      <button
        class="ghost icon"
        aria-label="Redo"
        data-tip="Redo"
        disabled={not workspace.can_redo}
        on.click={workspace.go_forward()}
      >
        <Icon name={icons.redo_2}/>
      </button>
    </div>
  </header>
}

view DishTabs() {
  <Tabs
    id="dishes"
    class="dish-tabs"
    aria-label="Dishes"
    items={List.filled_by(workspace.dishes.size, at => at)}
    selected={workspace.position}
    on.select={workspace.open(value)}
  >
    view label(at) { {workspace.dishes.get(at)?.name else ""} }
  </Tabs>
}
