// The bar along the top: which dish is open, and what can be done to the menu as a whole.
import icons { Icon }
import widgets/dialog { Dialog }
import widgets/menus { Menu, MenuItem }
import widgets/tabs { Tabs }
import ../files
import ../rules/dish { Dish }
import ../samples
import ../workspace

pub view Toolbar() {
  <header class="top">
    <h1><Icon name={icons.pizza}/>"Menu Option Rule Builder"</h1>
    <DishTabs/>
    <div class="tools">
      <button
        class="ghost icon"
        aria-label="Undo"
        data-tip="Undo"
        disabled={not workspace.can_undo}
        on.click={workspace.go_back()}
      >
        <Icon name={icons.undo_2}/>
      </button>
      <button
        class="ghost icon"
        aria-label="Redo"
        data-tip="Redo"
        disabled={not workspace.can_redo}
        on.click={workspace.go_forward()}
      >
        <Icon name={icons.redo_2}/>
      </button>
      <NewDish/>
      <More/>
    </div>
  </header>
}

view DishTabs() {
  <Tabs
    id="dishes"
    class="dish-tabs"
    aria-label="Dishes"
    items={List.filled_by(workspace.dishes.size, at => at)}
    selected={workspace.position}
    on.select={workspace.open(value)}
  >
    view label(at) { {workspace.dishes.get(at)?.name else ""} }
  </Tabs>
}

view NewDish() {
  var is_importing = false

  <Menu aria-label="New dish">
    view label() {
      <Icon name={icons.plus}/><span class="wide-only">"New dish"</span>
    }
    <MenuItem on.click={workspace.add([Dish { name: "Untitled dish" }])}>"Blank dish"</MenuItem>
    if workspace.open_dish is some(open) {
      <MenuItem on.click={workspace.add([open])}>"Copy of this dish"</MenuItem>
    }
    for sample in samples.all() key sample.name {
      <MenuItem on.click={workspace.add([sample])}>"Sample: {sample.name}"</MenuItem>
    }
    <MenuItem on.click={@is_importing = true}>"From a file…"</MenuItem>
  </Menu>
  if @is_importing { <ImportDialog on.close={@is_importing = false}/> }
}

view ImportDialog(on.close) {
  <Dialog aria-label="Import dishes" on.close={on.close()}>
    <h2>"Import dishes"</h2>
    <label>
      "A menu that was exported from this page"
      <input
        type="file"
        accept=".json"
        on.change={
          for file in event.files { files.import_menu(file) }
          on.close()
        }
      />
    </label>
    <footer><button on.click={on.close()}>"Cancel"</button></footer>
  </Dialog>
}

view More() {
  <Menu aria-label="More" class="ghost icon" disabled={workspace.dishes.is_empty()}>
    view label() { <Icon name={icons.ellipsis_vertical}/> }
    <MenuItem on.click={files.export_menu()}>"Export the menu"</MenuItem>
    <MenuItem on.click={workspace.ask_to_remove_dish()}>"Remove this dish"</MenuItem>
  </Menu>
}
