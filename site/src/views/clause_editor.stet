// The dialog in which a clause is written. It shows what the clause would do before it's saved.
import icons { Icon }
import text_search
import widgets/combobox { MultiSelect }
import widgets/dialog { AlertDialog }
import ../clause_draft { Draft, Kind, effects }
import ../rules/dish { Clause, Dish }
import ../rules/editing { Edit, edited }
import ../rules/order { OptionId }
import ../rules/report { Report }
import ../wording
import ../workspace

type Reading = ready(Clause) | unfinished(advice: Text)

fn reading_of(draft: Draft, dish: Dish) -> Reading {
  :ready(draft.clause(dish) catch problem { return :unfinished(problem.advice) })
}

// `position` is that of the clause to change, or none for a new one.
pub view ClauseEditor(dish: Dish, findings: Report, position: Size?, on.close) {
  var draft = if position is some(at) { Draft.from_clause(dish.clauses[at]) } else { Draft {} }
  live reading = reading_of(@draft, dish)
  live title = if position is none { "New clause" } else { "Edit clause" }

  fn edit_for(clause: Clause) -> Edit {
    if position is some(at) { :replace_clause(at, clause) } else { :add_clause(clause) }
  }

  fn save() {
    :ready(clause) = @reading else return
    workspace.change(edit_for(clause))
    on.close()
  }

  <AlertDialog class="editor" aria-label={@title} on.close={on.close()}>
    <h2>{@title}</h2>
    <form on.submit={save()}>
      <OptionPicker
        label="Each of these options"
        dish={dish}
        ids={edit @draft.subjects}
        left_out={[]}
      />
      <div class="segmented" role="group" aria-label="Kind of clause">
        for kind in Kind.all {
          <button type="button" aria-pressed={@draft.kind == kind} on.click={@draft.kind = kind}>
            {kind.label}
          </button>
        }
      </div>
      if @draft.kind == :limit {
        <LimitFields dish={dish} draft={edit @draft}/>
      } else {
        label = if @draft.kind == :one_of { "At least one of these" } else { "Any of these" }
        <OptionPicker
          label={label}
          dish={dish}
          ids={edit @draft.others}
          left_out={@draft.subjects}
        />
      }
      <div class="preview" role="status">
        match @reading {
          :unfinished(advice) => <p class="muted">{advice}</p>
          :ready(clause) => <Preview
            clause={clause}
            dish={edited(dish, edit_for(clause))}
            before={findings}
          />
        }
      </div>
      <footer>
        <button type="button" on.click={on.close()}>"Cancel"</button>
        <button class="primary" disabled={@reading is not :ready(_)}>"Save clause"</button>
      </footer>
    </form>
  </AlertDialog>
}

view OptionPicker(label: Str, dish: Dish, edit ids: List<OptionId>, left_out: List<OptionId>) {
  var search = ""
  live offered = dish.options().map(option => option.id).filter(id => not left_out.has(id))
  live matches =
    @offered.map(id => entry(dish, id)).filter(found => text_search.contains(found.label, @search))

  // Enter here mustn't save the clause without the option that was being typed.
  <div class="picker" on.keydown.enter={event.prevent_default()}>
    <span aria-hidden="true">{label}</span>
    <MultiSelect
      aria-label={label}
      placeholder="Type to find an option"
      chosen={@ids.map(id => entry(dish, id))}
      options={@matches}
      on.search={@search = value}
      on.change={@ids = value.filter_map(chosen => OptionId.of(try chosen.value.to_int()))}
    />
  </div>
}

fn entry(dish: Dish, id: OptionId) -> combobox.Option {
  combobox.Option { value: "{id}", label: wording.option_name(dish, id) }
}

view LimitFields(dish: Dish, edit draft: Draft) {
  <div class="limits">
    <label>
      "Group"
      <select value={edit @draft.group}>
        <option value="">"Choose…"</option>
        for group in dish.groups { <option value="{group.id}">{group.name}</option> }
      </select>
    </label>
    <label>"At least" <input inputmode="numeric" value={edit @draft.least}/></label>
    <label>"At most" <input inputmode="numeric" value={edit @draft.most}/></label>
  </div>
}

// Here `dish` already has the clause.
view Preview(clause: Clause, dish: Dish, before: Report) {
  live after = report.report(dish)

  <p class="sentence">{wording.clause_text(dish, clause)}</p>
  if not clause.is_on {
    <p class="muted">"This clause is switched off, so it changes nothing yet."</p>
  }
  for at, effect in effects(dish, before, @after) key at {
    <p class="effect" class.harmful={effect.is_harmful}>
      <Icon name={if effect.is_harmful { icons.triangle_alert } else { icons.check }}/>{effect.text}
    </p>
  }
}
