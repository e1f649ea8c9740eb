// The facts that each summary asks for, and the forms that change them.
import calls
import editing { Draft }
import icons { Icon }
import widgets/dialog
import ../../src/script { Fact }
import ../../src/writing

pub view FactsCard(drill_id: Str, facts: [Fact], is_draft: Bool) {
  <div class="card stack">
    <hgroup><h2>"Facts"</h2><p>"Each is a field of the on-air summary."</p></hgroup>
    <ul class="list">
      for fact in facts {
        <FactRow drill_id={drill_id} fact={fact} is_draft={is_draft}/>
      }
    </ul>
    if is_draft { <NewFactForm drill_id={drill_id}/> }
  </div>
}

view FactRow(drill_id: Str, fact: Fact, is_draft: Bool) {
  live decision = calls.deciding_on(fact)
  live name = fact.label.name
  var is_editing = false

  fn remove() {
    detail = "The values that the bulletins give it will go too."
    if await dialog.confirm(
      "Remove {@name}?",
      detail: detail,
      accept: "Remove it",
      is_destructive: true,
    ) {
      await Server.writing.remove_fact(drill_id, @decision.seen)
    }
  }

  <li tabindex="-1">
    if @is_editing {
      <FactEditor drill_id={drill_id} fact={fact} on.close={@is_editing = false}/>
    } else {
      <div class="fact-name">
        {@name}
        if not fact.label.unit.is_blank() { <span class="muted">" ({fact.label.unit})"</span> }
      </div>
      if is_draft {
        <button class="ghost icon small" aria-label="Edit {@name}" on.click={@is_editing = true}>
          <Icon name={icons.pencil}/>
        </button>
        <button class="ghost icon small" aria-label="Remove {@name}" on.click={await remove()}>
          <Icon name={icons.x}/>
        </button>
      }
    }
  </li>
}

view NewFactForm(drill_id: Str) {
  <form
    on.submit={
      _ = await Server.writing.add_fact(drill_id, form)
      form.reset()
    }
  >
    <div>
      <input name="name" aria-label="New fact" placeholder="New fact" required autocomplete="off"/>
    </div>
    <div>
      <input name="unit" aria-label="New fact's unit" placeholder="Unit" autocomplete="off"/>
    </div>
    <footer><button>"Add fact"</button></footer>
  </form>
}

view FactEditor(drill_id: Str, fact: Fact, on.close) {
  var draft = Draft.of(fact.label)

  <form
    edits={edit @draft}
    key={fact.id}
    on.submit={
      await Server.writing.update_fact(drill_id, fact.id, form)
      on.close()
    }
  >
    <div><input aria-label="Name" value={edit @draft.name} required autofocus/></div>
    <div><input aria-label="Unit" placeholder="Unit" value={edit @draft.unit}/></div>
    <footer>
      <button type="button" class="ghost" on.click={on.close()}>"Cancel"</button>
      <button>"Save fact"</button>
    </footer>
  </form>
}
