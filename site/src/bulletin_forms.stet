// The dialogs that add a bulletin and edit one.
import drafts
import editing { Draft }
import icons { Icon }
import widgets/dialog
import ../../src/manuscripts { Manuscript }
import ../../src/script { Bulletin, Content, Label, Statement }
import ../../src/writing
import ./layout { DialogButtons, Field }
import ./values { with_unit }

pub view NewBulletinDialog(manuscript: Manuscript, on.close) {
  live position = manuscript.bulletins.size
  var draft = Draft<Content>.blank()

  <dialog.AlertDialog aria-label="New bulletin" class="roomy" on.close={on.close()}>
    <form
      edits={edit @draft}
      key={manuscript.version.id}
      on.submit={
        _ = await Server.writing.add_bulletin(manuscript.version.id, form)
        form.reset()
        on.close()
      }
    >
      <BulletinFields content={edit @draft} manuscript={manuscript} position={@position}/>
      <drafts.Autosave name="new bulletin"/>
      <DialogButtons save_label="Save bulletin" on.close={on.close()}/>
    </form>
  </dialog.AlertDialog>
}

pub view EditBulletinDialog(manuscript: Manuscript, bulletin: Bulletin, position: Int, on.close) {
  var draft = Draft.of(bulletin.content)

  <dialog.AlertDialog aria-label="Edit a bulletin" class="roomy" on.close={on.close()}>
    <form
      edits={edit @draft}
      key={bulletin.id}
      on.submit={
        await Server.writing.update_bulletin(manuscript.version.id, bulletin.id, form)
        on.close()
      }
    >
      <BulletinFields content={edit @draft} manuscript={manuscript} position={position}/>
      <drafts.Autosave name="bulletin {bulletin.id}"/>
      <DialogButtons save_label="Save bulletin" on.close={on.close()}/>
    </form>
  </dialog.AlertDialog>
}

view BulletinFields(edit content: Draft<Content>, manuscript: Manuscript, position: Int) {
  live unmentioned = manuscript.facts.filter(fact => {
    not @content.statements.any(statement => statement.fact_id.text() == fact.id)
  })

  fn mention(fact_id: Str) {
    edit statement = @content.statements.add()
    statement.fact_id.set(fact_id)
    statement.given.switch(true)
  }

  <h2>"Bulletin {position + 1}"</h2>
  <div class="byline">
    <Field
      label="Source"
      placeholder="Who it comes from"
      value={edit @content.wire.source}
      required
      autofocus
    />
    <Field label="Time" type="time" value={edit @content.wire.time}/>
  </div>
  <label>
    "Text"
    <textarea
      rows="4"
      placeholder="What the trainee reads. Bury a correction as deep as a real wire would."
      value={edit @content.wire.body}
      required
    ></textarea>
  </label>

  <hgroup>
    <h3>"What it says about the facts"</h3>
    <p>"Summaries are marked against this. Trainees only see the text."</p>
  </hgroup>
  for at, statement in @content.statements {
    (label, before) = fact_before(manuscript, statement.fact_id.text(), position)
    <StatementFields
      statement={edit @content.statements[at]}
      label={label}
      before={before}
      on.remove={_ = @content.statements.remove(at)}
    />
  }
  <div class="row">
    for fact in @unmentioned {
      <button
        type="button"
        class="small"
        aria-label="Mention {fact.label.name}"
        on.click={mention(fact.id)}
      >
        <Icon name={icons.plus}/>{fact.label.name}
      </button>
    }
  </div>
}

// A fact's label, and the value that stands just before the bulletin at this position.
fn fact_before(manuscript: Manuscript, fact_id: Str, position: Int) -> (Label, Text?) {
  at = manuscript.facts.find_where(fact => fact.id == fact_id)
    else return (Label { name: "A removed fact" }, none)
  (manuscript.facts[at].label, manuscript.steps[at].get(position - 1)?.after)
}

view StatementFields(edit statement: Draft<Statement>, label: Label, before: Text?, on.remove) {
  live gives_value = @statement.given.is_on()

  <div class="statement">
    <div class="row">
      <strong>{label.name}</strong>
      <span class="muted">
        if before is some(value) {
          "Stands at {with_unit(value, label.unit)}"
        } else {
          "No value stands"
        }
      </span>
      <label class="end">
        <input
          type="checkbox"
          aria-label="Withdraw {label.name}"
          checked={not @gives_value}
          on.change={@statement.given.switch(not checked)}
        />
        "Withdraw"
      </label>
      <button
        type="button"
        class="ghost icon small"
        aria-label="Don't mention {label.name}"
        on.click={on.remove()}
      >
        <Icon name={icons.x}/>
      </button>
    </div>
    if @gives_value {
      <div class="values">
        <div>
          <input
            aria-label="Value of {label.name}"
            placeholder="Value"
            value={edit @statement.given.value}
            required
          />
        </div>
        <div>
          <input
            aria-label="Other wordings of {label.name}"
            placeholder="Other wordings to accept; split by semicolons"
            value={edit @statement.given.alternatives}
          />
        </div>
      </div>
    }
  </div>
}
