// The forms for a drill's title, briefing and feedback.
import drafts
import editing { Draft }
import router
import widgets/dialog
import ../../src/drill { Details }
import ../../src/drills
import ./layout { DialogButtons, Field }

pub view NewDrillDialog(on.close) {
  var draft = Draft<Details>.blank().preset((edit new) => new.feedback.set(:at_the_end))

  <dialog.AlertDialog aria-label="Create a drill" on.close={on.close()}>
    <form
      edits={edit @draft}
      key="new"
      on.submit={
        id = await Server.drills.create(form)
        form.reset()
        router.push("/drills/{id}/script")
      }
    >
      <h2>"Create a drill"</h2>
      <DetailsFields details={edit @draft}/>
      <drafts.Autosave name="new drill"/>
      <DialogButtons save_label="Create draft" on.close={on.close()}/>
    </form>
  </dialog.AlertDialog>
}

pub view EditDetailsDialog(id: Str, details: Details, on.close) {
  var draft = Draft.of(details)

  <dialog.AlertDialog aria-label="Drill details" on.close={on.close()}>
    <form
      edits={edit @draft}
      key={id}
      on.submit={
        await Server.drills.describe(id, form)
        on.close()
      }
    >
      <h2>"Drill details"</h2>
      <DetailsFields details={edit @draft}/>
      <drafts.Autosave name="details"/>
      <DialogButtons save_label="Save details" on.close={on.close()}/>
    </form>
  </dialog.AlertDialog>
}

view DetailsFields(edit details: Draft<Details>) {
  <Field label="Title" value={edit @details.title} required autofocus/>
  <label>
    "Briefing"
    <textarea
      rows="3"
      placeholder="Set the scene. Trainees read this before the first bulletin."
      value={edit @details.briefing}
    ></textarea>
  </label>
  <label>
    "Trainees see their marks"
    <select value={edit @details.feedback}>
      <option value="at_the_end">"At the end, to see how long old facts linger"</option>
      <option value="after_each_summary">"After each summary, to coach them as they go"</option>
    </select>
  </label>
}
