// Where an editor tries a drill before trainees do.
import calls
import page
import ../../src/manuscripts
import ../../src/rehearsal
import ../../src/run { Answer }
import ../../src/script { Fact }
import ./drill_header { DrillHeader }
import ./layout { Shell }
import ./studio { Studio }

// `UnsavedTyping`, in layout.stet, knows this screen by the end of its address.
view RehearsalScreen(id: Text) at "/drills/{id}/rehearsal" in Shell {
  live manuscript = await Server.manuscripts.one(id)
  var restarts = 0

  <DrillHeader manuscript={@manuscript} page={:rehearsal}/>
  if @manuscript.remarks.first_where(remark => remark.weight is :problem) is some(problem) {
    <div class="empty"><h2>"Not ready to rehearse"</h2><p>{problem.text}</p></div>
  } else {
    // A change to the script starts the rehearsal over.
    <Rehearsal
      key={(@manuscript.version.revision, @restarts)}
      id={id}
      facts={@manuscript.facts}
      on.start_over={@restarts += 1}
    />
  }
}

view Rehearsal(id: Text, facts: [Fact], on.start_over) {
  // No other rehearsal has this name, in any tab, so none is given what's typed in this one.
  var draft_name = "rehearsal {page.uuid()}"
  var opened = 0
  var summaries = List<List<Answer>>()
  live latest = Server.rehearsal.sitting_after(id, @opened, @summaries)
  live shown = calls.keep_previous(@latest)

  <div class="row">
    <p class="muted">"This is what a trainee sees. Nothing here is saved or counted."</p>
    if @opened > 0 {
      <button class="small end" on.click={on.start_over()}>"Start over"</button>
    }
  </div>

  // The sitting may hear of a change to the facts first, and its form has answers for the old ones.
  if @shown.value is some(sitting) and sitting.facts == facts {
    <Studio
      sitting={sitting}
      draft_name={@draft_name}
      on.open={if value == @summaries.size + 1 { @opened = value }}
      on.save={if @summaries.size < @opened { @summaries.push(value.answers) }}
    />
  }
}
