// Where an editor tries a drill before trainees do.
import calls
import ../../src/manuscripts
import ../../src/rehearsal
import ../../src/run { Answer }
import ./drill_header { DrillHeader }
import ./layout { Shell }
import ./studio { Studio }

view RehearsalScreen(id: Text) at "/drills/{id}/rehearsal" in Shell {
  live manuscript = await Server.manuscripts.one(id)

  <DrillHeader manuscript={@manuscript} page={:rehearsal}/>
  if @manuscript.remarks.first_where(remark => remark.weight is :problem) is some(problem) {
    <div class="empty"><h2>"Not ready to rehearse"</h2><p>{problem.text}</p></div>
  } else {
    // A change to the script starts the rehearsal over.
    <Rehearsal key={@manuscript.version.revision} id={id}/>
  }
}

view Rehearsal(id: Text) {
  var opened = 0
  var summaries = List<List<Answer>>()
  live latest = Server.rehearsal.sitting_after(id, @opened, @summaries)
  live shown = calls.keep_previous(@latest)

  <div class="row">
    <p class="muted">"This is what a trainee sees. Nothing here is saved or counted."</p>
    if @opened > 0 {
      <button class="small end" on.click={(@opened, @summaries) = (0, [])}>"Start over"</button>
    }
  </div>
  if @shown.value is some(sitting) {
    <Studio
      sitting={sitting}
      on.open={if value == @summaries.size + 1 { @opened = value }}
      on.save={if @summaries.size < @opened { @summaries.push(value.answers) }}
    />
  }
}
