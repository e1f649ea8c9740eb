// The drills that a trainee can take, or has taken.
import icons { Icon }
import ../../src/desk { Assignment }
import ./progress { Progress }

pub view TraineeHome() {
  live assignments = Server.desk.assignments()

  <header>
    <hgroup>
      <h1>"Your drills"</h1>
      <p>"Read each bulletin, go on air, and find out which of your facts had been replaced."</p>
    </hgroup>
  </header>

  all = @assignments else return

  if all.is_empty() {
    <div class="empty">
      <Icon name={icons.radio_tower}/>
      <h2>"The wires are quiet"</h2>
      <p>"A drill will appear here as soon as an editor publishes one."</p>
    </div>
  }
  <ul class="drill-cards">
    for assignment in all { <AssignmentCard assignment={assignment}/> }
  </ul>
}

view AssignmentCard(assignment: Assignment) {
  live is_over = assignment.stage is :finished | :closed
  live verb = if @is_over { "Review" } else if assignment.is_started { "Continue" } else { "Start" }

  <li class="card drill-card">
    <p class="row">
      <span class="drill-tag">"Drill"</span>
      if assignment.stage is :finished { <span class="badge success">"Finished"</span> }
      if assignment.stage is :closed { <span class="badge">"Closed"</span> }
    </p>
    <h2>{assignment.details.title}</h2>
    <p class="briefing muted">{assignment.details.briefing}</p>
    <Progress saved={assignment.summary_count} total={assignment.bulletin_count}/>
    <a
      class="button"
      class.primary={not @is_over}
      href="/drills/{assignment.id}"
      aria-label="{@verb} {assignment.details.title}"
    >
      {@verb}
    </a>
  </li>
}
