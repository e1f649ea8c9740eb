// Every drill, as an editor sees them.
import icons { Icon }
import router
import ../../src/drill { Status }
import ../../src/drills { ListedDrill }
import ./details_forms { NewDrillDialog }

pub view EditorHome() {
  live listed = Server.drills.list()
  var is_creating = false

  <header>
    <hgroup>
      <h1>"Drills"</h1>
      <p>"Write the bulletins, and see which corrections get past your trainees."</p>
    </hgroup>
    <button
      on.click={
        id = await Server.drills.add_sample()
        router.push("/drills/{id}/script")
      }
    >
      "Add the sample drill"
    </button>
    <button class="primary" on.click={@is_creating = true}>
      <Icon name={icons.plus}/>"New drill"
    </button>
  </header>
  if @is_creating { <NewDrillDialog on.close={@is_creating = false}/> }

  all = @listed else return

  if all.is_empty() {
    <div class="empty">
      <Icon name={icons.radio_tower}/>
      <h2>"No drills yet"</h2>
      <p>"A drill is a series of invented bulletins that set, correct and withdraw facts."</p>
    </div>
  }
  <ul class="drill-cards">
    for one in all { <DrillCard listed={one}/> }
  </ul>
}

view DrillCard(listed: ListedDrill) {
  live page: Text = if listed.status is :draft { "script" } else { "results" }

  <li class="card drill-card">
    <p class="row"><span class="drill-tag">"Drill"</span><StatusBadge status={listed.status}/></p>
    <h2><a href="/drills/{listed.id}/{@page}">{listed.details.title}</a></h2>
    <p class="briefing muted">{listed.details.briefing}</p>
    <p class="counts">
      {listed.bulletin_count.with_noun("bulletin", "bulletins")}
      if listed.status is not :draft { " · {listed.started} started · {listed.finished} finished" }
    </p>
    <small class="muted">"By {listed.author}"</small>
  </li>
}

pub view StatusBadge(status: Status) {
  match status {
    :draft => <span class="badge warning">"Draft"</span>
    :open => <span class="badge success">"Open"</span>
    :closed => <span class="badge">"Closed"</span>
  }
}
