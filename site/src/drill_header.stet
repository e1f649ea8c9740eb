// The top of an editor's screens for one drill, with what they can do to it as a whole.
import calls
import icons { Icon }
import router
import widgets/dialog
import widgets/menus
import widgets/toasts
import ../../src/drills
import ../../src/manuscripts { Manuscript }
import ./editor_home { StatusBadge }

pub table DrillPage | label: Str {
  script            | "Script"
  rehearsal         | "Rehearsal"
  results           | "Results"
  wordings          | "Wordings"
}

pub view DrillHeader(manuscript: Manuscript, page: DrillPage) {
  <title>"Drill: {manuscript.details.title}"</title>
  <header>
    <div class="row">
      <h1><span class="drill-tag">"Drill"</span>" {manuscript.details.title}"</h1>
      <StatusBadge status={manuscript.status}/>
    </div>
    <DrillActions manuscript={manuscript}/>
  </header>
  <nav class="pages" aria-label="This drill">
    for other in DrillPage.all key other {
      <a
        href="/drills/{manuscript.version.id}/{other.name}"
        aria-current={if other == page { "page" }}
      >
        {other.label}
      </a>
    }
  </nav>
}

view DrillActions(manuscript: Manuscript) {
  live decision = calls.deciding_on(manuscript.version)

  fn publish() {
    detail = "Every trainee will be able to start it. Once one has, it can't be changed."
    if await dialog.confirm("Publish this drill?", detail: detail, accept: "Publish it") {
      await Server.drills.set_status(@decision.seen, :open)
      toasts.show("Trainees can now start this drill.", kind: :success)
    }
  }

  fn close() {
    detail = "Trainees who haven't finished will stop where they are, and see their marks so far."
    if await dialog.confirm("Close this drill?", detail: detail, accept: "Close it") {
      await Server.drills.set_status(@decision.seen, :closed)
    }
  }

  fn duplicate() {
    id = await Server.drills.duplicate(manuscript.version.id)
    router.push("/drills/{id}/script")
  }

  fn delete() {
    if await dialog.confirm("Delete this draft?", accept: "Delete it", is_destructive: true) {
      await Server.drills.delete(@decision.seen)
      router.push("/")
    }
  }

  <div class="row end">
    match manuscript.status {
      :draft => <button class="primary" on.click={await publish()}>"Publish"</button>
      :open => <button on.click={await close()}>"Close drill"</button>
      :closed => <button on.click={await Server.drills.set_status(@decision.seen, :open)}>
        "Reopen"
      </button>
    }
    <menus.Menu aria-label="More" class="icon">
      view label() { <Icon name={icons.ellipsis}/> }
      <menus.MenuItem on.click={await duplicate()}>"Make a copy"</menus.MenuItem>
      if manuscript.status is :draft {
        <menus.MenuItem on.click={await delete()}>"Delete draft"</menus.MenuItem>
      } else if not manuscript.is_started {
        <menus.MenuItem on.click={await Server.drills.set_status(@decision.seen, :draft)}>
          "Back to draft"
        </menus.MenuItem>
      }
    </menus.Menu>
  </div>
}
