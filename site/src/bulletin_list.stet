// A script's bulletins. In a draft they can be added, edited, removed and dragged into order.
import calls
import icons { Icon }
import extra/sortable { Sortable }
import widgets/dialog
import ../../src/manuscripts { Manuscript }
import ../../src/script { Bulletin }
import ../../src/writing
import ./answer_key { Statements }
import ./bulletin_forms { EditBulletinDialog, NewBulletinDialog }
import ./wires { WireCard }

pub view PublishedBulletins(manuscript: Manuscript) {
  for at, bulletin in manuscript.bulletins {
    <WireCard number={at + 1} wire={bulletin.content.wire}>
      <footer><Statements manuscript={manuscript} position={at}/></footer>
    </WireCard>
  }
}

pub view DraftBulletins(manuscript: Manuscript) {
  live in_order = with_pending_moves(manuscript.bulletins)
  var is_adding = false
  var editing_id: Text? = none

  if manuscript.bulletins.is_empty() {
    <div class="empty">
      <h2>"No bulletins yet"</h2>
      <p>"Start with one that sets a few facts, and let later ones correct or withdraw them."</p>
    </div>
  } else {
    <Sortable
      items={@in_order}
      id={bulletin => bulletin.id}
      name={bulletin => bulletin.content.wire.source}
      label="Bulletins"
      class="drafts"
      by_handle_only
      on.move={Server.writing.move_bulletin(manuscript.version.id, value.id, value.before)}
    >
      view row(bulletin) {
        <DraftBulletin
          manuscript={manuscript}
          bulletin={bulletin}
          on.edit={@editing_id = bulletin.id}
        />
      }
    </Sortable>
  }
  <button class="add" on.click={@is_adding = true}><Icon name={icons.plus}/>"Add bulletin"</button>

  if @is_adding {
    <NewBulletinDialog manuscript={manuscript} on.close={@is_adding = false}/>
  }
  if manuscript.bulletins.find_where(bulletin => @editing_id == bulletin.id) is some(at) {
    <EditBulletinDialog
      manuscript={manuscript}
      bulletin={manuscript.bulletins[at]}
      position={at}
      on.close={@editing_id = none}
    />
  }
}

// Keeps a dropped bulletin in its new place while the move is being saved.
fn with_pending_moves(saved: [Bulletin]) -> List<Bulletin> {
  var bulletins: List<Bulletin> = saved
  for call in Server.writing.move_bulletin.pending {
    from = bulletins.find_where(it => it.id == call.args.bulletin_id) else continue
    moved = bulletins.remove(from)
    to = bulletins.find_where(it => call.args.before == it.id) else bulletins.size
    bulletins.insert(to, moved)
  }

  bulletins
}

view DraftBulletin(manuscript: Manuscript, bulletin: Bulletin, on.edit) {
  live decision = calls.deciding_on(bulletin)

  fn remove() {
    if await dialog.confirm("Remove this bulletin?", accept: "Remove it", is_destructive: true) {
      await Server.writing.remove_bulletin(manuscript.version.id, @decision.seen)
    }
  }

  at = manuscript.bulletins.find_where(it => it.id == bulletin.id) else return

  <WireCard number={at + 1} wire={bulletin.content.wire}>
    <footer>
      <Statements manuscript={manuscript} position={at}/>
      <div class="buttons">
        <button class="small" aria-label="Edit bulletin {at + 1}" on.click={on.edit()}>
          "Edit"
        </button>
        <button class="ghost small" aria-label="Remove bulletin {at + 1}" on.click={await remove()}>
          "Remove"
        </button>
      </div>
    </footer>
  </WireCard>
}
