// How far someone has got through a drill.

pub view Progress(saved: Int, total: Int) {
  <div class="progress">
    <div class="ticks" aria-hidden="true">
      for at in 0..total { <span class.done={at < saved}></span> }
    </div>
    <small class="muted">"{saved} of {total.with_noun("summary", "summaries")} saved"</small>
  </div>
}
