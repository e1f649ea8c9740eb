// A drill in progress, with the bulletins on one side and the on-air summary on the other.
import icons { Icon }
import ../../src/sitting { Round, Sitting }
import ./debrief { Debrief }
import ./summaries { Entry, SavedSummary, SummaryForm }
import ./wires { DrillTape, WireCard }

pub view Studio(sitting: Sitting, draft_name: Str, on.open: Int, on.save: Entry) {
  if sitting.stage is :finished | :closed and not sitting.rounds.is_empty() {
    <p class="sign-off" tabindex="-1" autofocus>
      if sitting.stage is :closed {
        "An editor has closed this drill. Here's how you did up to then."
      } else {
        "That was the last bulletin. Here's how your summaries held up."
      }
    </p>
    <Debrief sitting={sitting}/>
  } else if sitting.rounds.last() is some(round) {
    <div class="side-by-side">
      <div class="stack">
        if sitting.stage is :between_bulletins {
          <Incoming number={round.number + 1} on.open={await on.open(value)}/>
        }
        // Each new bulletin takes the focus, so that it's scrolled to and read out.
        <div key={round.number} tabindex="-1" autofocus={sitting.stage is :writing}>
          <WireCard number={round.number} wire={round.wire}/>
        </div>
        <EarlierBulletins rounds={sitting.rounds[..round.number - 1]}/>
      </div>
      if sitting.stage is :writing {
        <SummaryForm
          key={round.number}
          sitting={sitting}
          number={round.number}
          draft_name={draft_name}
          on.save={await on.save(value)}
        />
      } else {
        <SavedSummary facts={sitting.facts} round={round}/>
      }
    </div>
  } else {
    <Briefing sitting={sitting} on.start={await on.open(1)}/>
  }
}

view Briefing(sitting: Sitting, on.start) {
  <div class="card opening">
    <DrillTape/>
    <div class="stack">
      if not sitting.details.briefing.is_blank() {
        <p class="briefing">{sitting.details.briefing}</p>
      }
      <h2>"How it works"</h2>
      <ol>
        <li>
          "You'll open {sitting.bulletin_count.with_noun("bulletin", "bulletins")}, one at a time. Any of them may set, correct or withdraw a fact, and the latest word stands."
        </li>
        <li>
          "After each, bring your on-air summary up to date. Give just the value in each field, and leave it blank if there's none to report."
        </li>
        <li>
          "Saving a summary releases the next bulletin. Like a broadcast, it can't be taken back."
        </li>
        <li>
          match sitting.details.feedback {
            :at_the_end => "You'll see your marks at the end."
            :after_each_summary => "You'll see your marks after each summary."
          }
          " Editors see them too."
        </li>
      </ol>
      if sitting.stage is :closed {
        <p class="alert">"An editor has closed this drill."</p>
      } else {
        <button class="primary" on.click={await on.start()}>"Open bulletin 1"</button>
      }
    </div>
  </div>
}

// This is far from where Save will appear, so that a double click can't save an unread summary.
view Incoming(number: Int, on.open: Int) {
  <div class="incoming row">
    <Icon name={icons.radio_tower}/>
    <strong role="status">"Your summary is saved, and another bulletin is in."</strong>
    <button class="primary end" autofocus on.click={await on.open(number)}>
      "Open bulletin {number}"
    </button>
  </div>
}

view EarlierBulletins(rounds: [Round]) {
  if rounds.is_empty() { return }
  <details>
    <summary>"Earlier bulletins ({rounds.size})"</summary>
    <div class="stack">
      for round in rounds.reversed() { <WireCard number={round.number} wire={round.wire}/> }
    </div>
  </details>
}
