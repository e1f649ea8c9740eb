// All the marks of one run. A trainee sees this at the end, and an editor at any time.
import widgets/tabs
import ../../share/tally { Tally }
import ../../share/verdict { Verdict }
import ../../src/corrections { Faced }
import ../../src/sitting { Sitting }
import ./fact_grid { FactGrid }
import ./squares { Square }
import ./summaries { SavedSummary }
import ./values { Revision }
import ./verdicts { OutcomeLabel, label_of }
import ./wires { WireCard }

pub view Debrief(sitting: Sitting) {
  live marks = sitting.rounds.filter_map(round => round.marks)
  live tally = Tally(@marks.flat_map(summary => summary.map(mark => mark.verdict)))
  live squares =
    List.filled_by(sitting.facts.size, fact => @marks.map(summary => Square.aired(summary[fact])))

  <dl class="stats">
    for verdict in Verdict.all key verdict {
      <div class="tally {verdict.name}">
        <dt>{label_of(verdict)}</dt>
        <dd>"{@tally.count_of(verdict)}"</dd>
      </div>
    }
  </dl>
  if not sitting.corrections.is_empty() { <Corrections faced={sitting.corrections}/> }
  if not @marks.is_empty() {
    <section>
      <hgroup>
        <h2>"What went on air"</h2><p>"Each field is judged by the bulletins up to that one."</p>
      </hgroup>
      <FactGrid label="What went on air" facts={sitting.facts} squares={@squares}/>
    </section>
  }
  <Replay sitting={sitting}/>
}

view Corrections(faced: [Faced]) {
  <section>
    <hgroup>
      <h2>"Corrections"</h2>
      <p>"{faced.count(it => it.outcome is :caught)} of {faced.size} caught at once"</p>
    </hgroup>
    <ul class="corrections">
      for at, Faced { correction, outcome } in faced key at {
        <li class="card">
          <small class="muted">"{correction.label.name}, in bulletin {correction.number}"</small>
          <Revision
            before={correction.before}
            after={correction.after else "withdrawn"}
            unit={correction.label.unit}
          />
          <OutcomeLabel outcome={outcome}/>
        </li>
      }
    </ul>
  </section>
}

view Replay(sitting: Sitting) {
  var chosen = first_slip(sitting) else 1

  <section>
    <hgroup><h2>"Replay"</h2><p>"Each bulletin, beside the summary that followed it."</p></hgroup>
    <tabs.Tabs
      id="replay"
      aria-label="Bulletins"
      items={sitting.rounds.map(round => round.number)}
      selected={@chosen}
      on.select={@chosen = value}
    >
      view label(number) { "Bulletin {number}" }
    </tabs.Tabs>
    <tabs.Panel id="replay" class="side-by-side">
      if sitting.rounds.get(@chosen - 1) is some(round) {
        <WireCard number={round.number} wire={round.wire}/>
        <SavedSummary facts={sitting.facts} round={round}/>
        if round.answers is none {
          <p class="empty">"No summary has been saved for this bulletin."</p>
        }
      }
    </tabs.Panel>
  </section>
}

fn first_slip(sitting: Sitting) -> Int? {
  sitting.rounds.first_where(
    round => round.marks is some(marks) and marks.any(mark => mark.verdict is not :current)
  )?.number
}
