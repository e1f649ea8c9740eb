// Shows an editor what each bulletin does to the facts.
import ../../src/history { Step }
import ../../src/manuscripts { Manuscript }
import ../../src/script { Label }
import ./fact_grid { FactGrid }
import ./squares { Square }
import ./values { Revision }

pub view AnswerKey(manuscript: Manuscript) {
  live squares = manuscript.steps.map(steps => steps.map(step => Square.scripted(step)))

  <section>
    <hgroup>
      <h2>"Answer key"</h2>
      <p>"What a perfect summary says after each bulletin. Trainees don't see this."</p>
    </hgroup>
    <FactGrid label="Answer key" facts={manuscript.facts} squares={@squares}/>
  </section>
}

// What the bulletin at this position states.
pub view Statements(manuscript: Manuscript, position: Int) {
  <ul class="statements">
    if manuscript.steps.all(steps => steps.get(position)?.change == :leaves) {
      <li class="muted">"Changes no fact"</li>
    }
    for at, fact in manuscript.facts {
      step = manuscript.steps[at].get(position) else continue
      if step.change is not :leaves { <StatementLine label={fact.label} step={step}/> }
    }
  </ul>
}

view StatementLine(label: Label, step: Step) {
  <li>
    match step.change {
      :sets => <span class="badge primary">"Sets"</span>
      :corrects => <span class="badge warning">"Corrects"</span>
      :withdraws | :withdraws_nothing => <span class="badge danger">"Withdraws"</span>
      :repeats | :leaves => <span class="badge">"Repeats"</span>
    }
    " {label.name}: "
    <Revision
      before={if step.change is not :repeats { step.before } else { none }}
      after={step.after}
      unit={label.unit}
    />
  </li>
}
