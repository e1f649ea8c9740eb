// What a FactGrid shows for one fact at one bulletin.
import ../../share/tally { Tally }
import ../../src/history { Step }
import ../../src/marking { Mark }
import ./figures { Bar }
import ./values { with_unit }
import ./verdicts { VerdictLabel }

pub type Square = scripted(Step) | aired(Mark) | tallied(Tally, Step)

pub view SquareView(square: Square, unit: Str) {
  match square {
    :scripted(step) => <KeySquare step={step} unit={unit}/>
    :aired(mark) => <MarkSquare mark={mark} unit={unit}/>
    :tallied(tally, step) => <TallySquare
      tally={tally}
      is_correction={step.change is :corrects | :withdraws}
    />
  }
}

view KeySquare(step: Step, unit: Str) {
  <div class="square {step.change.name}">
    <span>{with_unit(step.after else "—", unit)}</span>
    match step.change {
      :sets => <small>"Set"</small>
      :repeats => <small>"Repeated"</small>
      :corrects => <small>"Corrected"</small>
      :withdraws | :withdraws_nothing => <small>"Withdrawn"</small>
      :leaves => {}
    }
  </div>
}

view MarkSquare(mark: Mark, unit: Str) {
  <div class="square {mark.verdict.name}">
    <span>
      {with_unit(if mark.answer.is_blank() { "—" } else { mark.answer }, unit)}
    </span>
    <VerdictLabel verdict={mark.verdict}/>
  </div>
}

view TallySquare(tally: Tally, is_correction: Bool) {
  Tally { current, outdated, missing, never_reported } = tally

  <div class="square" class.outdated={outdated > 0} class.turning-point={is_correction}>
    if is_correction { <span class="sr-only">"Corrected here."</span> }
    if tally.total() == 0 {
      <small>"Not reached"</small>
    } else {
      if current == tally.total() { <small>"All current"</small> }
      if outdated > 0 { <small class="outdated">"{outdated} outdated"</small> }
      if missing > 0 { <small class="missing">"{missing} missing"</small> }
      if never_reported > 0 {
        <small class="never_reported">"{never_reported} never reported"</small>
      }
      <Bar
        parts={[
          ("outdated", outdated),
          ("missing", missing),
          ("never_reported", never_reported),
          ("current", current),
        ]}
        description="{current} of {tally.total()} current"
      />
    }
  </div>
}
