// Where editors read a drill, and write it while it's a draft.
import ../../src/manuscripts { Manuscript }
import ../../src/proofreading { Remark }
import ./answer_key { AnswerKey, Statements }
import ./drill_header { DrillHeader }
import ./layout { Shell }
import ./wires { WireCard }

view ScriptScreen(id: Text) at "/drills/{id}/script" in Shell {
  live manuscript = await Server.manuscripts.one(id)

  <DrillHeader manuscript={@manuscript}/>
  <div class="workbench">
    <div class="stack">
      <BriefingCard manuscript={@manuscript}/>
      if @manuscript.status is :draft { <Remarks remarks={@manuscript.remarks}/> }
    </div>
    <div class="stack">
      for at, bulletin in @manuscript.bulletins {
        <WireCard number={at + 1} wire={bulletin.content.wire}>
          <Statements manuscript={@manuscript} position={at}/>
        </WireCard>
      }
    </div>
  </div>
  if not @manuscript.facts.is_empty() and not @manuscript.bulletins.is_empty() {
    <AnswerKey manuscript={@manuscript}/>
  }
}

view BriefingCard(manuscript: Manuscript) {
  live details = manuscript.details

  <div class="card stack">
    <div class="row">
      <h2>"Briefing"</h2>
    </div>
    if not @details.briefing.is_blank() { <p class="briefing">{@details.briefing}</p> }
    <p class="muted">
      match @details.feedback {
        :at_the_end => "Trainees see their marks at the end."
        :after_each_summary => "Trainees see their marks after each summary."
      }
    </p>
  </div>
}

view Remarks(remarks: [Remark]) {
  if remarks.is_empty() {
    <p class="alert success">"This drill is ready to publish."</p>
  }
  for at, remark in remarks key at {
    <p
      class="alert"
      class.danger={remark.weight is :problem}
      class.warning={remark.weight is :advice}
    >
      {remark.text}
    </p>
  }
}
