// Where editors read a drill, and write it while it's a draft.
import ../../src/manuscripts { Manuscript }
import ../../src/proofreading { Remark }
import ./answer_key { AnswerKey }
import ./bulletin_list { DraftBulletins, PublishedBulletins }
import ./details_forms { EditDetailsDialog }
import ./drill_header { DrillHeader }
import ./facts_card { FactsCard }
import ./layout { Shell }
import ./questions_card { QuestionsCard }

view ScriptScreen(id: Text) at "/drills/{id}/script" in Shell {
  live manuscript = await Server.manuscripts.one(id)
  live is_draft = @manuscript.status is :draft

  <DrillHeader manuscript={@manuscript} page={:script}/>
  <div class="workbench">
    <div class="stack">
      if @is_draft { <Remarks remarks={@manuscript.remarks}/> }
      <BriefingCard manuscript={@manuscript}/>
      <FactsCard drill_id={id} facts={@manuscript.facts} is_draft={@is_draft}/>
    </div>
    <div class="stack">
      if not @manuscript.questions.is_empty() {
        <QuestionsCard drill_id={id} questions={@manuscript.questions}/>
      }
      if @is_draft {
        <DraftBulletins manuscript={@manuscript}/>
      } else {
        <PublishedBulletins manuscript={@manuscript}/>
      }
    </div>
  </div>
  if not @manuscript.facts.is_empty() and not @manuscript.bulletins.is_empty() {
    <AnswerKey manuscript={@manuscript}/>
  }
}

view BriefingCard(manuscript: Manuscript) {
  live details = manuscript.details
  var is_editing = false

  if @is_editing {
    <EditDetailsDialog
      id={manuscript.version.id}
      details={@details}
      on.close={@is_editing = false}
    />
  }
  <div class="card stack">
    <div class="row">
      <h2>"Briefing"</h2>
      if manuscript.status is :draft {
        <button class="small end" on.click={@is_editing = true}>"Edit details"</button>
      }
    </div>
    if not @details.briefing.is_blank() { <p class="briefing">{@details.briefing}</p> }
    <p class="muted">
      match @details.feedback {
        :at_the_end => "Trainees see their marks at the end."
        :after_each_summary => "Trainees see their marks after each summary."
      }
    </p>
  </div>
}

view Remarks(remarks: [Remark]) {
  live open_count = remarks.count(remark => remark.weight is :question)

  if remarks.is_empty() {
    <p class="alert success">"This drill is ready to publish."</p>
  }
  if @open_count > 0 {
    <p class="alert danger">
      "Answer {@open_count.with_noun("question", "questions")} about reworded values before you publish."
    </p>
  }
  for at, remark in remarks.filter(it => it.weight is not :question) key at {
    <p
      class="alert"
      class.danger={remark.weight is :problem}
      class.warning={remark.weight is :advice}
    >
      {remark.text}
    </p>
  }
}
