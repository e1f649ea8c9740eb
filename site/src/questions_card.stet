// Asks an editor whether each reworded value in a draft is the same one.
import calls
import ../../src/questions { Mention, Question }
import ../../src/script { Sameness }
import ../../src/writing

pub view QuestionsCard(drill_id: Str, questions: [Question]) {
  <div class="card stack">
    <hgroup>
      <h2>"Same value, or a different one?"</h2>
      <p>"These read alike. If they're different values, only one can be current at a time."</p>
    </hgroup>
    <ul class="list">
      for question in questions
          key (question.fact.id, question.earlier.number, question.later.number) {
        <QuestionRow drill_id={drill_id} question={question}/>
      }
    </ul>
  </div>
}

view QuestionRow(drill_id: Str, question: Question) {
  live decision = calls.deciding_on(question)
  Question { fact, earlier, later, .. } = question

  <li class="question">
    <div class="texts">
      <div class="row">
        <strong>{fact.label.name}</strong>
        if question.sameness is none { <span class="badge warning">"Choose one"</span> }
      </div>
      <MentionLine mention={earlier}/>
      <MentionLine mention={later}/>
    </div>
    <div
      class="segmented"
      role="group"
      aria-label="{fact.label.name}, in bulletins {earlier.number} and {later.number}"
    >
      for sameness in Sameness.all key sameness {
        <button
          aria-pressed={question.sameness == sameness}
          on.click={await Server.writing.choose(drill_id, @decision.seen, sameness)}
        >
          match sameness {
            :same => "Same value"
            :different => "Different value"
          }
        </button>
      }
    </div>
  </li>
}

view MentionLine(mention: Mention) {
  <p class="mention"><span class="muted">"Bulletin {mention.number}: "</span>"“{mention.value}”"</p>
}
