// A drill's results, for everyone together and for one trainee. Both follow summaries as they come.
import ../../share/tally { Tally }
import ../../src/manuscripts { Manuscript }
import ../../src/results { Results }
import ./corrections_table { CorrectionsTable }
import ./debrief { Debrief }
import ./drill_header { DrillHeader }
import ./fact_grid { FactGrid }
import ./figures { average_lingering_text, times_faced }
import ./layout { Shell }
import ./progress { Progress }
import ./squares { Square }
import ./trainee_names { with_email }
import ./trainees_table { TraineesTable }

view ResultsScreen(id: Text) at "/drills/{id}/results" in Shell {
  live manuscript = await Server.manuscripts.one(id)
  live found = await Server.results.of_drill(id)
  live bulletin_count = @manuscript.bulletins.size

  <DrillHeader manuscript={@manuscript} page={:results}/>
  if @found.trainees.is_empty() {
    <div class="empty">
      <h2>"Nobody has started this drill"</h2>
      <p>
        "Trainees find it in their list while it's open. Their summaries will show here as they're saved."
      </p>
    </div>
    return
  }

  <Headlines found={@found} bulletin_count={@bulletin_count}/>
  <div class="alert" class.warning={@found.needing_ruling > 0}>
    <a href="/drills/{id}/wordings">
      "{@found.needing_ruling.with_noun("wording needs", "wordings need")} a ruling"
    </a>
  </div>
  <section>
    <hgroup>
      <h2>"Which corrections get overlooked"</h2>
      <p>
        "A correction is overlooked if the summary straight after it has an old value, and fumbled if the field is missing or never reported. A + means that the old value is still on air."
      </p>
    </hgroup>
    <CorrectionsTable drill_id={id} results={@found.corrections}/>
  </section>
  <Spread manuscript={@manuscript} tallies={@found.tallies}/>
  <section>
    <hgroup><h2>"Trainees"</h2><p>"Choose a name to replay their summaries."</p></hgroup>
    <TraineesTable drill_id={id} trainees={@found.trainees} bulletin_count={@bulletin_count}/>
  </section>
}

view Headlines(found: Results, bulletin_count: Int) {
  live oversights = found.corrections.flat_map(it => copy it.oversights)
  live trainees = found.trainees

  <dl class="stats">
    <div>
      <dt>"Trainees finished"</dt>
      <dd>"{@trainees.count(it => it.summary_count == bulletin_count)} of {@trainees.size}"</dd>
    </div>
    <div>
      <dt>"Fields that were current"</dt>
      <dd>"{@trainees.sum(it => it.tally.current)} of {@trainees.sum(it => it.tally.total())}"</dd>
    </div>
    <div>
      <dt>"Corrections overlooked"</dt>
      <dd>"{@oversights.size} of {found.corrections.sum(times_faced)}"</dd>
    </div>
    <div>
      <dt>"An old fact lingers on average"</dt>
      <dd>{average_lingering_text(@oversights)}</dd>
    </div>
  </dl>
}

view Spread(manuscript: Manuscript, tallies: [List<Tally>]) {
  live squares = List.filled_by(tallies.size, fact => {
    steps = manuscript.steps[fact]
    List.filled_by(steps.size, at => Square.tallied(tallies[fact][at], steps[at]))
  })

  <section>
    <hgroup>
      <h2>"Where old facts linger"</h2>
      <p>"Everyone's summaries together. A thick edge marks a correction or a withdrawal."</p>
    </hgroup>
    <FactGrid label="Where old facts linger" facts={manuscript.facts} squares={@squares}/>
  </section>
}

view TraineeScreen(id: Text, trainee_id: Text) at "/drills/{id}/results/{trainee_id}" in Shell {
  live report = await Server.results.of_trainee(id, trainee_id)
  live sitting = @report.sitting
  live name = with_email(@report.name, @report.email)

  <title>"{@name}: {@sitting.details.title}"</title>
  <header>
    <hgroup>
      <h1>{@name}</h1>
      <p>
        <span class="drill-tag">"Drill"</span>" "
        <a href="/drills/{id}/results">"All results for {@sitting.details.title}"</a>
      </p>
    </hgroup>
    <Progress
      saved={@sitting.rounds.count(round => round.answers is not none)}
      total={@sitting.bulletin_count}
    />
  </header>
  <Debrief sitting={@sitting}/>
}
