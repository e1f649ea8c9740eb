// Where a trainee takes a drill.
import ../../src/desk
import ./layout { Shell }
import ./progress { Progress }
import ./studio { Studio }

view DeskScreen(id: Text) at "/drills/{id}" in Shell {
  live sitting = await Server.desk.my_sitting(id)

  <title>"Drill: {@sitting.details.title}"</title>
  <header>
    <h1><span class="drill-tag">"Drill"</span>" {@sitting.details.title}"</h1>
    <Progress
      saved={@sitting.rounds.count(round => round.answers is not none)}
      total={@sitting.bulletin_count}
    />
  </header>
  <Studio
    sitting={@sitting}
    draft_name="summary"
    on.open={await Server.desk.open_bulletin(id, value)}
    on.save={await Server.desk.save_summary(id, value.number, value.answers)}
  />
}
