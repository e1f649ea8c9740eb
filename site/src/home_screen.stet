// The first screen, which lists the drills.
import ../../src/account
import ./editor_home { EditorHome }
import ./layout { Shell }
import ./trainee_home { TraineeHome }

view HomeScreen() at "/" in Shell {
  live is_editor = await Server.account.is_editor()

  <title>"Drills"</title>
  if @is_editor { <EditorHome/> } else { <TraineeHome/> }
}
