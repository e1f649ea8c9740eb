import ./marking { Marker }
import ./notepad { Class, trainee_count }
import ./run { Answer }
import ./script { magnitudes }

fn outcomes(values: [Text], answers: [Answer]) -> List<Outcome> {
  written = magnitudes(values)
  marks = Marker(written).mark_all(answers.map(answer => List.filled(1, answer)))
  faced(written, marks).map(it => it.outcome)
}

fn dropped_after(bulletins: Int) -> Outcome {
  :overlooked(Lingering { bulletins, is_still_on_air: false })
}

fn kept_for(bulletins: Int) -> Outcome {
  :overlooked(Lingering { bulletins, is_still_on_air: true })
}

test "setting or repeating a value isn't a correction, but withdrawing it is" {
  found = all_in(magnitudes(["5.8", "5.8", "6.1", "x", "6.3"]))
  expect found.map(it => "{it.number}: {it.before} to {it.after else "nothing"}")
    == ["3: 5.8 to 6.1", "4: 6.1 to nothing"]
}

test "an old fact lingers from the correction's bulletin until it's dropped" {
  values: List<Text> = ["5.8", "6.1", "", ""]
  expect outcomes(values, ["5.8"]).is_empty()
  expect outcomes(values, ["5.8", "6.1"]) == [:caught]
  expect outcomes(values, ["5.8", each("", "1.6")]) == [:fumbled]
  expect outcomes(values, ["5.8", "5.8", "5.80", each("6.1", "")]) == [dropped_after(2)]
  expect outcomes(values, ["5.8", "5.8", "5.8", "5.8"]) == [kept_for(3)]
}

test "an old fact goes on lingering through a second correction" {
  expect outcomes(["5.8", "6.1", "x", ""], ["5.8", "5.8", "5.8", ""])
    == [dropped_after(2), dropped_after(1)]
}

test "someone who is always a bulletin behind keeps each old fact for one" {
  expect outcomes(["5.8", "6.1", "6.3"], ["5.8", "5.8", "6.1"]) == [dropped_after(1), kept_for(1)]
}

test "going back to an old fact doesn't undo a catch, or add to how long it lingered" {
  expect outcomes(["5.8", "6.1", ""], ["5.8", "6.1", "5.8"]) == [:caught]
  expect outcomes(["5.8", "6.1", "", ""], ["5.8", "5.8", "6.1", "5.8"]) == [dropped_after(1)]
}

test "the corrections, marks and lingering agree with a notepad's" (class: Class) {
  written = class.script()
  expect all_in(written) == class.corrections()
  marker = Marker(written, class.rulings())
  for who in 0..trainee_count {
    marks = marker.mark_all(class.summaries(who))
    expect marks == class.marks(who)
    expect marker.find_early(marks) == class.early(who, written.bulletins.size)
    expect faced(written, marks) == class.faced(who)
  }
}
