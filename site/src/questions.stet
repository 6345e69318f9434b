// The wording of each question that the page asks before it gives something up.
import widgets/dialog
import ./correction { Carried }
import ./lost_marks { Loss, Reason }
import ./new_wording { NewWording }
import ./release { Language, Manual, names_of }
import ./shelf { Loaded }

// `yes` is the label of the button that agrees.
pub data Question { title: Text, detail: Text, yes: Text = "Discard" }

pub fn Question.ask(self) -> Bool {
  await dialog.confirm(@title, detail: @detail, accept: @yes, is_destructive: true)
}

pub fn about_leaving(seed: Int) -> Question {
  Question {
    title: "Discard release {seed}?",
    detail: "You've marked some of it as translated, and you can't come back to it.",
  }
}

pub fn about_discarding(loaded: Loaded) -> Question {
  var losses = List<Text>()
  if not loaded.finished.is_empty() {
    losses.push("You've marked some of it as translated, and those marks will be lost.")
  }

  if loaded.has_corrected_numbers {
    losses.push(
      "Some numbers were corrected after they were translated, and their reviews will be lost."
    )
  }

  Question { title: "Discard {loaded.name}?", detail: losses.join(" ") }
}

pub fn about_correcting(carried: Carried) -> Question {
  marks = "{carried.lost.size.with_noun("mark", "marks")} that can't be kept"
  sentences =
    carried.new_wording.size.with_noun("added or reworded sentence", "added or reworded sentences")
  detail = (lost_lines(carried.lost) + wording_lines(carried.new_wording)).join("\n\n")
  if carried.new_wording.is_empty() { return Question { title: "Discard {marks}?", detail } }
  if carried.lost.is_empty() {
    return Question {
      title: "Count {sentences} as translated?",
      detail,
      yes: "Count as translated",
    }
  }

  Question { title: "Discard {marks}, and count {sentences} as translated?", detail }
}

// A line for each manual and reason, such as "Arm in German and Polish: …".
fn lost_lines(lost: [Loss]) -> List<Text> {
  var groups = Map<(Manual, Reason), List<Language>>()
  for it in lost.sorted_by(it => Text(it.mark.manual)) {
    groups.get_or_insert((it.mark.manual, it.reason), []).push(it.mark.language)
  }

  groups.map((group, languages) => "{group.0} in {names_of(languages)}: {why(group.1)}.")
}

fn why(reason: Reason) -> Text {
  match reason {
    :no_manual => "these files have no such manual to translate"
    :no_language => "these files have no such language"
    :unreadable => "this browser can't read the loaded release back, to compare its numbers"
    :changed_numbers(sentence) => "the numbers in {sentence} have changed"
  }
}

fn wording_lines(wording: [NewWording]) -> List<Text> {
  if wording.is_empty() { return [] }
  ["This wording is in a manual that stays marked, so it won't be left to translate:"]
    + wording.map(it => "{it.sentence.name()} in {names_of(it.languages)}: {it.sentence.text}")
}
