import ./cases { last_csv, next_csv }
import ./loading { read_release }
import ./release { Language, Manual }

fn mark_of(manual: Str, language: Str) -> Mark {
  Mark { manual: Manual(manual), language: Language(language) }
}

const arm_german = mark_of("Arm", "German")
const arm_polish = mark_of("Arm", "Polish")
const gripper_polish = mark_of("Gripper", "Polish")
const three_marks: List<Mark> = [arm_german, arm_polish, gripper_polish]

// What becomes of marks on the owner's two files.
fn corrected_to(next: Str, last: Str, finished: [Mark] = three_marks) -> Carried {
  carry_over(finished, read_release(next, last))
}

test "marks are kept whatever the order of rows and columns, and new names get none" {
  next = "Source,Id,Manual\nGo.,1,Cart\nKeep a gap of 5 mm.,2,Gripper\nWipe the lens.,2,Arm"
  expect corrected_to(next, "Polish,French,Source,Id,Manual,German")
    == Carried { kept: three_marks, lost: [] }
}

test "a mark is lost with its manual or its language, whose names are compared exactly" {
  expect corrected_to(next_csv.replace("Gripper", "gripper"), last_csv.replace("German", "german"))
    == Carried {
      kept: [arm_polish],
      lost: [
        Loss { mark: arm_german, reason: :no_language },
        Loss { mark: gripper_polish, reason: :no_manual },
      ],
    }
}

test "a manual that only the last release names has gone" {
  next = next_csv.lines().filter(it => not it.starts_with("Arm")).join("\n")
  expect corrected_to(next, last_csv).kept == [gripper_polish]
}
