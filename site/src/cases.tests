// Files and marks that are small enough to work out by hand.
import ./progress { Mark }
import ./release { Language, Manual }

pub const next_csv = """
  Manual,Id,Source
  Arm,1,Tighten the bolts to 30 Nm.
  Gripper,1,Wipe the lens with a dry cloth.
  Arm,2,Wipe the lens with a dry cloth.
  Arm,3,"Stop the arm, then open the door."
  Gripper,2,Keep a gap of 5 mm.
  Gripper,3,Wipe the lens with a soft cloth.
  """

pub const last_csv = """
  Manual,Id,Source,German,Polish
  Arm,1,Tighten the bolts to 25 Nm.,Die Schrauben mit 25 Nm anziehen.,
  Arm,3,"Stop the arm, then open the door.","Den Arm anhalten, dann die Tür öffnen.",
  Gripper,2,Keep a gap of 8 mm.,,
  Cart,7,Keep a gap of 5 mm.,5 mm Abstand halten.,
  """

pub const at_25_nm = next_csv.replace("30 Nm", "25 Nm")

pub fn rows_of(manual: Str) -> Text {
  next_csv.lines().filter(it => it.starts_with(manual)).map(it => "\n{it}").join("")
}

pub const nothing_in_german = "Manual,Id,Source,German"

pub fn copies(count: Size, source: Str) -> Text {
  "Manual,Id,Source\n" + List.filled_by(count, at => "Arm,{at + 1},{source}\n").join("")
}

pub const japanese_csv =
  "\u{feff}source,Notes,ID,manual\r\n 𠮷田製の治具を使う。 ,check,A-1,本体\r\n,,,\r\n"
    + "\"電源を切る。\r\n扉を開ける。\",,A-2,本体\r\n"

pub fn mark_of(manual: Str, language: Str) -> Mark {
  Mark { manual: Manual(manual), language: Language(language) }
}

pub const arm_german = mark_of("Arm", "German")
pub const arm_polish = mark_of("Arm", "Polish")
pub const gripper_polish = mark_of("Gripper", "Polish")
pub const three_marks: List<Mark> = [arm_german, arm_polish, gripper_polish]
