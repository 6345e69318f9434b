// The two files of the owner's cases.

pub const next_csv = """
  Manual,Id,Source
  Arm,1,Tighten the bolts to 30 Nm.
  Gripper,1,Wipe the lens with a dry cloth.
  Arm,2,Wipe the lens with a dry cloth.
  Arm,3,"Stop the arm, then open the door."
  Gripper,2,Keep a gap of 5 mm.
  Gripper,3,Wipe the lens with a soft cloth.
  """

pub const last_csv = """
  Manual,Id,Source,German,Polish
  Arm,1,Tighten the bolts to 25 Nm.,Die Schrauben mit 25 Nm anziehen.,
  Arm,3,"Stop the arm, then open the door.","Den Arm anhalten, dann die Tür öffnen.",
  Gripper,2,Keep a gap of 8 mm.,,
  Cart,7,Keep a gap of 5 mm.,5 mm Abstand halten.,
  """

pub const nothing_in_german = "Manual,Id,Source,German"

pub fn copies(count: Size, source: Str) -> Text {
  "Manual,Id,Source\n" + List.filled_by(count, at => "Arm,{at + 1},{source}\n").join("")
}

pub const japanese_csv =
  "\u{feff}source,Notes,ID,manual\r\n 𠮷田製の治具を使う。 ,check,A-1,本体\r\n,,,\r\n"
    + "\"電源を切る。\r\n扉を開ける。\",,A-2,本体\r\n"
