import ./cases { arm_german, arm_polish, gripper_polish, mark_of }

test "the question lists each lost mark under its manual and reason" {
  lost: List<Loss> = [
    Loss { mark: arm_german, reason: :changed_numbers("Arm 1") },
    Loss { mark: gripper_polish, reason: :no_manual },
    Loss { mark: arm_polish, reason: :no_language },
    Loss { mark: mark_of("Arm", "French"), reason: :changed_numbers("Arm 1") },
  ]
  expect about_correcting(Carried { lost }).detail.split_text("\n\n").list() == [
    "Arm in German and French: the numbers in Arm 1 have changed.",
    "Arm in Polish: these files have no such language.",
    "Gripper in Polish: these files have no such manual to translate.",
  ]
}
