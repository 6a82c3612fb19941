import ./words { Name }

fn signature(by: Name) -> Signature { Signature { number: 1, by, at: Moment.epoch() } }

fn note(by: Name, text: Str = "A reason") -> Note { Note { text, signed: signature(by) } }

const just_performed = Attempt {
  id: AttemptId { step: 1, round: 1 },
  observation: :inspection(true),
  verdict: :passed,
  performed: signature("ann"),
  witness: :awaited,
}

const fully_signed = Attempt {
  ..just_performed,
  witness: :disputed(note("bob")),
  explanation: note("ann"),
  continued: note("quinn"),
  retest: note("rita"),
}

expect fully_signed.extends(just_performed)
expect fully_signed.extends(fully_signed)

test "what was performed can't be changed" {
  changed = each(
    Attempt { ..just_performed, id: AttemptId { step: 1, round: 2 } },
    Attempt { ..just_performed, observation: :inspection(false) },
    Attempt { ..just_performed, verdict: :failed },
    Attempt { ..just_performed, performed: signature("bob") },
  )
  expect not changed.extends(just_performed)
}

test "a dispute can't be withdrawn, reworded or overruled" {
  witness = each(
    Witness.awaited,
    Witness.not_needed,
    Witness.disputed(note("bob", "Another reason")),
    Witness.confirmed(signature("bob")),
  )
  expect not Attempt { ..fully_signed, witness }.extends(fully_signed)
}

test "an explanation or a ruling can't be removed, reworded or put in another name" {
  for_name: Name? = each(none, some("mallory"))
  other = for_name.map(name => note(name))
  changed = each(
    Attempt { ..fully_signed, explanation: other },
    Attempt { ..fully_signed, continued: other },
    Attempt { ..fully_signed, retest: other },
    Attempt { ..fully_signed, explanation: note("ann", "Another reason") },
    Attempt { ..fully_signed, continued: note("quinn", "Another reason") },
    Attempt { ..fully_signed, retest: note("rita", "Another reason") },
  )
  expect not changed.extends(fully_signed)
}
