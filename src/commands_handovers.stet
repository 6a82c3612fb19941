// When a run may change hands, for the claims in commands.stet. `was` is the run before the
// request.
part of commands

spec fn changes_hands_as_asked(
  run: Run,
  was: Run,
  action: Action,
  person: Person,
  people: People,
  signed: Signature,
) -> Bool {
  :hand_over(name, text) = action else return run.handovers == was.handovers
  is_allowed = (was.is_held_by(signed.by) or person.role is :quality)
    and not was.is_complete()
    and was.aborted is none
    and people.lists_tester(name)
  is_allowed
    and if was.is_held_by(name) {
      run.handovers == was.handovers
    } else {
      run.handovers.size == was.handovers.size + 1
        and run.handovers.last() is some(added)
        and added.to == name
        and added.reason == Note { text, signed }
    }
}
