# Notes

## Open questions about the spec
None.

## Rules that must always hold
1. A reading from an instrument past its calibration date never counts as evidence.
2. A reading passes only if it's within the limits even when the instrument is off by its whole uncertainty. Nothing is rounded.
3. A retest never erases a failure, and nothing that was signed is changed or removed.
4. The witness for a step is never the person who performed it, and a step that needs a witness doesn't count without one.
5. Steps are performed in the written order, and after a failure nothing more is performed until someone else, from quality, has ruled on it.
6. A requirement is reported as passed only if every step that verifies it has valid passing evidence, and every failure has been answered by an approved retest.
7. What the server has confirmed is still there after a crash or a power failure.
8. Once an entry of its certificate shows that a pass was read late, or could be outside the limits, it counts again only when its own figures are entered again. A revoked pass never does.
9. A correction changes no signed record, and removes no failure.
10. A pass that's waiting for its witness is never set aside by its own engineer, whether that's the one who made it or the one who has the run now.
11. A plan's requirement is accepted only on a full sample, each unit enrolled before it was tested for it, with no more failed units than allowed.
12. Neither a withdrawal nor a revision hides a failure.
13. An approval never stands for evidence other than what was signed for, and nobody approves their own testing.
14. A run has one engineer at a time, and only they enter its steps.
15. Every attempt keeps the name of the person who made it, and a handover changes no report.

## Other rules
- A reading from an expired, revoked or too coarse instrument is refused, and isn't recorded. One that was taken in time still counts after the due date.
- A calibration is good through the whole of its due date, in UTC, by the server's clock. A lab east of UTC whose local day starts earlier should enter the day before.
- A reading isn't refused because the clock is behind the last signature.
- An instrument has a separate calibration for each unit of measure, and the one entered last is in force, leaving out entries that only correct. A different certificate affects no earlier reading.
- An entry only corrects if its certificate's first entry came before the first entry of the certificate in force, even if that one has expired. It's listed as `replaced`, and never comes into force. Sending it twice makes two entries.
- If a revocation has left no calibration in force, any entry comes into force. An entry that was saved before there were entries that only correct keeps the effect that it had.
- A certificate's text has to match exactly, in case and in the spaces inside it, to be a correction. One that was entered with the wrong instrument, unit of measure or text has to be revoked.
- The entry that a reply says is corrected may have been revoked, and the one that stays in force may have expired.
- A revocation reaches only its own instrument, unit of measure and text. One that an earlier build saved reaches every entry made by then too, so it also takes away passes that were read afterwards under those entries.
- A pass that's revoked, and doesn't hold under a correction either, is labelled `revoked` and has both lines, with the revocation's first. A failure never has a `calibration corrected` line.
- An uncertainty is an absolute amount. Units of measure have to match exactly, and are never converted.
- Limits include their ends. A number is from -1e9 to 1e9 with at most 9 places, and one with more is refused. Trailing zeros aren't kept.
- A reading that's inside the written limits, but not the narrowed ones, is a failure. It's recorded as `marginal`, and opens a deviation like any other.
- A run's engineer is whoever it was last handed to, or else whoever started it. They aren't asked first, and needn't be signed in.
- While they have a run, its engineer can't witness or rule on any of its attempts, even an earlier engineer's. Once they've handed it on they may, apart from those that they made.
- Someone who has witnessed or ruled in a run may be handed it. Their signatures still count, and they may perform a retest that they approved.
- The lines that say who should witness or rule don't name an earlier engineer who made the attempt. That person gets `own_work`, unless another refusal applies.
- `HANDOVER` to a name that isn't listed gets `no_person`, whatever its length or letters, and even if it's the run's own engineer's. A name with a control character gets `syntax`.
- While a run waits for its witness, its engineer's `ABORT` is refused with `own_work`, even if they're from quality. So is that of someone from quality who made the pass and then handed the run over. Once someone else from quality has aborted it, the pass can't be confirmed or disputed.
- An engineer from quality may revoke or correct the calibration of their own waiting pass, or revise its procedure. The run still waits, and the witness can still dispute it.
- Every instrument is identified before the first step, and has to suit all of its slot's steps. A reading is judged by the instrument that's in its own step's slot at the time.
- A failure counts at once, without its witness. Revoking its calibration or revising its procedure doesn't remove it.
- A unit has one open run of a procedure at a time, and can't start another until quality has approved a retest of every failure in the last.
- A report is about one test unit. Each line also counts the requirement's failures on other units, so changing units hides nothing.
- A requirement passes after a failure only if quality approved the retest. The report then says `passed-on-retest`, and still counts the failure.
- A failure is answered by evidence for the same step that was taken after the approval. If its revision has been superseded, evidence for any current step of that requirement will do, even if the failed step was dropped. If that evidence stops counting, the requirement is `failed` again.
- `TRACE` says that a step `has evidence` if it has any, even when a later failure of it still needs a retest.
- A failure of a setup step stops the run like any other, but isn't in the report. `TRACE` lists it even if its retest passed, and whether or not the later attempt is evidence.
- A setup step that's given a `VERIFIES` is traced as if it always had one, so `TRACE` no longer lists it as a setup under the run's other requirements.
- Any change to a procedure is a new revision, and supersedes all of the old one's passes. Sending the current procedure or certificate again changes nothing.
- Requirements, units and plans can't be reworded or removed.
- A later revision has the same step if its `STEP` text matches exactly, at the same number, whatever its limits or kind and whatever came between. What only an earlier revision verified doesn't carry forward.
- An approval lapses if a later revision's `VERIFIES` brings in a failure on one of the plan's units.
- A unit is `tested` for a plan by what its attempts bear on when it's enrolled. A setup step, or a run with no attempts, doesn't keep it out.
- A unit is someone's own work if they started a run on it, made an attempt in one, or are its present or last engineer, whatever its procedure and however it ended. Someone who witnessed, ruled, planned or enrolled may still withdraw and approve, and so may someone who was handed a run and handed it on without an attempt.
- `WITHDRAW` of a unit that isn't registered gets `not_enrolled`.
- A withdrawn unit's failure counts even if it came after the withdrawal, and counts again whenever the unit stops being `passed-on-retest`. Its passes can only answer its failures, and an approval isn't signed for them.
- An approval lapses when there's more evidence as well as less, and stands again if things go back to exactly what was signed for. Only the latest approval can stand.
- An approval doesn't lapse just because its signer later starts or is handed a run on one of the units, but they can't approve again while it's their own work.
- A plan that's already approved may be approved again, which uses one of its 100 approvals.
- Commands and ids may be in either case, and ids are shown in upper case. People's names have to be in lower case, or the server won't start.
- A person is known by their name, so a new name is a new person.
- A person may have several tokens, but only one role. The server won't start if they have none or two of 0, 1 and 2, and a token that's listed with any other number can't sign in.
- A connection is closed if its first line isn't a good SIGNIN, if a line or a procedure is too long, if a line takes over a minute to arrive, or after 8 idle hours (a minute before signing in). Its runs stay open.
- Nobody has a quota of runs, and no run is ever removed.
- Sizes: 2,048 bytes in a line, 1,000 in a text, 64 in an id, 2,000 lines and 200 steps in a procedure, 20 requirements in a step, and 1,000 attempts and 100 handovers in a run. A plan has a sample of up to 500, 100 requirements, 1,000 enrolments (withdrawn ones too) and 100 approvals. The server holds 1,000 plans, 10,000 requirements, 10,000 revisions, and 100,000 each of units, calibrations and runs, if its memory allows. A run has its own copy of its procedure, so a finished one of 50 short steps takes about 50 KB, and one of the largest procedure takes 600 KB from its start.
