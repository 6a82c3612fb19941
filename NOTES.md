# Notes

## Open questions about the spec
None.

## Rules that must always hold
1. A reading from an instrument past its calibration date never counts as evidence.
2. A reading passes only if it's within the limits even when the instrument is off by its whole uncertainty. Nothing is rounded.
3. Nothing that was signed is changed or removed, so every attempt keeps the name of the person who made it.
4. No retest, correction, revocation, revision or withdrawal erases or hides a failure.
5. The witness for a step is never the person who performed it, and a step that needs a witness doesn't count without one.
6. A pass that's waiting for its witness is never set aside by its own engineer, whether that's the one who made it or the one who has the run now.
7. Steps are performed in the written order, and after a failure nothing more is performed in that run until someone else, from quality, has ruled on it.
8. A run has one engineer at a time, and only they enter its steps. Handing it over changes no report.
9. A requirement is reported as passed only if every step that verifies it has valid passing evidence, and every failure has been answered by an approved retest.
10. Once an entry of its certificate shows that a pass was read late, or could be outside the limits, it counts again only when its own figures are entered again. A revoked pass never does.
11. A plan's requirement is accepted only on a full sample, each unit enrolled before it was tested for it, with no more failed units than allowed.
12. An approval never stands for evidence other than what was signed for, and nobody approves their own testing.
13. What the server has confirmed is still there after a crash or a power failure.

## Other rules
These are the ones that neither SPEC.md nor README.md gives.

### Readings
- A reading from an expired, revoked or too coarse instrument is refused, and isn't recorded. One that was taken in time still counts after the due date, and after a different certificate has been entered.
- A calibration is good through the whole of its due date, in UTC, so a lab east of UTC should enter the day before. A reading isn't refused because the clock is behind the last signature.
- An uncertainty is an absolute amount. Units of measure have to match exactly, and are never converted.
- Limits include their ends. A number is from -1e9 to 1e9 with at most 9 places, and one with more is refused. Trailing zeros aren't kept.

### Certificates and procedures
- Sending the current procedure, or the entry that's in force, again changes nothing. Sending an entry that only corrects twice makes two entries.
- An entry only corrects even if the certificate in force has expired, and the entry that its reply names as corrected may have been revoked.
- A certificate that was entered with the wrong instrument, unit of measure or text can't be corrected, and has to be revoked.
- In an earlier build's data, an entry that came into force then isn't turned into one that only corrects. A revocation there reaches every entry made by then, even their passes that were read after it.
- A later revision has the same step whatever its limits or kind, and whatever revisions came between. What only an earlier revision verified doesn't carry forward.

### Witnesses, rulings and handovers
- A failure counts at once, without its witness. A failure of a setup step stops the run like any other.
- Someone who may not witness, rule or abort because the work is their own gets `own_work`. A run's engineer who is from quality gets that for a ruling, whatever attempt they name. Otherwise any other refusal comes first.
- Once a run has been aborted, its waiting pass can't be confirmed or disputed. Until then it still waits, even if its own engineer, being from quality, revokes or corrects its calibration or revises its procedure.
- Whoever is handed a run isn't asked first, and needn't be signed in. If they've witnessed or ruled in it, their signatures still count, and they may perform a retest that they approved.
- `HANDOVER` to a name that isn't listed gets `no_person`, whatever its length or letters, and even if it's the run's own engineer's. A name with a control character gets `syntax`.
- The lines that say who should witness or rule don't name an earlier engineer who made the attempt, though that person is refused too.

### Records and traces
- A pass that's revoked, and doesn't hold under a correction either, has both lines, with the revocation's first. A failure never has a `calibration corrected` line.
- `TRACE` says that a step `has evidence` if it has any, even when a later failure of it still needs a retest. It lists a failed setup even if its retest passed, and whether or not the later attempt is evidence.

### Plans
- `WITHDRAW` of a unit that isn't registered gets `not_enrolled`.
- A withdrawn unit's failure counts even if it came after the withdrawal. Its passes can only answer its failures, and an approval isn't signed for them.
- Witnessing, ruling, planning or enrolling doesn't make a unit someone's own work. If it becomes so after they've approved its plan, that alone doesn't lapse the approval.
- A plan that's already approved may be approved again, which uses one of its 100 approvals.

### People and connections
- Commands and ids may be in either case, and ids are shown in upper case. People's names have to be in lower case, or the server won't start.
- A person may have several tokens, but only one role. The server won't start if they have none or two of 0, 1 and 2, and a token that's listed with any other number can't sign in.
- A connection is closed if its first line isn't a good `SIGNIN`, if a line or a procedure is too long, if a line takes over a minute to arrive, or after 8 idle hours. Its runs stay open.

### Sizes
- A text has up to 1,000 bytes, and an id 64. A procedure has up to 2,000 lines and 200 steps, a step 20 requirements, and a run 1,000 attempts. A plan has up to 1,000 enrolments, counting withdrawn ones.
- The server holds 1,000 plans, 10,000 requirements, 10,000 revisions, and 100,000 each of units, calibrations and runs, if its memory allows. A run has its own copy of its procedure, so a finished one of 50 short steps takes about 50 KB, and one of the largest procedure takes 600 KB from its start.
