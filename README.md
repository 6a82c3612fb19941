# Witnessed Test Procedure

A medical device company has to show that each bench test was performed as it was written. This is a TCP server that leads an engineer through such a test, one step at a time, and keeps a signed record of it. It judges each reading against limits that are narrowed by the instrument's uncertainty, asks for a witness where the procedure needs one, and stops the test when something fails. Its report says which requirements have valid passing evidence, on one test unit or on a planned sample of them.

## Running it
Build the server, list the people who may use it, and start it:

    stet build
    echo "ann 1 ann-0123456789abcdef" > people
    echo "quinn 2 quinn-0123456789abcdef" >> people
    tmp/main --listen 127.0.0.1:7300 --data data --people people

Each line of the people file has a name, a role and a token. Role 0 is an auditor, who can only read. Role 1 is an engineer, who performs tests. Role 2 is quality, who sets up the lab, rules on failures, and can also do what an engineer can. The server reads the file only when it starts.

Those two tokens are only for the example. In a real lab, make each one with `openssl rand -hex 16`. The server has no TLS, so reach it from other machines through a tunnel. It keeps all of its records in the `data` folder.

## An example
Open a terminal for Quinn and another for Ann, and run `nc 127.0.0.1 7300` in each when its first line is due, since the server waits only a minute for a sign-in. Below, a line that begins with a name is what that person types after the `>`, and the other lines are the server's whole replies. Only the times will be different for you.

Quinn signs in and sets up the lab, with two requirements, a calibrated flow meter and a procedure.

    quinn> SIGNIN quinn-0123456789abcdef
           OK quinn quality
    quinn> REQUIREMENT REQ-1 The flow is within 5% of its setting
           OK
    quinn> REQUIREMENT REQ-2 The alarm is audible at 3 m
           OK
    quinn> CALIBRATE FM-7 0.5 mL/h 2099-06-30 Certificate 1182
           - New certificate, corrects nothing
           OK calibration 1
    quinn> PROCEDURE TP-1 Flow accuracy
    quinn> STEP Prime the line, and see that it has no air
    quinn>   INSPECT
    quinn> STEP Set 100 mL/h, and read the flow
    quinn>   MEASURE METER mL/h MIN 95 MAX 105
    quinn>   VERIFIES REQ-1
    quinn>   WITNESSED
    quinn> END
           OK revision 1

Ann signs in, registers a pump and starts a *run* of the procedure on it. Each reply says who should send what next.

    ann>   SIGNIN ann-0123456789abcdef
           OK ann engineer
    ann>   UNIT SN-1 Infusion pump, build 4
           OK
    ann>   START TP-1 SN-1
           - TP-1 rev 1 on SN-1, started by ann at 2027-01-07T09:30:00.125Z: Flow accuracy
           - Identify the METER.
           - ann: USE 1 METER <instrument>
           OK run 1 identify METER
    ann>   USE 1 METER FM-7
           - Step 1 of 2: Prime the line, and see that it has no air
           - ann: CHECK 1 1 PASS|FAIL
           OK run 1 perform 1
    ann>   CHECK 1 1 PASS
           - 1.1 passed: inspection
           - Step 2 of 2: Set 100 mL/h, and read the flow
           - Fetch a witness before you begin.
           - Limits: 95 to 105 mL/h. With FM-7 at +/-0.5, a pass is 95.5 to 104.5.
           - ann: READ 1 2 <value> mL/h
           OK run 1 perform 2

Her reading is too near the limit for that meter to tell, so the run stops. She explains what happened, and Quinn approves a retest.

    ann>   READ 1 2 95.2 mL/h
           - 2.1 marginal: 95.2 mL/h
           - DEVIATION: testing has stopped at 2.1 marginal: 95.2 mL/h
           - ann: EXPLAIN 1 2.1 <what happened>
           OK run 1 explain 2.1
    ann>   EXPLAIN 1 2.1 The tube was kinked
           - DEVIATION: testing has stopped at 2.1 marginal: 95.2 mL/h
           - Explained by ann at 2027-01-07T09:41:12.508Z: The tube was kinked
           - quality: RETEST 1 2.1 <reason>
           - quality: CONTINUE 1 2.1 <reason>
           OK run 1 rule 2.1
    quinn> RETEST 1 2.1 A fault in the setup
           - Step 2 of 2: Set 100 mL/h, and read the flow
           - Fetch a witness before you begin.
           - Limits: 95 to 105 mL/h. With FM-7 at +/-0.5, a pass is 95.5 to 104.5.
           - ann: READ 1 2 <value> mL/h
           OK run 1 perform 2

The retest passes. Ann can't be her own witness, so Quinn confirms it.

    ann>   READ 1 2 99.8 mL/h
           - 2.2 passed: 99.8 mL/h
           - A witness has to confirm 2.2 passed: 99.8 mL/h
           - not ann: WITNESS 1 2.2
           - not ann: DISPUTE 1 2.2 <reason>
           OK run 1 witness 2.2
    ann>   WITNESS 1 2.2
           ERR own_work that has to come from someone other than the run's engineer
    quinn> WITNESS 1 2.2
           - The run has ended.
           OK run 1 complete

The report still shows the first failure, and says that nothing tests the alarm yet.

    ann>   REPORT SN-1
           - REQ-1 passed-on-retest (steps 1/1, failures 1, on other units 0): The flow is within 5% of its setting
           - REQ-2 uncovered (steps 0/0, failures 0, on other units 0): The alarm is audible at 3 m
           OK 1 of 2 verified

## The protocol
A connection's first line is `SIGNIN` and a token. After that, a request is one line of UTF-8, except for a procedure. A reply is any number of lines that begin with `- `, and then `OK …` or `ERR code message`. A write is on disk before its `OK`. An `ERR` changes nothing, except that after `ERR uncertain`, as after no reply, you should check before you send it again. An *attempt* is one try at a step, so 2.1 is the first try of step 2, and its *maker* is the person who entered it. A *unit* is a device under test, and not a unit of measure.

| Who | Request | What it does |
|-|-|-|
| quality | `REQUIREMENT id text` | Registers a requirement |
| | `PROCEDURE id title` … `END` | Releases a procedure, or its next revision |
| | `CALIBRATE instrument uncertainty unit-of-measure YYYY-MM-DD certificate` | Enters a calibration and its due date, or corrects one |
| | `REVOKE calibration reason` | Revokes every entry so far of that calibration's certificate |
| | `PLAN id size allowed requirement…` | Enters a sample plan, for good |
| | `ENROL plan unit` | Adds a unit to the sample, before it's tested for the plan's requirements |
| | `WITHDRAW plan unit reason` | Frees its place, unless the unit is the sender's own work |
| | `APPROVE plan reason` | Signs an accepted result, unless a unit ever enrolled is the sender's own work |
| engineer | `UNIT id description` | Registers a test unit |
| | `START procedure unit` | Starts a run of the current revision |
| the run's engineer | `USE run slot instrument` | Identifies or replaces an instrument |
| | `READ run step value unit-of-measure` | Enters a reading |
| | `CHECK run step PASS` or `FAIL` | Enters an inspection |
| | `EXPLAIN run attempt text` | Explains a failure |
| | `ABORT run reason` | Ends a run early, as quality also may. While it waits for its witness, only someone else from quality may, who didn't make that pass |
| | `HANDOVER run name reason` | Makes that person the run's engineer, as quality also may |
| any other engineer, but not the attempt's maker | `WITNESS run attempt` | Confirms a pass |
| | `DISPUTE run attempt reason` | Makes it a failure instead |
| quality, but not the run's engineer or the attempt's maker | `RETEST run attempt reason` | Approves a retest: at once if the run is stopped there, or else in a later run |
| | `CONTINUE run attempt reason` | Lets the run go on, with the failure standing |
| anyone | `NEXT run` | Says what a run is waiting for |
| | `RECORD run` | Prints its handovers and attempts, with every signature |
| | `RUNS`, `RUNS unit` | Lists the open runs, or all of a unit's |
| | `REPORT unit` | Gives each requirement's status |
| | `TRACE requirement unit` | Shows the steps that still need evidence, and the attempts behind that status |
| | `VERDICT plan` | Judges each of a plan's requirements, and says whether its approval stands |
| | `REQUIREMENTS`, `UNITS`, `INSTRUMENTS`, `PROCEDURES`, `PLANS`, `SHOW procedure [revision]` | Lists what's registered, with who entered it and when |

In a procedure, each `STEP` has either `INSPECT`, or `MEASURE slot unit-of-measure` with a `MIN`, a `MAX` or both. A *slot* is the procedure's name for an instrument. `VERIFIES` and `WITNESSED` are optional, and a line that begins with `#` is a comment.

## How results are judged

### Runs
A run takes one unit through a procedure's steps, in order, once its engineer has identified an instrument for every slot. A reading passes only if it's within the limits even when the instrument is off by its whole uncertainty. One that's inside the written limits, but not those narrowed ones, is `marginal`.

A *failure* is a reading that's `failed` or `marginal`, an inspection that's failed, or a pass that its witness disputes. It stops the run until the engineer has explained it, and quality has either approved a retest or let the run continue. A unit can't start that procedure again until the run has ended, and a retest has been approved for each of its failures.

### Statuses
`REPORT` is about one unit, and gives each requirement one of these statuses. Each line also counts the requirement's failures on other units, so changing units hides nothing.

| Status | Meaning |
|-|-|
| `passed` | Every step that verifies it has evidence, and none has failed on this unit. |
| `passed-on-retest` | Every step has evidence, and every failure has been answered. |
| `failed` | A failure hasn't been answered. |
| `incomplete` | Some step has no evidence yet. |
| `uncovered` | No current procedure verifies it. |

*Evidence* is a pass in a complete run of the procedure's current revision, which was witnessed if its step asks for that. A reading stops being evidence if its calibration is revoked, or while it doesn't hold under a correction, as is described below.

A failure is *answered* by evidence for the same step that was taken after quality approved the retest. Once the procedure has been revised, evidence for any of the requirement's current steps will do. If that evidence stops counting, the requirement is `failed` again. `TRACE` shows the attempts behind a status, and labels each with whether it counts or why it doesn't.

### Setup steps
A *setup step* is one that verifies no requirement. If it goes wrong, later passes still count and `REPORT` doesn't show it, so **give a step `VERIFIES` if it must decide the result.** In a run on the unit asked about, `TRACE` lists each setup attempt that's a failure, revoked or corrected, if it comes before an attempt at the requirement in that run. It's labelled `setup failure`, `setup revoked` or `setup corrected`.

### Revisions
Any change to a procedure makes a new revision. That supersedes all of the old one's passes, and none of its failures.

An attempt *bears on* the requirements that its step verifies, and on whatever any later revision of its procedure verifies at the step with the same number and exactly the same text. So a revision that adds a forgotten `VERIFIES` brings in the step's earlier failures. `REPORT`, `TRACE`, `ENROL`, `VERDICT` and approvals treat the step as if it had verified that all along, so it's no longer traced as a setup step. Its old passes are still superseded, units that are enrolled stay enrolled, and `RECORD` and `SHOW` print what was written at the time.

### Correcting a certificate
Each `CALIBRATE` that's saved makes a numbered *entry* of a certificate. An instrument has a separate calibration in each unit of measure, and new readings are taken under the entry that's *in force*, which is normally the latest.

To *correct* a certificate, enter it again with exactly the same instrument, unit of measure and text. **So give each calibration its own text,** such as its certificate's number, because a renewal under the same text is taken as a correction. If the certificate was first entered before the one now in force, the new entry only corrects it. `INSTRUMENTS` lists that entry as `replaced`, and it never comes into force. If a revocation has left none in force, any new entry comes into force.

**Read the reply to see that a correction landed,** since even an invisible character makes a different text. Before its `OK`, every entry that's saved says either `- Corrects calibration N`, naming its certificate's previous entry, or `- New certificate, corrects nothing`. One that only corrects then adds `- Calibration N stays in force`.

A pass *holds* under an entry if it was read on or before that entry's due date, and is within the limits narrowed by its uncertainty. It has to hold under every entry of its certificate since the last one with exactly the uncertainty and due date that it was read with. So only entering the pass's own figures again undoes a correction. A correction never changes a failure or restores a revoked pass.

A pass that doesn't hold stops counting, but isn't a failure. `TRACE` labels it `corrected`, ahead of every other reason but `revoked`. `RECORD` and `TRACE` keep its original figures, and add a `calibration corrected by` line with the latest entry that it doesn't hold under.

### Revoking a certificate
`REVOKE` is for a certificate that can't be trusted. It revokes every entry of that certificate that has been made by then, whichever of them it names, and their passes never count again. **So mend mistyped figures with another entry, never with `REVOKE`.** Each entry shows its own revocation, or else the first that reached it, and can't be revoked again. A later entry of that certificate isn't revoked.

### Handovers
A run's engineer is whoever started it, until it's handed over. That can happen at any point while it's open, up to 100 times, to anyone whom the people file lists as an engineer or as quality, under exactly that name. The reply is what `NEXT` would then give. The run waits for the same thing as before, its instruments stay in their slots, and its earlier attempts count as they did. Handing it to the engineer who has it records nothing.

`RUNS` and the lines that say who should send what name the present engineer. `RECORD` says who started the run, and then lists the handovers, oldest first:

    - TP-1 rev 1 on SN-1, started by ann at TIME: Flow accuracy
    - Handed to bob by ann at TIME: End of shift

The old engineer is then like anyone else of their role, **except about their own work.** They can't witness, dispute or rule on an attempt that they made, or abort while their pass waits for its witness. The new engineer can't either, so a pass that's waiting at a handover needs a third person. For a plan, a unit is someone's *own work* if they started a run on it, made an attempt in one, or are its present or last engineer, whatever the run's procedure and however it ended.

### Sample plans
A plan verifies 1 to 100 requirements on a sample of 1 to 500 units, and says how many units may fail each. So `PLAN DV-1 29 0 REQ-1` asks for 29 of 29. A unit may join several plans, but each only once, and only while it has no attempt that bears on any of that plan's requirements.

Like every line, a `PLAN` line has at most 2,048 bytes. So 100 requirements fit only if their ids average about 19 bytes, and only 30 of the longest do.

    VERDICT DV-2
    - DV-2, sample 2, allowing 0, planned by quinn at TIME: R1
    - SN-1, enrolled by quinn at TIME
    - SN-2, enrolled by quinn at TIME, withdrawn by rita at TIME: Dropped
    - R1 rejected (passed 1/2, on retest 0, failed 1, failed outside 0): Flow
    -   SN-2 failed
    - approved by rita at TIME: Reviewed
    OK 0 of 1 accepted, lapsed

Units are counted by their status in `REPORT`. `passed` is the sample's units that are `passed` or `passed-on-retest`, and `on retest` is the latter. `failed` is the sample's `failed` units, and each withdrawn unit that has ever failed the requirement, unless it's now `passed-on-retest`. `failed outside` is every other `failed` unit, and decides nothing. Under a requirement go the sample's units that aren't plain `passed`, and withdrawn ones that have ever failed it, each with its status.

A requirement is `rejected` if more units have failed than are allowed. Otherwise it's `accepted` if the sample is full and each unit in it has passed or failed, and else `incomplete`.

A plan is `unapproved` until its first `APPROVE`. It's then `approved` whenever every requirement is accepted and three things are exactly as at the latest approval: the sample, which of its attempts are evidence for the plan's requirements, and which attempts on units ever enrolled are failures of them. Otherwise it's `lapsed`, and quality may approve again.

## Limits

### Calibrations
- **The server trusts its clock.** If that's set back to before a due date, an instrument that was refused as expired is accepted, and its pass counts.
- **A revocation reaches only one unit of measure.** The instrument is still accepted in its others, and its passes in them still count, so revoke each one.
- **Entering an old certificate for the first time puts it in force,** as when a lab fills in its history. So enter an instrument's certificates from the oldest.
- **Correcting an old certificate can put a revoked instrument back in use.** If the latest certificate has been revoked, the correction comes into force, and new passes count while it's in date.
- **Revoking a setup step's calibration doesn't lapse an approval.** `VERDICT` doesn't mention it, though `TRACE` does.

### Failures and revisions
- **A failure stops only its own run, and aborting skips the explanation.** The unit can go on with other procedures meanwhile. Once the run is aborted, `EXPLAIN` is refused and `RETEST` is accepted, so the unit can become `passed-on-retest` with no explanation on record.
- **Once a procedure is revised, another test can answer its failures.** After quality approves a retest, later evidence for any current step of that requirement will do, whether the failed step was dropped or kept. The unit is `passed-on-retest` once every current step has evidence, so if the failed step was dropped, a plan can be accepted though the unit never passed it.
- **A step that's moved or reworded isn't recognised.** A `VERIFIES` that's added in the same revision, or later, doesn't reach the old step's attempts. So add it in a revision of its own first.

### People and approvals
- **One person can explain a failure and rule on it.** Someone from quality can take the run, explain its failure, hand it back and approve the retest. They can then witness that, and approve the plan.
- **A handover can lock a unit or a plan, in a lab with one person in quality.** If a run ends in their hands, they can't approve a retest of its failures, withdraw its unit or approve that unit's plans, even if they made no attempt. Only a second person in quality can.
- **`APPROVE` signs for the results as they are when it arrives.** That may include a failure which the plan allows, and which came after its sender read the `VERDICT`. So read it again afterwards.
- **A new name is a new person.** Someone who is renamed in the people file can witness their own pass in an open run, even one that they've handed over. So end those runs first, and never reuse a name.

### Size and speed
- **Runs have no quota, and are never removed.** A script that starts and aborts them can use up all 100,000, or the server's memory, in minutes. With memory full, even a `REVOKE` is refused until the server is given more.
- **Other requests wait while an `APPROVE` judges its plan.** That's about 0.15 s for 299 units of 50 steps, and 0.8 s for 500 of 200. The plan then keeps a list of the attempts that were signed for. They also wait while an `ENROL` reads the later revisions of what its unit has run, which is 0.3 s for 10,000 of 200 steps.
- **Every procedure in the lab slows reports and approvals, even an unrelated one.** `REPORT`, `TRACE`, `VERDICT` and `APPROVE` each take about 1.5 s among 1,000 procedures of 200 steps with 20 requirements a step. Among 10,000 they take about 25 s, and 8 GB of memory.

### Backups and upgrades
- **Swapping the data folder under a running server loses confirmed writes.** For about 2 s they go to the folder that was moved away, and after that they're refused. So stop the server before you copy the folder for a backup, or restore one.
- **Old data is judged by today's rules,** so an upgrade can take passes away and lapse approvals. In particular, if a mistyped entry was revoked after it had been mended, the mended one is now revoked too, with every pass under it. Check `INSTRUMENTS` and each `VERDICT` afterwards.
- **An earlier build can't open data that this one has written,** so take a backup before you upgrade.

## What's proved and what's tested
What's proved holds for every request, and not just for those that a test sends. The proofs begin once a request has been read and its sender is known, and end before the reply is worded. The numbers are those of the rules in NOTES.md.

**Readings (1, 2)**
- A reading passes exactly when it's within the limits even if the instrument is off by its whole uncertainty, in exact decimals.
- Every reading is saved with the server's time, and with the calibration then in force for the instrument in its own step's slot. That's the last one to come into force in that unit of measure, and it hasn't been revoked.
- A new calibration entry comes into force, unless its certificate was first entered before the one then in force.
- No run holds a reading whose time is past the due date of the calibration that it was saved with.
- An instrument is accepted for a slot only if, for each of that slot's steps, it's calibrated in the right unit of measure, is in date, and is fine enough that some reading could pass.

**Records (3, 4)**
- No request changes or removes a requirement, a unit, a calibration, a revocation or a revision.
- Runs and plans are only added to, and a failure stays a failure. Just two things are replaced: the instrument that's in a slot, and the list of what a plan's approval was signed for, which is kept only for the latest.
- An accepted request about a run is saved with the values that were sent, and in the sender's name. `USE` is the exception to the name: nothing records who identified an instrument.

**People and order (5, 6, 7, 8)**
- Only a run's engineer of the moment enters its steps, and they don't witness or rule on any of its attempts while they have it.
- Whoever made an attempt is never its witness or the one who rules on it, however the run changes hands.
- While a pass is waiting for its witness, no request from its maker or the run's engineer ends that wait or changes that attempt.
- An auditor writes nothing. Only quality can rule on a failure, write to a plan, or add a requirement, a revision, a calibration or a revocation.
- A run starts from the current revision. Its steps go in order and none is skipped. It goes on from a witnessed pass only once that's confirmed, and from a failure only once that's explained and ruled on.
- A unit doesn't start a procedure again until all of its earlier runs of it have ended, with a retest approved for each failure.

**Handovers (3, 8)**
- A run changes engineers only by a `HANDOVER` of that run, while it's open, from its engineer or quality, to someone who was loaded from the people file as an engineer or as quality. It's saved as it was sent, unless that person has the run already, and then nothing is added.
- A handover changes no record but a run's list of handovers. So every attempt keeps its maker's name, and every requirement keeps its status on every unit.

**Reports (4, 9, 10)**
- A requirement's status on a unit comes from exactly the current steps that verify it, and that unit's evidence and failures that bear on it, as those are defined above.
- Once a correction shows that a pass was read late or could be outside the limits, the pass doesn't count until there's a new entry with exactly its own figures. No correction, revocation or revision takes a failure out of the report.
- A `REVOKE` reaches every entry of its certificate so far, and no other. A pass that was read under one of them never counts again.
- A requirement is `passed` or `passed-on-retest` exactly when it has steps, all of them have evidence and every failure is answered. Once it has failed on a unit, it's never plain `passed` there.
- When it has either status, the unit's stored runs have evidence for each of those steps, and each failure was followed by approval of a retest, and then by new evidence. That evidence is for the step that failed, unless its procedure has since been revised (see Limits).

**Plans (4, 11, 12)**
- No request enrols a unit that has an attempt that then bears on one of the plan's requirements. No unit is in a plan twice, and a sample is never over its size.
- A plan goes by the same status for each of its units as that unit's report. A requirement is accepted or rejected exactly as described above.
- Withdrawing or enrolling units never lowers the number that count as failed. When a requirement is accepted, no more units than are allowed have failed it without now being `passed-on-retest`, counting all that were ever enrolled.
- No request withdraws a unit that's its sender's own work, or approves a plan that ever enrolled one. Each is saved in the sender's name.
- An approval is saved only if every requirement is accepted, and with exactly the sample, the evidence and the failures that were then on record. A plan is `approved` exactly when every requirement is accepted and those three are as its latest approval saved them.

The rule about starting a procedure again, the one on what a `REVOKE` reaches, and the last one under Reports rely on the records being numbered and linked correctly. It's proved that an empty server's are, and that every request keeps them so, but data that's loaded from disk isn't checked for it. The proofs also take the store's word for what its tables do, and say nothing of a request that panics.

### Checked on every write
As well as being proved, three rules are checked before anything is saved: nothing registered is changed or removed, a run's record is only added to, and a new reading has the server's time and its instrument's calibration.

### Only tested
These are checked by tests, and aren't proved:
- Signing in, and reading requests and procedures.
- That a valid request is accepted, and why another is refused.
- That a request adds nothing beyond what it asks for, so that `CONTINUE` doesn't also approve a retest.
- That only a run's engineer or quality can abort it, and that only its engineer can identify an instrument or explain a failure.
- Reading the people file, and the limit of 100 handovers.
- That a requirement, a unit, a certificate, a revocation, a procedure or a write to a plan is saved as it was sent.
- What replies say. That includes printing a status and its counts in `REPORT`, showing every signature and handover, which correction and which revocation are shown, what `CALIBRATE` says that it did, naming the present engineer, and which attempts `TRACE` lists, setups among them, with what labels.
- The counts and units that `VERDICT` prints, and finding the failures `on other units` and the units that `failed outside`.
- That an entry which comes after a revocation isn't revoked.
- Surviving crashes, power failures and a failing disk (13), for each kind of write, and several people acting at once.

Much of that is tested against a separate model, on random days with two procedures whose steps change, several instruments and two units, or eight units and two plans. The example above is played against the built server. The server trusts its clock, that each person has one name, and that each token is used by just its owner. The limits above say where a requirement can be reported as passed when you might not expect it.
