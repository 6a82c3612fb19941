# Reviews

Each review describes the commit that it names. Bug 1 and cases 1 (within one unit of measure), 2, 14 and 15 have been mended since. In 4 and 16 the reply now says what happened, and in 7 a withdrawn unit that passed on retest is listed.

## 2027-01-07, of commit 7f6f538

### What was tried
All of it was against the built server.
- Readings at and just past each limit, odd numbers, dates and text, the longest line, and requests cut off halfway.
- Procedures with no `END`, with commands inside them, or typed slowly. Bad people files and tokens.
- Handovers against witnessing, ruling, aborting and approving. Revisions, corrections and revocations against reports and plans.
- 30 callers racing on one run, 15 kills and stops during writes, and a second server on the same data. Data reached through a link, and each of its files cut short, altered or removed. No confirmed write was lost, and a damaged log was refused.
- A plan of 500 units and 100 requirements, with 220,000 readings, among 100,000 units. No request took 2 s by itself.

Setting the clock back, which README.md gives as a limit, wasn't tried.

### Bugs

**1. Withdrawing a unit hides a failure whose step was never passed, and the plan is approved.**

    quinn> REQUIREMENT R1 Flow
    quinn> UNIT SN-1 Pump
    quinn> UNIT SN-2 Pump
    quinn> CALIBRATE FM-7 0.5 mL/h 2099-06-30 C
    quinn> PROCEDURE TP-1 Flwo
           STEP Read the flow
           MEASURE METER mL/h MIN 95 MAX 105
           VERIFIES R1
           END
    quinn> PROCEDURE TP-2 Label
           STEP See the rate on the display
           INSPECT
           VERIFIES R1
           END
    quinn> PLAN DV 1 0 R1
    quinn> ENROL DV SN-1
    ann>   START TP-1 SN-1
    ann>   USE 1 METER FM-7
    ann>   READ 1 1 50 mL/h
    ann>   ABORT 1 Stop
    quinn> RETEST 1 1.1 Try again
    quinn> (TP-1 again, with only its title mended to Flow. VERDICT is still rejected.)
    ann>   START TP-2 SN-1
    ann>   CHECK 2 1 PASS
    quinn> WITHDRAW DV SN-1 Dropped
    quinn> ENROL DV SN-2
    ann>   (SN-2 reads 100 in TP-1, and passes TP-2.)
    quinn> APPROVE DV Reviewed
    quinn> VERDICT DV

*The right answer:* R1 isn't accepted, and `APPROVE` gets `ERR not_accepted`. The plan allows no failures, SN-1's only flow reading is 50 mL/h, and the step that it failed is still in the procedure, unchanged. Rule 12 in NOTES.md is "Withdrawing a unit never hides its failure". While SN-1 is in the sample, it holds R1 at `incomplete`.

*What it did:* `APPROVE` got `OK`. `VERDICT` gave `R1 accepted (passed 1/1, on retest 0, failed 0, failed outside 0)`, with no unit under it, and ended `OK 1 of 1 accepted, approved`. Yet `TRACE R1 SN-1` has `failures 1` and `TP-1 rev 2 step 1 needs evidence`.

NOTES.md allows each half: any current step answers a superseded failure, and a withdrawn unit counts only while it's `failed`. It's the two together that break rule 12.

### For the owner to decide
Each of these was seen, and follows a rule or a limit as it's written. Each could hurt someone.

1. **Revoking a certificate's latest entry leaves its earlier passes counting.** Ann passes under calibration 1. Quinn corrects it, which makes calibration 2, and later sends `REVOKE 2 Out of tolerance`. The requirement is still `passed`, and `TRACE` mentions no revocation. Likewise, an instrument that's revoked in one unit of measure is still accepted in another.
2. **A revoked entry can restore a late reading.** A certificate is corrected to a due date before the reading, so the pass stops counting. It's entered again with the wrong date, and that entry is revoked. The pass is `evidence` again.
3. **Correcting an old certificate puts a revoked instrument back in use.** Cert B is revoked as out of tolerance, and Quinn then widens the older Cert A. That comes into force if it's in date, and new passes count.
4. **Entering the right certificate again doesn't displace a wrong one, and the reply doesn't say so.** FM-7 has Cert A at 0.5, and is given another meter's certificate at 0.01 by mistake. Sending Cert A again gets `OK calibration 3`, but 95.1 then passes limits of 95 to 105.
5. **A handover can lock a unit or a plan for good, in a lab with one person in quality.** Ann hands Quinn a run that's waiting for its last witness, and Bob confirms it. Quinn did nothing, but can never approve that unit's plan or withdraw it. If Quinn is handed a run with a failure and aborts it, nobody can approve the retest, so the unit can't start that procedure again.
6. **One person can explain a failure and rule on it.** Quinn takes Ann's run, explains its failure, hands it back, approves the retest, witnesses it and approves the plan.
7. **A withdrawn unit's doubtful result leaves the verdict.** Withdraw one that's `passed-on-retest`, and the plan shows `on retest 0, failed 0`. The same goes for one whose pass a correction has made marginal.
8. **A dropped step's failure is answered by any other step.** A reading of 50 becomes `passed-on-retest` on the strength of an inspection.
9. **A failed setup step doesn't show in `REPORT`.** After `CONTINUE`, the requirement is plain `passed`, with `failures 0`.
10. **A renamed engineer can witness their own pass,** and it counts.
11. **One engineer can fill the server's memory, and then `REVOKE` is refused.** With 200 MB, starting and aborting a long procedure 656 times did it in 4 s. The reply is `ERR unavailable … try again later`.
12. **Swapping the data folder under a running server loses a confirmed write.** The next write got `OK`, but went to the folder that had been moved away. Writes were refused from 2 s later. README.md says to take a backup, but not how, or to stop the server before restoring one.

## 2027-01-07, second review, of commit dfd5673

### What was tried
The code is the same as above, so this looked where that review didn't. It used the built server, except that the clock was moved in a simulated scene.
- Upgrading from four earlier builds, on 32 random histories, after a kill or a stop. No record was lost or changed. An earlier build refused newer data, and did it no harm.
- A disk that fills and is freed, and a restart with memory full. Exactly the confirmed writes survived the full disk.
- 3,000 requests sent at once and then a half-close or a stop, 5,000 silent strangers, 40 slow readers of a 20 MB reply, and idle or half-sent lines.
- The clock set forward and back across restarts, and roles changed while a run is open.
- Ids that begin with one another, lookalike and invisible characters, and numbers that overflow.
- 9,990 revisions of one procedure, 9,990 procedures of 200 steps, and ten plans of 1,000 enrolments.

### Bugs
No new one was found. Bug 1 above is still open.

### For the owner to decide
Each of these was seen, and follows a rule or a limit as it's written. The numbers go on from the list above, and the worst come first.

13. **`APPROVE` signs for results that its sender hasn't seen.** In a plan of 2 that allows 1, Quinn reads `passed 2/2, failed 0`. Ann then reads 50 on SN-2 in a new run. `APPROVE DV Both passed` gets a bare `OK`, and the plan is `approved` with `failed 1`.
14. **Adding a forgotten `VERIFIES` leaves that step's earlier failures out.** SN-1 reads 50 against 95 to 105 at a step without one. Quinn approves a retest, and revises the procedure only to add `VERIFIES R1`. SN-1 can then be enrolled as untested, and once it passes, a plan that allows no failures is approved with `on retest 0`. `TRACE` says `passed`, with `failures 0`, and doesn't list the 50.
15. **A renewal with the same certificate text makes a late reading count again.** Certificate C is corrected to be due 2026-12-31, so a pass of 2027-01-07 stops counting. The instrument is recalibrated, and entered as C, due 2028-01-07. The pass is `evidence` again, and `TRACE` shows neither entry. This would catch a lab that always writes, say, `In-house`.
16. **A correction can miss by a character that nobody can see, and gets the same `OK` as one that worked.** Correct `Cert 12` to an earlier due date, with a no-break space pasted after its text, and the late pass still counts. Correct a certificate in `µA` (micro sign) using `μA` (Greek mu), and the expired instrument also goes on taking passes.
17. **With the clock set back, an expired instrument's pass counts, and nothing flags it.** A certificate is due 03-15, and a reading on 03-31 gets `ERR expired`. With the clock at 01-30 it passes. Once the clock is right it's still `evidence`, and its plan is approved, though `RECORD` dates the reading a month before its run began.
18. **Entering an old certificate for the first time puts it in force,** as when a lab fills in its history. FM-7 is at 0.5, and last year's certificate at 0.01, still in date, is entered after it. 95.1 then passes limits of 95 to 105.
19. **A deviation stops only its own run, and aborting skips the explanation.** While SN-1's failure is unexplained, Ann can run another procedure on it. After `ABORT 1 .`, `EXPLAIN` is refused and `RETEST` is accepted, so the unit reaches `passed-on-retest` with no explanation on record.
20. **Revoking a setup step's calibration doesn't lapse an approval,** and `VERDICT` doesn't mention it.
21. **With memory full, reports can stop too.** With 300 MB and 200 procedures of 50 steps, 11,550 aborted runs filled it. `REPORT`, `TRACE`, `VERDICT` and `APPROVE` then reset the connection with no reply, even after a restart. More memory brought `REPORT` back, and a full 1,000 MB server still answered. README.md warns only of refused writes.
22. **Reports and approvals slow down with every procedure in the lab, even unrelated ones.** For a plan of one unit with one reading, `REPORT`, `TRACE`, `VERDICT` and `APPROVE` each took about 1.3 s among 1,000 procedures of 200 steps with 20 requirements a step. Among 9,990 they took 25 s, and the server's memory reached 8 GB. README.md gives `APPROVE`'s time by the plan's size alone.
