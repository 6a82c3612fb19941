# Reviews

## 2027-01-07, of commit 7f6f538

### What was tried
All of it was against the built server.
- Readings at and just past each limit, odd numbers, dates and text, the longest line, and requests cut off halfway.
- Procedures with no `END`, with commands inside them, or typed slowly. Bad people files and tokens.
- Handovers against witnessing, ruling, aborting and approving. Revisions, corrections and revocations against reports and plans.
- 30 callers racing on one run, 15 kills and stops during writes, and a second server on the same data. Data reached through a link, and each of its files cut short, altered or removed. No confirmed write was lost, and a damaged log was refused.
- A plan of 500 units and 100 requirements, with 220,000 readings, among 100,000 units. No request took 2 s by itself.

Setting the clock back, which README.md gives as a limit, wasn't tried.

### Bugs

**1. Withdrawing a unit hides a failure whose step was never passed, and the plan is approved.**

    quinn> REQUIREMENT R1 Flow
    quinn> UNIT SN-1 Pump
    quinn> UNIT SN-2 Pump
    quinn> CALIBRATE FM-7 0.5 mL/h 2099-06-30 C
    quinn> PROCEDURE TP-1 Flwo
           STEP Read the flow
           MEASURE METER mL/h MIN 95 MAX 105
           VERIFIES R1
           END
    quinn> PROCEDURE TP-2 Label
           STEP See the rate on the display
           INSPECT
           VERIFIES R1
           END
    quinn> PLAN DV 1 0 R1
    quinn> ENROL DV SN-1
    ann>   START TP-1 SN-1
    ann>   USE 1 METER FM-7
    ann>   READ 1 1 50 mL/h
    ann>   ABORT 1 Stop
    quinn> RETEST 1 1.1 Try again
    quinn> (TP-1 again, with only its title mended to Flow. VERDICT is still rejected.)
    ann>   START TP-2 SN-1
    ann>   CHECK 2 1 PASS
    quinn> WITHDRAW DV SN-1 Dropped
    quinn> ENROL DV SN-2
    ann>   (SN-2 reads 100 in TP-1, and passes TP-2.)
    quinn> APPROVE DV Reviewed
    quinn> VERDICT DV

*The right answer:* R1 isn't accepted, and `APPROVE` gets `ERR not_accepted`. The plan allows no failures, SN-1's only flow reading is 50 mL/h, and the step that it failed is still in the procedure, unchanged. Rule 12 in NOTES.md is "Withdrawing a unit never hides its failure". While SN-1 is in the sample, it holds R1 at `incomplete`.

*What it did:* `APPROVE` got `OK`. `VERDICT` gave `R1 accepted (passed 1/1, on retest 0, failed 0, failed outside 0)`, with no unit under it, and ended `OK 1 of 1 accepted, approved`. Yet `TRACE R1 SN-1` has `failures 1` and `TP-1 rev 2 step 1 needs evidence`.

NOTES.md allows each half: any current step answers a superseded failure, and a withdrawn unit counts only while it's `failed`. It's the two together that break rule 12.

### For the owner to decide
Each of these was seen, and follows a rule or a limit as it's written. Each could hurt someone.

1. **Revoking a certificate's latest entry leaves its earlier passes counting.** Ann passes under calibration 1. Quinn corrects it, which makes calibration 2, and later sends `REVOKE 2 Out of tolerance`. The requirement is still `passed`, and `TRACE` mentions no revocation. Likewise, an instrument that's revoked in one unit of measure is still accepted in another.
2. **A revoked entry can restore a late reading.** A certificate is corrected to a due date before the reading, so the pass stops counting. It's entered again with the wrong date, and that entry is revoked. The pass is `evidence` again.
3. **Correcting an old certificate puts a revoked instrument back in use.** Cert B is revoked as out of tolerance, and Quinn then widens the older Cert A. That comes into force if it's in date, and new passes count.
4. **Entering the right certificate again doesn't displace a wrong one, and the reply doesn't say so.** FM-7 has Cert A at 0.5, and is given another meter's certificate at 0.01 by mistake. Sending Cert A again gets `OK calibration 3`, but 95.1 then passes limits of 95 to 105.
5. **A handover can lock a unit or a plan for good, in a lab with one person in quality.** Ann hands Quinn a run that's waiting for its last witness, and Bob confirms it. Quinn did nothing, but can never approve that unit's plan or withdraw it. If Quinn is handed a run with a failure and aborts it, nobody can approve the retest, so the unit can't start that procedure again.
6. **One person can explain a failure and rule on it.** Quinn takes Ann's run, explains its failure, hands it back, approves the retest, witnesses it and approves the plan.
7. **A withdrawn unit's doubtful result leaves the verdict.** Withdraw one that's `passed-on-retest`, and the plan shows `on retest 0, failed 0`. The same goes for one whose pass a correction has made marginal.
8. **A dropped step's failure is answered by any other step.** A reading of 50 becomes `passed-on-retest` on the strength of an inspection.
9. **A failed setup step doesn't show in `REPORT`.** After `CONTINUE`, the requirement is plain `passed`, with `failures 0`.
10. **A renamed engineer can witness their own pass,** and it counts.
11. **One engineer can fill the server's memory, and then `REVOKE` is refused.** With 200 MB, starting and aborting a long procedure 656 times did it in 4 s. The reply is `ERR unavailable … try again later`.
12. **Swapping the data folder under a running server loses a confirmed write.** The next write got `OK`, but went to the folder that had been moved away. Writes were refused from 2 s later. README.md says to take a backup, but not how, or to stop the server before restoring one.
