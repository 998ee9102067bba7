DRIVE TEST YIELD REPORT
400 drives: 358 passed, 23 scrapped, 19 in progress

YIELD
Stage       Drives   First attempt  Passed  Scrapped  In progress  Final
servo          393  384/393  97.7%     386         7            0  98.2%
final          375  331/375  88.3%     358        16            1  95.7%
Whole line     400  329/382  86.1%     358        23           19  94.0%
Final yield leaves out the drives in progress.

FAILURE CAUSES AT FIRST ATTEMPT
Code            Stage  Drives  Share  Passed elsewhere  Failed elsewhere  Scrapped
HEAD-AMPLITUDE  final      21  39.6%                 0                20        11
LINK-TIMEOUT    final      14  26.4%                11                 1         0
SERVO-SEEK      servo       9  17.0%                 0                 8         7
MEDIA-DEFECT    final       5   9.4%                 0                 4         3
READ-ERROR      final       4   7.5%                 1                 3         2

SUSPECT SLOTS: their rejects usually pass somewhere else
Station  Slot  Stage      Rejected  Passed elsewhere  False rejects  Other slots
F1       3     final  14/33  42.4%      11/12  91.7%          33.3%         0.6%
Verdicts: 1 suspect, 2 not suspect, 13 below the minimum sample, 0 without a comparison group.
Minimum: 5 rejects retested elsewhere, and 30 drives in the stage's other slots.

SUSPECT LOTS: compared with other lots in the same testers
Component  Lot  Stage  Verdict         Failed    Other lots  Expected
heads      H2   final  suspect  22/116  19.0%  7/226   3.1%       3.6
Verdicts: 1 suspect, 11 not suspect, 0 below the minimum sample, 0 without a comparison group.
Minimum: 30 drives of the lot, and as many of other lots, in testers that ran both.
Left out: 33 first attempts in suspect slots, or in slots whose many rejects need retests.

RECORDS TO CHECK
Problem       For example                      Drives
Never tested  TH0000006, TH0000067, TH0000071       7
