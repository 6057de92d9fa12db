# Reviews
The owner has since settled gaps 1, 2, 4, 11, 12 and 13, and README.md and NOTES.md say what holds now. The other gaps stand.

## 2027-01-07, after `pass_patrol` was added
**No bug found.**

### What was tried
- 2,500 random sites and logs, through the built command, against a separate model of README.md's and NOTES.md's rules. They had every kind of entry, devices in several groups, tied times, exact limits and mixed time zones. Every row of `show` and `ahead`, every refusal's reason and every exit code agreed.
- Odd input: byte-order marks, CRLF, a line cut short, repeated or unknown fields, deep nesting, leap seconds, the year 0, lengths of 36,000 years, unseen and lookalike characters in names, and control characters in reasons. Each was answered or refused as bad input, and none crashed it.
- A log reached through a link or a pipe, the same log twice, the same pass twice, the sheet piped back in, and closed input and output.
- The library, from a small caller: a pass, a round that's late by a microsecond, and a mistaken entry.
- 336,000 entries on 5,000 devices: about 1 s in groups of 10 or 200, 3 s in pairs, and 9 s in one group.

### Gaps for the owner to decide
Each follows README.md or NOTES.md, but could hurt a user. Each was seen with example/rules.json, worst first. For 4 and 7, galley-smoke was given a minimum of 2, and a patrol with a minimum of 1.

1. **An empty or shortened log permits what the full one would refuse.** With an empty log, `check … FD-303 --for 8h --role operator` says "Permitted" and `ahead` exits with 0. The example's log has that group's other two devices out. A log cut after its first line does the same. Should an empty log be bad input, or the answer say how many entries were read?
2. **A slip in a shared device's name makes it two devices.** Spell GD-104 as `GD104` in hvac-intake, and override GD-104. That group shows "2 of 2", and `check` permits GD-201, its last working detector. The same happens with a soft hyphen (U+00AD) in place of the dash, which may look no different on screen. NOTES.md says that names which differ only in how a dash is encoded are refused, so should this one be?
3. **A patrol that's passed to a misspelled name is cover.** Pat passes wellhead-gas to "Kmi" at 12:10, and Kim's round at 12:20 is refused. At 12:30, with two of its four devices out, `check` permits a third for 8 hours and `ahead` exits with 0. Here somebody is walking, but nothing would differ if nobody were. Should `to` have to accept the pass before new overrides rely on it?
4. **Someone who's refused as a relief stays cover where they were** (NOTES.md's open question). Kim patrols galley-smoke. Pat's pass of wellhead-gas to her is refused, and so is the round that she then logs there. Both suggest that she has left the galley, yet `check` permits SD-401 for 8 hours on her cover. Had she tried to book the deck herself, her galley patrol would be in doubt.
5. **Other signs that a patrol has stopped cast no doubt,** as the last ticket settled. One that README.md doesn't name: Pat tries to stop by booking again at 12:10 with an `until` of 12:10. That's refused with "it would already have ended", and the old booking stands. At 12:30 `check` permits 8 hours on it.
6. **Some devices can stay out for good with no review.** A refused override of GD-201 that a handover left out is still not under OVERDUE FOR REVIEW or FALLING DUE after five months, though it's listed as refused. Nor is one that's signed for ten years as "OIM", after nine. Ann can sign as "operator" and then as "OIM", and nothing remarks on it.
7. **One person can be cover in two areas, under names that print alike.** "Pat" books the deck, and "Pat" with a zero-width space after it books the galley. PATROLS shows Pat in both, and `check` permits SD-401. Devices' names are checked for this, and people's aren't.
8. **Retiring a device stops every answer.** Replace FD-302 with FD-304 in the rules, and the example's log fails at line 7, even once FD-302 is repaired. There's no sheet until the old name is put back or the log is edited, and a name that's put back counts as a working device.
9. **`show` doesn't warn of cover that's cut short.** Two overrides rely on Pat until 22:00, and Pat books again to end at 12:40. The sheet at 12:30 has nothing unprotected or overdue. `ahead` does warn.
10. **Removing and reapplying an override clears "missed at handover".** Ann, who went off shift at 18:00 without mentioning GD-201, does both at 18:01. It keeps its age, but is no longer overdue, and Ben still hasn't been told.

## 2027-01-07, a second review, of what the first left
**No bug found.** Gap 11 is the nearest to one, since following README.md leads to a wrong "Permitted".

### What was tried
- The given examples and the ticket's cases, through the built command. All 23 agreed.
- The rules file, with its fields missing, null, of the wrong type or at their edges. 49 ways to write a length, and 25 to write a time, both in the log and after `--at`. Missing, repeated and swapped arguments.
- 12,000 randomly damaged logs and rules files. The 800 that were accepted gave the same sheet once another JSON reader had rewritten them, and the rest were bad input. The example's log and rules, cut at every byte, were bad input unless the log's cut was at the end of a line.
- Pipes that stall for over a minute or don't block, an output file that fills up, and a log that's appended to or replaced during a run. One that's rewritten in place can be read while it's short, which is gap 1: `check` wrongly permitted in 61 of 400 runs against a busy writer.
- Other large inputs: a million rounds by 500 patrols (2 s), 5,000 handovers of 500 overrides (0.3 s), 50,000 devices (5 s), groups that span the site (3 s) and a reason of 10 MB.
- The library, at the first and last times that it can hold, with a copied register, and with a handover that fails.

### More gaps for the owner to decide
Each follows README.md or NOTES.md, and was seen with example/rules.json. They're worst first, and numbered on from the first review's.

11. **README.md's advice on a refused override can clear someone else's live one.** Ann's override of SD-401 is granted. Ben asks for SD-401 too, and is refused with "it's already overridden". README.md says "If you never applied a refused override, log a `remove` for it", so he does. That takes Ann's off the register, though it's still on. The sheet has galley-smoke at "2 of 2", and `check` permits SD-402, its last working detector. Should the advice be only for devices that are under REFUSED AND NOT REMOVED?
12. **The advice to use `--at` can hide a fault.** A clock that's two minutes fast logs a fault in SD-402. `check … SD-401` stops with "it has entries in the future, so choose a time with --at". With the present time as `--at`, it permits SD-401, and `show` has "FAULTS: none". Should an answer say that later entries were left out?
13. **A refused `extend` doesn't take its device out,** though it suggests that an override is on. Ann extends SD-402, whose override was never logged. That's refused with "it isn't overridden", SD-402 counts as working, and `check` permits SD-401. Had she logged an `override`, SD-402 would be out, granted or not.
14. **A group's hours without cover leave no trace.** Pat books wellhead-gas at 01:00, two of its four devices are overridden, and Pat's first round is at 12:29. The group was unprotected from 02:00, but the sheet at 12:30 has only "covered by patrol", and `check` permits a third device for 8 hours. Should a handover be told of missed rounds?
15. **A middle role whose `up_to` is left out, or is null, can sign for any age.** Without the supervisor's, the rules are accepted, and a supervisor's override that's 132 hours old is no longer overdue or sent to the OIM. Should only the last role be allowed to have none?
16. **Stricter rules can take an override off OVERDUE FOR REVIEW.** In the example, FD-301 is overdue in all three ways. Raise turbine-flame's minimum to 3, and the sheet says "OVERDUE FOR REVIEW: none". FD-301 moves to REFUSED AND NOT REMOVED, which doesn't show that it has expired.
17. **`check` doesn't say when its yes relies on a patrol.** With GD-101 out and Pat's last round at 11:30, at 12:30 it says only "Permitted: GD-102 can be overridden until 2027-01-06 20:30Z." If that's done, the group is unprotected a second later, unless Pat logs a round. The sheet does say "under patrol".
18. **A fault never comes up for review, and its time adds nothing to an override's age.** One that's seven months old is only under FAULTS. Ann can also swap an 11-hour override of SD-401 for a fault, wait just over 8 hours, and override it afresh. Nine hours on, the device has been out for 28 hours with no supervisor's signature, and nothing is overdue.
19. **With no handover logged, nothing is ever missed at one, and whoever left an override out can clear its mark.** Five days with no handover mark nothing. And a minute after Ann's handover to Ben leaves out GD-201, her own `review` clears the mark, as does a handover from Ann to Ann. This is like gap 10.
20. **One fault that's logged late stops every answer.** A fault timed 12:09, on the line after an entry timed 12:10, leaves no sheet until the log is edited.
