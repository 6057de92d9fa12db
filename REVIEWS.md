# Reviews

## 2027-01-07, after `pass_patrol` was added
**No bug found.**

### What was tried
- 2,500 random sites and logs, through the built command, against a separate model of README.md's and NOTES.md's rules. They had every kind of entry, devices in several groups, tied times, exact limits and mixed time zones. Every row of `show` and `ahead`, every refusal's reason and every exit code agreed.
- Odd input: byte-order marks, CRLF, a line cut short, repeated or unknown fields, deep nesting, leap seconds, the year 0, lengths of 36,000 years, unseen and lookalike characters in names, and control characters in reasons. Each was answered or refused as bad input, and none crashed it.
- A log reached through a link or a pipe, the same log twice, the same pass twice, the sheet piped back in, and closed input and output.
- The library, from a small caller: a pass, a round that's late by a microsecond, and a mistaken entry.
- 336,000 entries on 5,000 devices: about 1 s in groups of 10 or 200, 3 s in pairs, and 9 s in one group.

### Gaps for the owner to decide
Each follows README.md or NOTES.md, but could hurt a user. Each was seen with example/rules.json, worst first. For 4 and 7, galley-smoke was given a minimum of 2, and a patrol with a minimum of 1.

1. **An empty or shortened log permits what the full one would refuse.** With an empty log, `check … FD-303 --for 8h --role operator` says "Permitted" and `ahead` exits with 0. The example's log has that group's other two devices out. A log cut after its first line does the same. Should an empty log be bad input, or the answer say how many entries were read?
2. **A slip in a shared device's name makes it two devices.** Spell GD-104 as `GD104` in hvac-intake, and override GD-104. That group shows "2 of 2", and `check` permits GD-201, its last working detector. The same happens with a soft hyphen (U+00AD) in place of the dash, which may look no different on screen. NOTES.md says that names which differ only in how a dash is encoded are refused, so should this one be?
3. **A patrol that's passed to a misspelled name is cover.** Pat passes wellhead-gas to "Kmi" at 12:10, and Kim's round at 12:20 is refused. At 12:30, with two of its four devices out, `check` permits a third for 8 hours and `ahead` exits with 0. Here somebody is walking, but nothing would differ if nobody were. Should `to` have to accept the pass before new overrides rely on it?
4. **Someone who's refused as a relief stays cover where they were** (NOTES.md's open question). Kim patrols galley-smoke. Pat's pass of wellhead-gas to her is refused, and so is the round that she then logs there. Both suggest that she has left the galley, yet `check` permits SD-401 for 8 hours on her cover. Had she tried to book the deck herself, her galley patrol would be in doubt.
5. **Other signs that a patrol has stopped cast no doubt,** as the last ticket settled. One that README.md doesn't name: Pat tries to stop by booking again at 12:10 with an `until` of 12:10. That's refused with "it would already have ended", and the old booking stands. At 12:30 `check` permits 8 hours on it.
6. **Some devices can stay out for good with no review.** A refused override of GD-201 that a handover left out is still not under OVERDUE FOR REVIEW or FALLING DUE after five months, though it's listed as refused. Nor is one that's signed for ten years as "OIM", after nine. Ann can sign as "operator" and then as "OIM", and nothing remarks on it.
7. **One person can be cover in two areas, under names that print alike.** "Pat" books the deck, and "Pat" with a zero-width space after it books the galley. PATROLS shows Pat in both, and `check` permits SD-401. Devices' names are checked for this, and people's aren't.
8. **Retiring a device stops every answer.** Replace FD-302 with FD-304 in the rules, and the example's log fails at line 7, even once FD-302 is repaired. There's no sheet until the old name is put back or the log is edited, and a name that's put back counts as a working device.
9. **`show` doesn't warn of cover that's cut short.** Two overrides rely on Pat until 22:00, and Pat books again to end at 12:40. The sheet at 12:30 has nothing unprotected or overdue. `ahead` does warn.
10. **Removing and reapplying an override clears "missed at handover".** Ann, who went off shift at 18:00 without mentioning GD-201, does both at 18:01. It keeps its age, but is no longer overdue, and Ben still hasn't been told.
