# Notes

## Open questions about the spec
1. **Should a soft hyphen (U+00AD) between two digits count as a dash?** The ticket on lookalike names keeps the rule that characters which can't be seen are ignored, and a soft hyphen is one. So GD-104 with one for its dash is refused. But SD-1-12 with one for its last dash clashes with SD-112, and not with SD-1-12, so it makes a second device.

## Rules that must always hold
1. No override is granted or extended if that leaves one of the device's groups below its minimum without valid cover.
2. Removing an override and quickly reapplying it never resets its age, and nor does anything else.
3. An override stays on the register, expired or not, until its removal is recorded.
4. Nobody signs for an override that's older than their authority allows, and one that outgrows its signature is shown as overdue.
5. A fault is never turned away, and its device counts as out until it's repaired.
6. When the register says that one more override is permissible, it would be granted, and when it says not, it wouldn't.
7. Whatever the rules say, a device with an `override`, `extend` or `review` in the log, and no `remove` after it, is on the register and never counts as working.
8. A patrol in doubt is never cover.
9. Nobody has patrols booked in two areas at once.
10. If things go as `ahead` assumes, then throughout its period `show` has a group unprotected, or an override overdue, exactly from the time that `ahead` gave, and never if it gave none.
11. An extension logged now by the role that `ahead` names is granted exactly when it's to a future time, later than the present expiry, that the Extension column allows.
12. An accepted `pass_patrol` changes who walks, and never whether or until when a group is covered, or when a round is due.
13. The command never answers from a log with no entries, and never leaves an entry out without saying so.

## Other rules
- "Any group" means any group that the device belongs to. A fault in the galley doesn't stop work on the wellheads.
- "Quickly" means within `reapply_window`, which has no default. The gap counts toward the age.
- "Valid substitute cover" is a patrol of that group which has kept to its rounds, isn't in doubt, and is booked until the override expires. The control room says which groups accept patrols, and how many devices must work even with one.
- Only `ahead` warns of cover that's cut short. If a patrol is rebooked to end before an override that relies on it, `show` marks nothing until the group is unprotected.
- An override has expired at its `until`, and has escalated on reaching its signer's `up_to`. A gap of exactly `reapply_window` is quick, and a round that's exactly `round_every` old is still in time.
- A senior's signature counts from the start, so an override that the top role signed never escalates. It still expires.
- An extension replaces the signature, even with a more junior one, since the senior agreed only to the old expiry. A review keeps the more senior of the two, and the reviewer's if they're equal.
- An expired override can be extended. A review doesn't cure its expiry.
- When cover is judged, devices that are out are taken to stay out, whatever their expiry.
- A refused override's age starts as a granted one's would have, and is kept through further refusals, a grant, and a removal with a quick reapplication. It can't be extended or reviewed, and a handover neither marks nor clears it. However old it is, it's never under OVERDUE FOR REVIEW or FALLING DUE.
- REFUSED AND NOT REMOVED is ordered as OVERRIDES is, oldest first and then by name, and shows the latest refused `override`'s person and reason, or else the person whose `extend` or `review` put the device there. Its devices keep their answers under ONE MORE OVERRIDE.
- A device that's both faulty and overridden is out once, and until both are cleared. Overriding it is refused like any other if its group is short.
- A fault that's reported again keeps its first time, and takes the new reason.
- Booking a patrol counts as its first round, and replaces that person's booking for the group. A late patrol is cover again from its next round. One patrol has to last until the expiry, and a second adds no more cover.
- Only its own person, spelled as in the booking or the latest pass, can end a patrol or pass it on. An `end_patrol` that's accepted leaves the group's other patrols as they were. One from a person whose own booking has ended or run out is refused, so it puts them in doubt. A patrol that's both late and in doubt is shown as late.
- A person may patrol several groups in one area, and their entries for one don't touch their patrol of another. Areas are matched exactly. "They're patrolling AREA" is the last reason that's given for refusing a patrol. That refusal puts all of the person's patrols in doubt, each until its own next round or booking.
- A pass that's refused with "NAME is patrolling AREA" casts no doubt on NAME's own patrols.
- Once a patrol is passed on, a `round`, an `end_patrol` or a second pass of it from the person who had it is refused, and the last two put it in doubt. They're free to book another area if they have no patrol left in this one.
- A lapsed patrol or a new fault removes no override. The group is shown as unprotected.
- A handover is never refused, and neither ends a patrol nor passes one on. An override that it leaves out stays marked until it's reviewed, extended, removed or acknowledged at a later handover.
- Names are matched exactly, including their case. When devices' names are compared for looking alike, a digit may be of any script, and a space, a dash or an underscore may be in any encoding.
- A reason that has only spaces and characters that are unsafe to print counts as blank. One that isn't Unicode text, such as half of a surrogate pair, is a line that can't be read.
- Entries with the same time are taken in the log's order.
- With `--at`, later entries are checked but not counted. The line that says so is written once the log has been read, so it also comes before a complaint about `check`'s device or role.
- Under ONE MORE OVERRIDE, a name that has a comma or a quote is put in quotes, with its own quotes doubled.
- `ahead` orders rows by their exact times, and all that print as "now" are ties. Ties keep the rules' order under SHORT GROUPS, and that of PATROLS under NEXT ROUNDS. Under FALLING DUE they keep that of OVERRIDES, and then come "expires", "outgrows its signature" and "missed at handover".
- Restore lists each device that's out once, in its group's order, whether it's faulty or has an override that was granted or refused. Names are quoted as under ONE MORE OVERRIDE.
- NEXT ROUNDS leaves out a round that's due after the period, or at or after its booking's end.
- The shortest extension, whose refusal the Extension column gives, is to a microsecond after the present expiry, or after now if that's later.
- Times are shown in UTC, without fractions of a second. One after the year 9999 is shown as that year's last second.
