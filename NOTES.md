# Notes

## Rules that must always hold
1. No override is granted or extended if that leaves one of the device's groups below its minimum without valid cover.
2. Removing an override and quickly reapplying it never resets its age, and nor does anything else.
3. An override stays on the register until its removal is recorded, expired or not. Whatever the rules say, a device with an `override`, `extend` or `review` in the log, and no `remove` after it, is on the register and never counts as working.
4. Nobody signs for an override that's older than their authority allows, and one that outgrows its signature is shown as overdue.
5. A fault is never turned away, and its device counts as out until it's repaired.
6. A patrol in doubt is never cover.
7. Nobody has patrols booked in two areas at once.
8. An accepted `pass_patrol` changes who walks, and never whether or until when a group is covered, or when a round is due.
9. The sheets keep their word. One more override would be granted exactly when the register says that it's permissible. An extension logged now by the role that `ahead` names is granted exactly when it's to a future time, later than the present expiry, that the Extension column allows.
10. If things go as `ahead` assumes, then throughout its period `show` has a group unprotected, or an override overdue, exactly from the time that `ahead` gave, and never if it gave none.
11. The command never answers from a log with no entries, and never leaves an entry out without saying so.

## Other rules
### Overrides and faults
- `reapply_window` has no default.
- When cover is judged, devices that are out are taken to stay out, whatever their expiry.
- An extension replaces the signature, even with a more junior one, since the senior agreed only to the old expiry. A review keeps the more senior of the two, and the reviewer's if they're equal. A senior's signature counts from the start.
- An expired override can be extended. A review doesn't cure its expiry.
- An override that a handover leaves out stays marked until it's reviewed, extended, removed or acknowledged at a later handover.
- A refused override keeps its age through further refusals and a grant. A handover neither marks nor clears it.
- A device that's both faulty and overridden is out once, and until both are cleared. Overriding a faulty device is refused like any other if its group is short.
- A fault that's reported again keeps its first time, and takes the new reason.

### Patrols
- A booking replaces that person's old one for the group. A second person's patrol adds no more cover.
- Only the person who has a patrol now, spelled as in the booking or the latest pass, can log its round, end it or pass it on. Those entries are refused from anyone else, including someone who has passed it on or whose booking has ended or run out.
- A person may patrol several groups in one area. An entry that's accepted touches only its own person's patrol of its own group.
- "They're patrolling AREA" is the last reason that's given for refusing a patrol.

### Times and names
- An override has expired at its `until`, and has escalated on reaching its signer's `up_to`. A gap of exactly `reapply_window` is within it.
- Entries with the same time are taken in the log's order.
- With `--at`, later entries are checked but not counted. The line that says so is written once the log has been read, so it also comes before a complaint about `check`'s device or role.
- Names, including those of areas, are matched exactly, even in their case. When devices' names are compared for looking alike, a digit may be of any script, and a space, a dash or an underscore may be in any encoding.
- A reason that has only spaces and characters that are unsafe to print counts as blank. One that isn't Unicode text, such as half of a surrogate pair, is a line that can't be read.

### The sheets
- Times are shown in UTC, without fractions of a second. One after the year 9999 is shown as that year's last second.
- Under ONE MORE OVERRIDE and Restore, a name that has a comma or a quote is put in quotes, with its own quotes doubled.
- OVERRIDES and REFUSED AND NOT REMOVED are ordered oldest first, and then by name. The second shows the latest refused `override`'s person and reason, or else the person whose `extend` or `review` put the device there. Its devices are also under ONE MORE OVERRIDE.
- A patrol that's both late and in doubt is shown as late.
- `ahead` orders rows by their exact times, and all that print as "now" are ties. Ties keep the rules' order under SHORT GROUPS, and that of PATROLS under NEXT ROUNDS. Under FALLING DUE they keep that of OVERRIDES, and then come "expires", "outgrows its signature" and "missed at handover".
- Restore lists each device that's out once, in its group's order, whether it's faulty or has an override that was granted or refused.
- The shortest extension, whose refusal the Extension column gives, is to a microsecond after the present expiry, or after now if that's later.
