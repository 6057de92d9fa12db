# Safety Override Register
Replays a platform's temporary sensor overrides, faults, extensions, patrols and shift handovers into a handover register. The register shows what's out, what's overdue for review, and whether one more override is permissible. The library is in overrides/, and the command that drives it is in src/.

## The command
Build it with `stet build`, which writes tmp/main. Then:

    tmp/main show example/rules.json example/log.jsonl --at 2027-01-06T06:00:00Z
    tmp/main check example/rules.json example/log.jsonl GD-103 --for 4h --role operator --at 2027-01-06T06:00:00Z

`show` prints [this register](example/register.txt). `check` says whether one more override would be granted, and why not. Both answer for now unless there's an `--at`, and read the log from standard input if it's `-`. Neither changes a file.

The exit code is 0 for a register or a permitted override, 1 for a refused one, 2 for bad input, and 3 if the output was lost.

## The rules file
See [example/rules.json](example/rules.json). Lengths of time are written as `30m`, `12h` or `7d`.

| Field | Meaning |
|-|-|
| `groups` | Each has a `name`, an `area`, its `devices`, and the `minimum` that must work. A device may be in several. |
| a group's `patrol` | Optional. While a patrol logs a round at least every `round_every`, this lower `minimum` applies. Without it, patrols don't count for the group. |
| `authorities` | Roles from junior to senior. Each may sign for an override until it's `up_to` old. The most senior has no `up_to`. |
| `reapply_window` | An override that's reapplied within this long of its removal keeps its age. |

## The log
One JSON object on each line, in time order, as in [example/log.jsonl](example/log.jsonl). Each has `at` (an RFC 3339 time), `by` (a person) and `event`.

| `event` | Other fields | Meaning |
|-|-|-|
| `override` | `device`, `until`, `role`, `reason` | Asks to take a device out. |
| `extend` | `device`, `until`, `role` | Asks for a later expiry. |
| `review` | `device`, `role` | Signs for an override at its present age. |
| `remove` | `device` | The override is off. |
| `fault` | `device`, `reason` | The device has failed. |
| `repair` | `device` | The fault is mended. |
| `patrol` | `group`, `until` | `by` starts to patrol the group. |
| `round`, `end_patrol` | `group` | `by` has walked a round, or has stopped. |
| `handover` | `to`, `acknowledged` | `by` hands over, and lists the overridden devices that `to` was told of. |

An entry that the rules refuse changes nothing, and is listed on the register. A line that can't be read, is out of order, or names an unknown device, group or role stops the replay, since no answer could then be trusted.

An override is overdue for review if it has expired, has outgrown the authority that signed for it, or was left out of the last handover.

## The library
`import overrides`. It uses no files and no clock. [example/library.stet](example/library.stet) is a short program to start from, and [overrides/overrides.stet](overrides/overrides.stet) lists all that's public.

## What's proved
For any site and any entries given to the library:
- An override or an extension is granted only if each group of its device then has its minimum, or a patrol that has kept to its rounds and is booked until the expiry. No request for an override turns a protected group into an unprotected one.
- An override stays, with the same age, until its removal is recorded. Reapplying it within the window keeps that age.
- An override is granted, extended or signed for only by a role that may sign at its age.
- A fault on a known device, in time order, is never refused, and stays until it's repaired.
- A request for an override that meets these rules is granted, and `Register.check` gives the answer that `Register.record` would.
- The report lists every override and fault. It marks an override as expired or escalated, and a group as unprotected, exactly when it is.
- If the report says that a device can be overridden, a request on the terms that it gives is granted. If it says that it can't, or not for that long, the request is refused.

## What's only tested
- That fair extensions, reviews, repairs and patrol entries are accepted and take effect, when a "missed at handover" mark is cleared, and that the report has an answer for every free device. These and the rules above are compared with an independent model on random logs.
- Reading the two files, `--at`, the printed sheet and the exit codes.
- Size: 336,000 entries on 5,000 devices take about 1.3 seconds and 40 MB.
