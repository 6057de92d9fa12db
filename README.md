# Safety Override Register
Replays a platform's temporary sensor overrides, faults, extensions, patrols and shift handovers into a handover register. The register shows what's out, what's overdue for review, and whether one more override is permissible. It can also look ahead into the coming shift. The library is in overrides/, and the command that drives it is in src/.

## The command
Build it with `stet build`, which writes tmp/main. Then:

    tmp/main show example/rules.json example/log.jsonl --at 2027-01-06T06:00:00Z
    tmp/main check example/rules.json example/log.jsonl GD-103 --for 4h --role operator --at 2027-01-06T06:00:00Z
    tmp/main ahead example/rules.json example/log.jsonl --for 12h --at 2027-01-06T06:00:00Z

`show` prints [this register](example/register.txt). `check` says whether one more override would be granted, and why not. `ahead` is described below. All three answer for now unless there's an `--at`, and read the log from standard input if it's `-`. None changes a file.

When `--at` leaves entries out, each command writes one line to standard error: "later entries aren't counted, the last at TIME". Its answer and its exit code are still those for `--at`, so they take no account of a fault that a fast clock logged just after it. Without `--at`, an entry in the future is bad input.

The exit code is 0 for a register or a permitted override, 1 for a refused one, 2 for bad input, and 3 if the output was lost. `ahead` exits with 1 if any group is unprotected at any time in its period, and else with 0. It prints everything either way.

## Looking ahead
`ahead` covers the period from now, or `--at`, for the length of `--for`, including both ends. The command above prints:

    LOOK AHEAD from 2027-01-06 06:00Z to 2027-01-06 18:00Z
    Assumes that nothing is removed or repaired, and that rounds are kept.

    SHORT GROUPS
      Unprotected from   Group          Area           Patrol is enough  Restore
      now                turbine-flame  Turbine hall   no                1 of FD-301, FD-302
      2027-01-06 10:00Z  wellhead-gas   Wellhead deck  yes               1 of GD-101, GD-102

    NEXT ROUNDS
      Due                Group         By
      2027-01-06 06:45Z  wellhead-gas  Pat

    FALLING DUE
      From               Device  Why                     Needs       Extension
      now                FD-301  expires                 supervisor  No: turbine-flame would have 1 working, needs 2, and has no valid cover
      now                FD-301  outgrows its signature  supervisor  -
      now                FD-301  missed at handover      supervisor  -
      2027-01-06 09:00Z  GD-102  expires                 supervisor  Yes, to 2027-01-06 10:00Z at the latest
      2027-01-06 16:40Z  GD-102  outgrows its signature  supervisor  -
      2027-01-06 18:00Z  GD-101  expires                 supervisor  No: the cover for wellhead-gas ends first, at 2027-01-06 10:00Z

**It assumes that nothing more is logged, except that each patrol that's cover now keeps to its rounds until its booking ends.** So whatever is out stays out, even past its expiry, and a patrol that's late or in doubt never counts. A missed round can leave a group unprotected sooner than it says.

Rows are in time order, and a time that's now or past prints as "now".
- **SHORT GROUPS** has each group with fewer working devices than its minimum, and when it's left unprotected, or "-" if its cover outlasts the period. A patrol is enough if the group accepts patrols and has their minimum working. Restore says how many devices must come back, out of which.
- **NEXT ROUNDS** has the next round of each patrol that's cover for a group that's "covered by patrol", if that's due in the period and before its booking ends.
- **FALLING DUE** has each way that a granted override is overdue now, or becomes so in the period. Needs is the most junior role whose signature would last to the period's end. Extension says whether that role could extend it now, and how far if that relies on patrols, or why even the shortest extension would be refused.

## The rules file
See [example/rules.json](example/rules.json). Lengths of time are written as `30m`, `12h` or `7d`.

| Field | Meaning |
|-|-|
| `groups` | Each has a `name`, an `area`, its `devices`, and the `minimum` that must work. A device may be in several, spelled the same in each. |
| a group's `patrol` | Optional. While a patrol logs a round at least every `round_every`, this lower `minimum` applies. Without it, patrols don't count for the group. |
| `authorities` | Roles from junior to senior. Each may sign for an override until it's `up_to` old. The most senior has no `up_to`. |
| `reapply_window` | An override that's reapplied within this long of its removal keeps its age. |

The rules are refused if two devices' names look alike. That's when they differ only in case, in characters that can't be seen, in how a letter is encoded, or in their dashes, spaces and underscores. A run of those counts as one dash between two digits, and as nothing elsewhere. So GD104, GD 104 and GD_104 each clash with GD-104, while SD-1-12 and SD-11-2 don't clash.

## The log
One JSON object on each line, in time order, as in [example/log.jsonl](example/log.jsonl). Each has `at` (an RFC 3339 time), `by` (a person) and `event`. Blank lines aren't entries, and nor is a first line with only a byte-order mark.

The command takes a log with no entries as bad input, since that's what a failed export leaves. An entry that's after `--at` is enough. **So begin a new log with a handover,** and log whatever is still out.

| `event` | Other fields | Meaning |
|-|-|-|
| `override` | `device`, `until`, `role`, `reason` | Asks to take a device out. |
| `extend` | `device`, `until`, `role` | Asks for a later expiry. |
| `review` | `device`, `role` | Signs for an override at its present age. |
| `remove` | `device` | The override is off. |
| `fault` | `device`, `reason` | The device has failed. |
| `repair` | `device` | The fault is mended. |
| `patrol` | `group`, `until` | `by` starts to patrol the group. It's refused while they have a booking in another area, even one that's late or in doubt. |
| `round`, `end_patrol` | `group` | `by` has walked a round, or has stopped. |
| `pass_patrol` | `group`, `to` | `by` passes their patrol of the group to `to`, as below. |
| `handover` | `to`, `acknowledged` | `by` hands over, and lists the overridden devices that `to` was told of. It passes no patrol on. |

A `reason` has to be there, and may be any text. The sheet prints each character of it that's unsafe to print, such as a tab or a line break, as one space, and a blank reason as "(none given)".

An entry that the rules refuse is listed on the register, and changes nothing except as below. A line that can't be read, is out of order, or names an unknown device, group or role stops the replay, since no answer could then be trusted.

**A refused override is assumed to be on,** since the log can't say whether it was applied. Its device counts as out, and is shown under REFUSED AND NOT REMOVED, until a `remove` is logged for it or an override of it is granted. **Log a `remove` only when the device has no override on it at all, anyone's.** So if you never applied a refused override, make sure of that before you clear it. A refusal with "it's already overridden" needs no `remove`.

**An `extend` or a `review` that's refused with "it isn't overridden" takes its device out too,** since its override may never have been logged, or been logged as removed by mistake. From then on it counts as a refused override by that person, with a blank reason. If the device is already under REFUSED AND NOT REMOVED, its row is unchanged.

**Passing a patrol on isn't a round.** The patrol becomes `to`'s own, to walk, end, book again or pass on, and `by` keeps only their patrols of other groups. It keeps its end, its last round and its place under PATROLS, so one that's late or in doubt stays so until `to` logs a round or books it again. A `pass_patrol` is refused for the first of these that applies. A booking that's late or in doubt counts, and one that has run out doesn't.

| If | The reason given |
|-|-|
| `by` has no patrol of the group | they have no patrol booked there |
| `to` has one, as when `to` is `by` | NAME already patrols that group |
| `to` has a booking in another area | NAME is patrolling AREA |

**A refused `end_patrol` or `pass_patrol` puts each patrol of that group in doubt,** since any of them may have stopped. Each is marked under PATROLS, and isn't cover until its own next round or booking. **A `patrol` that's refused with "they're patrolling AREA" does the same to all of that person's patrols,** since they may have walked off.

**The past is judged by today's rules.** Every run replays the whole log. So raising a minimum, or adding an earlier fault, can turn an override that was granted into a refused one. Its device stays out.

An override is overdue for review if it has expired, has outgrown the authority that signed for it, or was left out of the last handover. A refused override never comes up for review.

## Limits
**Authority**
- Each entry's role is believed. There's no list of people, so nothing checks that a signer holds the role that they state.
- **A middle role whose `up_to` is left out, or is null, can sign for any age.** The rules are still accepted, and its overrides are never sent to a more senior role.
- Authority limits an override's age at signing, and not its expiry. An operator can be granted a year, and the override becomes overdue at the operator's `up_to`. One that the top role signs for ten years doesn't come up for review, so long as handovers acknowledge it.

**Devices that count as working when they may not be**
- A `remove` clears the device's override, whoever's it is. If Ben logs one for his refused request while Ann's override is still on, hers leaves the register.
- A handover's list takes nothing out. If a device is in `acknowledged` but has no override on the register, log an `override` for it.
- Slips in a device's name that the rules file isn't checked for make a second device, which counts as working while the real one is out. Examples are O for 0, SD-112 for SD-1-12, and SD-1-12 with a soft hyphen (U+00AD) for its last dash, since a soft hyphen is ignored even between digits.
- A log that was cut at the end of a line can't be noticed, so `check` may permit what the whole log would refuse.

**Patrols that count as cover when they may not be**
- No other sign that a patrol has stopped puts it in doubt. Pat may log a `round` of the galley with no booking there, book a galley group that doesn't accept patrols, or try to stop by booking again with an `until` that isn't in the future. Each is refused, but Pat's patrol of the deck is cover until its round is late, and `ahead` counts on it until its booking ends.
- A pass is taken on `by`'s word. A patrol that's passed to the wrong name, or to someone who never agreed, is cover until its round is late.
- People's names aren't checked for looking alike. "Pat", "pat" and "Pat" with an unseen character after it are three people, so one person can be cover in two areas.

**What the answers leave unsaid**
- `check` doesn't say when its yes relies on a patrol, even if a round is due that second. The register does say "under patrol".
- `show` doesn't warn when a patrol is booked again to end before an override that relies on it. `ahead` does.
- A group's past hours without cover leave no trace, once a late patrol logs its next round.
- A fault never comes up for review, and its time adds nothing to an override's age. So swapping an override for a fault, for longer than `reapply_window`, starts the age again.
- Stricter rules can take an override off OVERDUE FOR REVIEW. It moves to REFUSED AND NOT REMOVED, which doesn't show that it has expired.
- "Missed at handover" can be cleared without the next shift being told. Whoever left the override out can review it, remove and reapply it, or hand over to themselves. With no handover logged, nothing is ever missed.

**What stops every answer**
- An entry that's out of order, such as a fault that's logged a minute late, leaves no answer until the log is edited.
- So does taking a device that the log names out of the rules. If its name is put back, it counts as a working device.

## The library
`import overrides`. It uses no files and no clock. [example/library.stet](example/library.stet) is a short program to start from, and [overrides/overrides.stet](overrides/overrides.stet) lists all that's public. Its `report`, `Register.check` and `ahead` give the same answers as the command. `read_log` replays a log as `replay` does, and also gives the time of its last entry, which shows whether any was left out. Both replay a log with no entries, for which that time is none. It returns each reason as it was typed, so clean one before you print it.

## What's proved
The proofs hold for any site and any entries. They're about what the log says, judged by the rules that are given now. So a role is the one that an entry states, and a person is a name as it's spelled (see Limits).

**For one entry** ([register.stet](overrides/register.stet), [predictions.stet](overrides/predictions.stet)):
- An override or an extension is granted only if each group of its device then has its minimum, or a patrol that has kept to its rounds, isn't in doubt and is booked until the expiry. No override that's granted turns a protected group into an unprotected one.
- An override is granted, extended or signed for only by a role that may sign at its age. A review keeps the more senior signature, under the name of whoever gave it.
- An entry of any kind that meets the rules is accepted and takes effect. A fault or a handover is never refused. `Register.check` gives the answer that `Register.record` would.
- A refused entry is listed. A refused override takes its device out, and so does an extension or a review of a device that has none. A refused `end_patrol` or `pass_patrol` puts that group's patrols in doubt, and a booking that's refused for a second area does the same to that person's. No refusal changes anything else.
- Apart from being put in doubt, a booked patrol is changed, passed on or ended only by its own person's entries for its own group.
- A pass is accepted exactly when `by` has a patrol of the group, and `to` has none of it and none in another area. It changes who has that patrol, and nothing else about the booked patrols or their order. So the pass itself never changes whether or until when a group is covered, or when a round is due. Keeping the cover then takes `to`'s rounds, and no longer `by`'s.
- Nobody has patrols booked in two areas at once.
- A handover marks exactly the granted overrides that it leaves out. A mark stays until that override is reviewed, extended or removed, or until the next handover.

**For a whole log** ([log_file.stet](overrides/log_file.stet), [history.stet](overrides/history.stet)):
- `replay` and `read_log` record each entry up to and including the time that's asked for, once and in order, and none after it. They fail exactly when some line, before or after that time, can't be read, is out of order or has an unknown name. `read_log` gives the time of the log's last entry, which is after the time that's asked for exactly when an entry was left out.
- Granted overrides alone never take a group below its minimum, unless the log has a `patrol` entry for it. Even then they leave as many devices as a patrol needs. A group can still be left unprotected by a fault, a refused override or a patrol that lapses, and the report then shows that.
- Every granted override on the register was asked for in the log with the expiry that it has, when its groups could spare it, by a role that could sign. Every patrol's booking and last round were logged by whoever had it at the time, and a pass never counts as either.
- An override, granted or refused, stays on the register with the same age until its removal is recorded. Reapplying it within the window keeps that age, whatever is logged in between.
- A patrol that's put in doubt isn't cover until whoever has it logs a round or books it again, even if it's passed on.
- A device counts as working exactly when it isn't faulty, and every `override`, `extend` and `review` of it in the log has a `remove` after it. If one has none, the device is on the register, as granted or as refused.
- A device is faulty exactly when the log has a fault for it, and no repair after that.

**For the report** ([report.stet](overrides/report.stet), [predictions.stet](overrides/predictions.stet)):
- It lists each granted or refused override once until it's removed, and each fault once until it's repaired. It lists every group, and the patrols that are still booked.
- It marks a granted override as expired, escalated or missed at handover, a patrol as late, and a group as unprotected, exactly when it is. A refused override gets no such mark.
- It counts each group's working devices correctly, and names the most junior role that could sign for each granted override.
- It has an answer for every device that has no granted override. A request is granted exactly when that answer is yes, the role is the one named or one listed after it, and the expiry is in the future and no later than the answer allows.

**For the look ahead** ([outlook.stet](overrides/outlook.stet), [predictions.stet](overrides/predictions.stet)):
- Suppose that nothing changes, except that each patrol that's cover now keeps to its rounds. Then throughout the period, the report has a group unprotected, or an override overdue, exactly from the time that the look ahead gave, and never if it gave none. That logging those rounds keeps things as supposed is only tested.
- An extension logged now by the role named is granted exactly when it's to a future time, later than the present expiry, that the look ahead allows. That role is the most junior that could sign at the period's end.
- It lists the groups that are short and no others, each with the devices that are out, how many must come back, and whether a patrol is enough. It lists the next rounds that are described above, and no others.

**In the command** ([main.stet](src/main.stet)): it prints no answer from a log with no entries. The register that it loads is the replay's, cut at `--at`. A load that succeeds warns exactly when the log goes on past the time that's answered for. The warning's words are only tested. Given a register and a time, `check` chooses the exit code 0 exactly when the request would be granted, and `ahead` chooses 1 exactly when a group is unprotected in the period. No input makes it crash, short of using up its memory.

## What's only tested
- Reading the rules file, when a byte-order mark counts as blank, and turning one line of the log into an entry. The proofs start from the site and the entries that those give.
- That rules are refused if two devices' names look alike, and that good rules are accepted.
- The printed sheets, including how a reason is cleaned, and all other wording. The proofs stop at the `Report` and the `Outlook`. Tests read the sheet back, and on random logs they check that `check` does what the sheet said it would.
- The area and the total of devices that are shown for a group, the reason that a refusal gives, the order of the report's and the look ahead's rows, and that the look ahead repeats no row.
- The rest of the command: its arguments, reading its files, the time that it uses without `--at`, handing the register and the time to `show`, `check` and `ahead`, and passing the answer on to the output and the exit code.
- Size: 336,000 entries on 5,000 devices, in groups of ten, take about a second and 40 MB. Very large groups take longer, and so do refused entries, since each is kept and printed.

The register, its report and the look ahead are also compared with an independent model on random logs.

## What's checked at run time
That each name is one printable line, isn't blank and has no space at either end, and that `--for` is more than zero. The command reports each as bad input.
