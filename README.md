# Safety Override Register
On an offshore platform, operators override detectors for a while so that technicians can service them. This program tells the control room where that leaves the platform. It reads the control room's rules and a log of overrides, faults, patrols and shift handovers. It then prints a register for the handover, which shows what's out, what's overdue for review, and whether one more override is permissible. It changes no file.

The library is in overrides/, and the command that drives it is in src/. Read [Limits](#limits) before you rely on an answer.

## Printing the register
From the top of the project, build the command and run it on the example:

    stet build
    tmp/main show example/rules.json example/log.jsonl --at 2027-01-06T06:00:00Z

It prints:

    SAFETY OVERRIDE REGISTER at 2027-01-06 06:00Z
    Ann took over from Ben at 2027-01-06 06:00Z.

    UNPROTECTED GROUPS
      Group          Area          Working  Minimum  State
      turbine-flame  Turbine hall  1 of 3   2        UNPROTECTED

    OVERDUE FOR REVIEW
      Device  Age     Needs       Why
      FD-301  21h00m  supervisor  expired and not removed, outgrew its signature, missed at handover

    OVERRIDES
      Device  Age     Expires                      Signed by            Reason
      GD-101  22h00m  2027-01-06 18:00Z            Sigrid (supervisor)  new head drifts
      FD-301  21h00m  2027-01-05 13:00Z (EXPIRED)  Ann (operator)       clean optics
      GD-102  1h20m   2027-01-06 09:00Z            Ben (operator)       calibration

    REFUSED AND NOT REMOVED: none

    FAULTS
      Device  Since              Reason
      FD-302  2027-01-06 02:00Z  no signal

    PATROLS
      Group         By   Until              Last round
      wellhead-gas  Pat  2027-01-06 10:00Z  2027-01-06 05:45Z

    ALL GROUPS
      Group          Area             Working  Minimum  State
      wellhead-gas   Wellhead deck    2 of 4   3        covered by patrol
      hvac-intake    Living quarters  2 of 2   1        protected
      turbine-flame  Turbine hall     1 of 3   2        UNPROTECTED
      galley-smoke   Living quarters  2 of 2   1        protected

    ONE MORE OVERRIDE
      Yes, by operator, under patrol and to 2027-01-06 10:00Z at the latest
        GD-103, GD-104
      Yes, by operator
        GD-201, SD-401, SD-402
      No: turbine-flame would have 1 working, needs 2, and has no valid cover
        FD-302
      No: turbine-flame would have 0 working, needs 2, and has no valid cover
        FD-303

    REFUSED ENTRIES
      At                 By   Entry            Why
      2027-01-05 21:00Z  Ben  override GD-101  at its age it needs supervisor
      2027-01-06 04:40Z  Ben  override GD-102  wellhead-gas would have 2 working, needs 3, and has no valid cover

## Asking for one more override
`check` says whether an override would be granted, and if not, why. It logs nothing.

    tmp/main check example/rules.json example/log.jsonl GD-103 --for 4h --role operator --at 2027-01-06T06:00:00Z

It prints:

    Permitted: GD-103 can be overridden until 2027-01-06 10:00Z.

## Looking ahead
`ahead` says what the coming shift will have to deal with. Its period runs from now, or `--at`, for the length of `--for`, and includes both ends.

    tmp/main ahead example/rules.json example/log.jsonl --for 12h --at 2027-01-06T06:00:00Z

It prints:

    LOOK AHEAD from 2027-01-06 06:00Z to 2027-01-06 18:00Z
    Assumes that nothing is removed or repaired, and that rounds are kept.

    SHORT GROUPS
      Unprotected from   Group          Area           Patrol is enough  Restore
      now                turbine-flame  Turbine hall   no                1 of FD-301, FD-302
      2027-01-06 10:00Z  wellhead-gas   Wellhead deck  yes               1 of GD-101, GD-102

    NEXT ROUNDS
      Due                Group         By
      2027-01-06 06:45Z  wellhead-gas  Pat

    FALLING DUE
      From               Device  Why                     Needs       Extension
      now                FD-301  expires                 supervisor  No: turbine-flame would have 1 working, needs 2, and has no valid cover
      now                FD-301  outgrows its signature  supervisor  -
      now                FD-301  missed at handover      supervisor  -
      2027-01-06 09:00Z  GD-102  expires                 supervisor  Yes, to 2027-01-06 10:00Z at the latest
      2027-01-06 16:40Z  GD-102  outgrows its signature  supervisor  -
      2027-01-06 18:00Z  GD-101  expires                 supervisor  No: the cover for wellhead-gas ends first, at 2027-01-06 10:00Z

**It assumes that nothing more is logged, except that each patrol that's cover now keeps to its rounds until its booking ends.** So whatever is out stays out, even past its expiry, and a patrol that's late or in doubt never counts. A missed round can leave a group unprotected sooner than it says.

Rows are in time order, and a time that's now or past prints as "now".
- **SHORT GROUPS** has each group with fewer working devices than its minimum, and when it's left unprotected, or "-" if its cover outlasts the period. A patrol is enough if the group accepts patrols and has their minimum working. Restore says how many devices must come back, out of which.
- **NEXT ROUNDS** has the next round of each patrol that's cover for a group that's "covered by patrol", if that's due in the period and before its booking ends.
- **FALLING DUE** has each way that a granted override is overdue now, or becomes so in the period. Needs is the most junior role whose signature would last to the period's end. Extension says whether that role could extend it now, and how far if that relies on patrols, or why even the shortest extension would be refused.

## Times and exit codes
Each command answers for now unless there's an `--at`, and reads the log from standard input if it's given as `-`.

When `--at` leaves entries out, each command writes one line to standard error: "later entries aren't counted, the last at TIME". Its answer and its exit code are still those for `--at`, so they take no account of a fault that a fast clock logged just after it. Without `--at`, an entry in the future is bad input.

The exit code is 0 for a register or a permitted override, 1 for a refused one, 2 for bad input, and 3 if the output was lost. `ahead` exits with 1 if any group is unprotected at any time in its period, and else with 0. It prints everything either way.

## The rules file
The rules are a JSON file, such as [example/rules.json](example/rules.json). Lengths of time are written as `30m`, `12h` or `7d`.

| Field | Meaning |
|-|-|
| `groups` | Each has a `name`, an `area`, its `devices`, and the `minimum` that must work. A device may be in several, spelled the same in each. |
| a group's `patrol` | Optional. While a patrol logs a round at least every `round_every`, this lower `minimum` applies. Without it, patrols don't count for the group. |
| `authorities` | Roles from junior to senior. Each may sign for an override until it's `up_to` old. The most senior has no `up_to`. |
| `reapply_window` | An override that's reapplied within this long of its removal keeps its age. |

The rules are refused if two devices' names look alike. That's when they differ only in case, in characters that can't be seen, in how a letter is encoded, or in their dashes, spaces and underscores. A run of those counts as one dash between two digits, and as nothing elsewhere. So GD104, GD 104 and GD_104 each clash with GD-104, while SD-1-12 and SD-11-2 don't clash.

## The log
The log has one JSON object on each line, in time order, as in [example/log.jsonl](example/log.jsonl). Each has `at` (an RFC 3339 time), `by` (a person) and `event`. Blank lines aren't entries, and nor is a first line with only a byte-order mark.

| `event` | Other fields | Meaning |
|-|-|-|
| `override` | `device`, `until`, `role`, `reason` | Asks to take a device out. |
| `extend` | `device`, `until`, `role` | Asks for a later expiry. |
| `review` | `device`, `role` | Signs for an override at its present age. |
| `remove` | `device` | The override is off. |
| `fault` | `device`, `reason` | The device has failed. |
| `repair` | `device` | The fault is mended. |
| `patrol` | `group`, `until` | `by` starts to patrol the group. |
| `round`, `end_patrol` | `group` | `by` has walked a round, or has stopped. |
| `pass_patrol` | `group`, `to` | `by` passes their patrol of the group to `to`. |
| `handover` | `to`, `acknowledged` | `by` hands over, and lists the overridden devices that `to` was told of. It neither ends a patrol nor passes one on. |

A `reason` has to be there, and may be any text. The sheet prints each character of it that's unsafe to print, such as a tab or a line break, as one space, and a blank reason as "(none given)".

A line that can't be read, is out of order, or names an unknown device, group or role is bad input, since no answer could then be trusted. So is a log with no entries, since that's what a failed export leaves, though an entry that's after `--at` is enough. **So begin a new log with a handover,** and log whatever is still out.

## How entries are judged
Every run replays the whole log, so **the past is judged by today's rules.** Raising a minimum, or adding an earlier fault, can turn an override that was granted into a refused one. Its device stays out.

### When an override is granted
An `override` is granted when all of these hold:
1. The device has no granted override already.
2. Its `until` is in the future.
3. Each group that the device is in can spare it. Without the device, the group has either its `minimum` working, or its patrol's `minimum` working and one patrol that's cover and is booked until the override expires.
4. Its `role` may sign for an override of that age.

A device isn't working while it has a fault or an override, whether that was granted or refused, and even if it has expired. An override's age counts from when it was first asked for. One that's reapplied within `reapply_window` of its removal keeps its age, and the gap counts too.

An `extend` needs a granted override, an `until` that's later than its expiry, and 2 to 4. A `review` needs a granted override, and 4.

A granted override is overdue for review if it has expired, has outgrown the authority that signed for it, or was left out of the last handover. A refused override never comes up for review.

### When a patrol is cover
A patrol is cover for its group when all of these hold:
1. It's still booked. It hasn't been ended, and its `until` hasn't come.
2. Its last round is no older than the group's `round_every`. A booking counts as a round.
3. It isn't in doubt, which it can be after a refused entry, as below.

A `patrol` is accepted if the group accepts patrols, its `until` is in the future, and `by` has no booking in another area, even one that's late or in doubt.

**Passing a patrol on isn't a round.** The patrol becomes `to`'s own, to walk, end, book again or pass on, and `by` keeps only their patrols of other groups. It keeps its end, its last round and its place under PATROLS, so one that's late or in doubt stays so until `to` logs a round or books it again. A `pass_patrol` is refused for the first of these that applies. A booking that's late or in doubt counts, and one that has run out doesn't.

| If | The reason given |
|-|-|
| `by` has no patrol of the group | they have no patrol booked there |
| `to` has one, as when `to` is `by` | NAME already patrols that group |
| `to` has a booking in another area | NAME is patrolling AREA |

### What a refused entry changes
An entry that the rules refuse is listed under REFUSED ENTRIES. It changes nothing else, except in these cases, where the program stops counting on protection that may be gone.

| The refused entry | What it changes |
|-|-|
| An `override` of a device with no granted one | The override is assumed to be on, since the log can't say whether it was applied. |
| An `extend` or a `review` of a device with no override, granted or refused | An override by that person, with a blank reason, is assumed to be on. It may never have been logged, or been logged as removed by mistake. |
| An `end_patrol` or a `pass_patrol` | Each patrol of that group is put in doubt, since any of them may have stopped. |
| A `patrol`, with "they're patrolling AREA" | Each of that person's patrols is put in doubt, since they may have walked off. |

A patrol that's in doubt is marked under PATROLS, and isn't cover until its own next round or booking.

An override that's assumed to be on counts as a refused one. It's shown under REFUSED AND NOT REMOVED, and its device is out until a `remove` is logged for it or an override of it is granted. **Log a `remove` only when the device has no override on it at all, anyone's.** So if you never applied a refused override, make sure of that before you clear it. A refusal with "it's already overridden" needs no `remove`.

## Limits
**Authority**
- Each entry's role is believed. There's no list of people, so nothing checks that a signer holds the role that they state.
- **A middle role whose `up_to` is left out, or is null, can sign for any age.** The rules are still accepted, and its overrides are never sent to a more senior role.
- Authority limits an override's age at signing, and not its expiry. An operator can be granted a year, and the override becomes overdue at the operator's `up_to`. One that the top role signs for ten years doesn't come up for review, so long as handovers acknowledge it.

**Devices that count as working when they may not be**
- A `remove` clears the device's override, whoever's it is. If Ben logs one for his refused request while Ann's override is still on, hers leaves the register.
- A handover's list takes nothing out. If a device is in `acknowledged` but has no override on the register, log an `override` for it.
- Slips in a device's name that the rules file isn't checked for make a second device, which counts as working while the real one is out. Examples are O for 0, SD-112 for SD-1-12, and SD-1-12 with a soft hyphen (U+00AD) for its last dash, since a soft hyphen is ignored even between digits.
- A log that was cut at the end of a line can't be noticed, so `check` may permit what the whole log would refuse.

**Patrols that count as cover when they may not be**
- No other sign that a patrol has stopped puts it in doubt. Pat may log a `round` of the galley with no booking there, book a galley group that doesn't accept patrols, or try to stop by booking again with an `until` that isn't in the future. Each is refused, but Pat's patrol of the deck is cover until its round is late, and `ahead` counts on it until its booking ends.
- A pass is taken on `by`'s word. A patrol that's passed to the wrong name, or to someone who never agreed, is cover until its round is late.
- People's names aren't checked for looking alike. "Pat", "pat" and "Pat" with an unseen character after it are three people, so one person can be cover in two areas.

**What the answers leave unsaid**
- `check` doesn't say when its yes relies on a patrol, even if a round is due that second. The register does say "under patrol".
- `show` doesn't warn when a patrol is booked again to end before an override that relies on it. `ahead` does.
- A group's past hours without cover leave no trace, once a late patrol logs its next round.
- A fault never comes up for review, and its time adds nothing to an override's age. So swapping an override for a fault, for longer than `reapply_window`, starts the age again.
- Stricter rules can take an override off OVERDUE FOR REVIEW. It moves to REFUSED AND NOT REMOVED, which doesn't show that it has expired.
- "Missed at handover" can be cleared without the next shift being told. Whoever left the override out can review it, remove and reapply it, or hand over to themselves. With no handover logged, nothing is ever missed.

**What stops every answer**
- An entry that's out of order, such as a fault that's logged a minute late, leaves no answer until the log is edited.
- So does taking a device that the log names out of the rules. If its name is put back, it counts as a working device.

## The library
A Stet program uses the library by writing `import overrides`. The library uses no files and no clock. [example/library.stet](example/library.stet) is a short program to start from, and [overrides/overrides.stet](overrides/overrides.stet) lists all that's public. Its `report`, `Register.check` and `ahead` give the same answers as the command. `read_log` replays a log as `replay` does, and also gives the time of its last entry, which shows whether any was left out. Both replay a log with no entries, for which that time is none. The library returns each reason as it was typed, so clean one before you print it.

## What's proved
`stet prove` checks these for any rules and any entries. They're about what the log says, so a role is the one that an entry states, and a person is a name as it's spelled.

- **Granting.** An override or an extension is granted exactly when the conditions above hold. No override that's granted turns a protected group into an unprotected one, and nobody signs for one that's older than their role allows. A fault, a refused override or a patrol that lapses can still leave a group unprotected.
- **Other entries.** Each is accepted exactly when it meets the rules, and then takes effect. A fault or a handover is never refused. A refused entry changes just what the table above says.
- **Nothing is forgotten.** A device counts as working exactly when every fault of it in the log has a `repair` after it, and every `override`, `extend` and `review` has a `remove` after it. An override stays on the register with the same age until it's removed, and reapplying it within the window keeps that age.
- **Patrols.** One that's put in doubt isn't cover until whoever has it logs a round or books it again. A pass changes who walks, and never whether or until when a group is covered, or when a round is due. Nobody has patrols booked in two areas at once.
- **Replaying.** Each entry up to the time that's asked for is recorded once and in order, and no later one is. The replay fails exactly when some line can't be read, is out of order or has an unknown name.
- **The register.** The library's report lists each override and each fault that's outstanding, once. It marks a granted override as overdue, a patrol as late and a group as unprotected exactly when it is. One more override is granted exactly when the report's answer for that device allows it.
- **The look ahead.** If things go as it assumes, a group is unprotected, or an override is overdue, exactly from the time that it gives, and never in its period if it gives none. An extension by the role that it names is granted exactly when it's to a later, future time that the look ahead allows.
- **The command.** It gives no answer from a log with no entries. When it loads a log, it warns exactly if entries were left out. Given the register and the time, `check` and `ahead` choose between the exit codes 0 and 1 as described above. No input makes it crash, short of using up its memory.

`stet prove --list-claims` gives the exact statements, and some smaller ones.

## What's only tested
`stet test --scripts` runs the tests. Among them, the register, its report and the look ahead are compared with an independent model on random logs. Only tests cover these:

- Reading the rules file, including the check for names that look alike, and turning a line of the log into an entry or skipping it as blank. The proofs start from the rules and the entries that those give.
- The printed sheets and all other wording, including how a reason is cleaned. The proofs stop at the library's `Report` and `Outlook`.
- The reason that a refusal gives, the order of rows, a group's area and total of devices, and that the look ahead repeats no row.
- That logging the rounds makes things go as the look ahead assumes.
- The rest of the command: its arguments, reading its files, the time that it uses without `--at`, handing the register and the time to `show`, `check` and `ahead`, and passing the answer on to the output and the exit code.
- Size: 336,000 entries on 5,000 devices, in groups of ten, take about a second and 40 MB. Very large groups take longer, and so do refused entries, since each is kept and printed.

Two things are checked on every run, and reported as bad input. Each name has to be one printable line that isn't blank and has no space at either end, and `--for` has to be more than zero.
