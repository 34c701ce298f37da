# camtab
On a packaging line, glue nozzles and grippers switch at set angles of a rotating shaft. A cam controller switches
them from a table of angles. Each device reacts late, so the faster the shaft turns, the earlier its signal has to come.

camtab writes those tables, in place of the old C writer. You give it a plan, which says where each device should be
active and how late it reacts. It writes a table and a timing chart for each band of speeds, and says at which angles
it's safe to change from one table to another. It refuses a band in which two conflicting devices would be active
together.

## Writing tables
Build camtab with `stet release -o out/camtab`, which needs a C compiler. To use it elsewhere, ship the whole of out/.

This is the plan in examples/cartoner.plan:

    # A carton sealer. Angles are in degrees, delays in milliseconds and speeds in rpm.
    device Leimdüse output 0 on-delay 12 off-delay 8
    device Greifer  output 1 on-delay 35 off-delay 25
    device Presse   output 2 delay 20
    device Sauger   output 3 delay 20

    pulse Leimdüse 345 25    # crosses zero
    pulse Leimdüse 50 70
    pulse Greifer  100 210
    pulse Presse   230 320
    pulse Sauger   120 230

    forbid Leimdüse Greifer
    forbid Leimdüse Presse
    forbid Greifer Presse

    band 0 60
    band 60 150
    band 150 300

Each `device` line gives a device's output and its delay, and each `pulse` line says from which angle to which it should
be active. A `forbid` line names two devices that must never be active together, and each `band` line asks for a table.
This command writes the tables into a new folder, `tables`:

    $ out/camtab write examples/cartoner.plan tables
    0-60rpm.cam: 10 rows, devices within 6.3° of the plan
    60-150rpm.cam: 10 rows, devices within 9.5° of the plan
    150-300rpm.cam: 10 rows, devices within 15.8° of the plan
    change between 0-60rpm.cam and 60-150rpm.cam: safe from 226.5° to 307.3°
    change between 60-150rpm.cam and 150-300rpm.cam: safe from 217.5° to 292.9°

Each band now has a .cam file for the controller, and an .svg chart to look at. A table is timed for the middle of its
band, and the "within" figure says how far a device can be from its planned angles anywhere in that band. Narrower bands
keep the devices closer to the plan, and may cure an overlap. The last two lines say where the controller may change
tables.

**A table is only safe inside its band.** Running it at another speed, as in a stop, can put conflicting
devices on together, or lose a pulse, and camtab doesn't check that. If the example's 150-300 rpm table is
still in use at 40 rpm or less, Leimdüse and Greifer are active together.

`show` lists a table's rows as the old C reader plays them, with output 0 at the right:

    $ out/camtab show tables/60-150rpm.cam
    60-150 rpm
    angle  outputs 15..0
      0.0  0000000000000001
     20.0  0000000000000000
     42.4  0000000000000001
     65.0  0000000000000000
     77.9  0000000000000010
    107.4  0000000000001010
    194.2  0000000000001000
    217.4  0000000000000100
    307.4  0000000000000000
    337.4  0000000000000001

The exit code says how a command went. Picked bands are those that camtab chooses itself, as a later section explains.

| Exit code | Meaning |
|-|-|
| 0 | Every band has a table. Picked bands cover the whole range. |
| 1 | Some band has none, or picking stopped short, and the message says why. The other bands' tables are written. |
| 2 | The command line, the plan or the table to show is wrong or can't be read. |
| 3 | Output couldn't be written, the folder was refused, or the old reader disagreed with a table. |

## The plan
A plan is a UTF-8 text file, with one statement on each line. `#` begins a comment.

| Statement | Meaning |
|-|-|
| `device glue output 0 delay 12` | A device on output 0 to 15, which reacts 12 ms late. Declare it before you use it. |
| `device grip output 1 on-delay 35 off-delay 25` | One that starts and stops with different delays. |
| `pulse glue 345 25` | The device itself should be active from 345° to 25°, through zero. |
| `forbid glue grip` | These two must never be active together. |
| `tolerance glue 1.5` | It must start and stop no more than 1.5° from its planned angles, at every speed in a band. One for each device at most. |
| `band 60 150` | Write a table for 60 to 150 rpm, including both. |
| `band 0 20 without glue spray` | The same, but keep these devices off. Each has to be declared above, and named once. |
| `speeds 0 300 overlap 5` | Pick bands from 0 to 300 rpm, each overlapping the one before by 5 rpm. The overlap has to be less than the highest speed minus the lowest. |

A plan has either `band` lines or one `speeds` line. **Put them last.** Nothing marks the end of a plan, so one that's
cut short can lose a `forbid` unnoticed, and still get its tables.

Angles and tolerances go from 0 to 360 in steps of 0.1, and a tolerance of 360 isn't 0. Delays go up to an hour
in steps of 0.001 ms, and speeds are whole rpm up to 65535. Write decimals with a point. legacy/nock.h describes
a table's bytes.

**Two devices can't have twin names,** since a `forbid` of one could pass for a `forbid` of the other. Set aside
invisible characters and special spaces, and count each accent as a character of its own. Two names are twins if
they're then equally long, and every place where they differ has two letters of different alphabets (Unicode
scripts), as with `Presse` and a `Рresse` whose first letter is Cyrillic. The later `device` line is blamed. Any other
name may use or mix any alphabets. Letters that Unicode gives to no one script count as one more alphabet. So `µP`
with a micro sign is a twin of `μP` with a Greek mu, and also of `uP`.

That rule doesn't go by looks. It refuses some names that don't look alike, such as `ΔP` and `DP`, and lets
`Ventil1` and `Ventill` through.

## Changing tables
For two tables the fitter sets one angle, in steps of 0.1°. The controller changes there, up or down, at a
speed that both bands include. It plays the old table before that angle, and the new one from that angle on.
At the wrong angle, that can lose or double a pulse, or put conflicting devices on together.

So `write` puts the tables that it wrote in order of lowest speed, and then of highest, and goes through them from
the second on. A line names the earlier table first.
- A band that's written by hand, on a `band` line, gets a line with every earlier table that shares a speed with it,
  in that order.
- If there's none, it gets one `no speed in common` line, with the earlier table whose highest speed is greatest.
  On a tie, that's the last of them.
- **Picked bands get a line only for each table and the next,** even where others share a speed.

An angle is safe if no signal moves across it from one table to the other, and a change there, in either direction
and at any speed that both bands include, brings no conflicting devices together, loses no pulse and closes no pause.

If only one of the two tables has a device, an angle inside one of its signals isn't safe, since the device would
get just a part of that pulse. Its conflicts count too, even if no table has both devices, as it may still be
acting after the change.

| The line ends in | Meaning |
|-|-|
| `safe from 289.1° to 26.9°` | The longest unbroken run of safe angles, including both ends. This one passes through zero. |
| `safe at any angle` | Every angle is safe. |
| `no safe angle` | No angle is. Narrower bands move the signals less, and may leave one. |
| `no speed in common` | The bands share no speed, so the controller can't change between them. |

For bands that are written by hand, these lines are advice. They refuse no table, and don't affect the exit code.
So the exit code can be 0 although some speeds have no table, or a pair has no safe angle. Picked bands always have
a safe angle.

**Let neighboring bands overlap by a few rpm,** as in `band 0 65` and `band 60 150`, to leave the controller
time to reach the angle.

**One change at a time is checked, at a steady speed.** That doesn't cover speeding up or braking during a
change, or a second change while signals from before the first are still taking effect.

**A safe angle doesn't promise the order of conflicting devices.** A change can take one short pulse right over
another, so that the two act in the wrong order, but never together. That doesn't make the angle unsafe.
Tolerances are the way to keep their order: give the two devices tolerances that add up to no more than the
planned gap between their pulses.

## Tolerances and picked bands
In place of `band` lines, a plan can give the line's range of speeds, and how far off each device may be:

    device glue output 0 on-delay 12 off-delay 8
    device grip output 1 on-delay 35 off-delay 25
    pulse glue 345 25
    pulse grip 100 210
    forbid glue grip
    tolerance glue 4
    tolerance grip 12
    speeds 0 300 overlap 5

That gets the same tables and charts as if these three bands had been written by hand:

    0-111rpm.cam: 5 rows, devices within 11.7° of the plan
    106-216rpm.cam: 5 rows, devices within 11.6° of the plan
    211-300rpm.cam: 5 rows, devices within 9.4° of the plan
    change between 0-111rpm.cam and 106-216rpm.cam: safe from 201.8° to 333.3°
    change between 106-216rpm.cam and 211-300rpm.cam: safe from 185.9° to 326.5°

A band that breaks a tolerance is refused, even one that's written by hand. Being off by exactly the tolerance
is allowed. A device with no tolerance, or no pulses, limits nothing.

    camtab: no table for 55-120 rpm: glue would be 3.9° off, and its tolerance is 3.6°

The first band starts at the lowest speed, and each later one at the top of the one before, minus the overlap.
Each gets the highest top at which it qualifies:
1. It's wider than the overlap, and its top isn't above the highest speed.
2. It would get a table if it were written by hand.
3. Unless it's the first, there's a safe angle to change between it and the one before.

If no band qualifies, camtab writes the tables that it has so far, and exits with 1. It gives the reason for the
narrowest band that could have come next:

    camtab: no table for 60-65 rpm: no safe angle to change from 0-64rpm.cam

**camtab never goes back to narrow an earlier band.** A wide band can leave no safe angle to whatever follows it.
So after `no safe angle`, a tighter tolerance may get further.

**Picking leaves no margin.** One safe angle is enough for a band, so a line can say `safe from 4.1° to 4.1°`. And with
no tolerances, a band is widened until one more rpm would be a collision. Tighter tolerances give narrower bands.

**A tolerance doesn't keep a pulse's length.** If a device's on and off delays differ, a pulse can shrink to almost
nothing at one end of a band, and still start and stop within its tolerance. Only the chart shows that.

## Leaving a device out
At a crawl, glue would pool on the carton. So a `band` line can end with the devices to leave out:

    device glue output 0 delay 20
    device grip output 1 delay 50
    pulse glue 345 25
    pulse grip 100 210
    forbid glue grip
    band 0 20 without glue
    band 15 60

That band's table keeps their outputs off all the way round, and its line names them:

    0-20rpm.cam: 3 rows, devices within 3.0° of the plan, without glue
    15-60rpm.cam: 5 rows, devices within 6.8° of the plan
    change between 0-20rpm.cam and 15-60rpm.cam: safe from 207.1° to 340.5°

The table, its "within" figure and any refusal are what they would be if those devices had no pulses. In the
chart, each keeps an empty lane that's marked "left out". A band may leave out every device.

A file is named by its speeds alone, so two bands can't have the same speeds, whatever they leave out. A `speeds`
line takes no `without`: picked bands have every device.

## The output folder
The folder has to be new or empty. An empty folder is replaced by a new one, so it can't be `.` or a link.

**To write into a shared folder, name a new folder inside it.** An empty folder whose group isn't the effective group
that camtab runs under would lose that group. So it's refused with exit code 3, and left just as it was. Any other
empty folder is replaced, and still loses its access list, and the permissions that the umask takes away. If the folder
above it has the setgid bit, it gets that one's group, as any new folder there does.

## How sure it is
### What's proved
These hold for every plan, with the shaft at a steady speed. In a band that leaves a device out, that device counts as
having no pulses.

**The plan**
- A plan that's accepted holds just what its lines say. No `forbid`, pulse, device, tolerance, band, name after
  `without` or range of speeds is dropped or added, and no two devices share an output or a name.
- No device's name is a twin of an earlier one's. Telling whether two names are twins is only tested.
- No comment runs on past a line break of any kind, where it could pass for a statement.

**Each table,** at every speed in its own band, including fractions of an rpm
- Conflicting devices are never active together.
- Each planned pulse has one signal, and is never lost or joined to another, across zero or elsewhere.
- No device starts or stops further from the plan than its tolerance, or than the "within" figure. A figure 0.1°
  smaller wouldn't be true. In the middle of the band, each device is within 0.05° of the plan.
- The table holds exactly those signals, in the fewest rows, with simultaneous changes in one row.
- It never signals a device that its band leaves out, and leaving one out moves or drops no other device's signals.
- With all delays at zero, it's the same, byte for byte, as the table from a model of the old writer.

**Refusals and picking**
- A band that's written by hand is refused only if its table would put conflicting devices on together, lose or
  join a pulse, or break a tolerance. The pulses that are blamed do have that fault. With no delays, it's refused
  just when the plan itself has conflicting devices on at one angle.
- A tolerance is blamed only if the band has no other fault. The device that's named is the first one declared
  that's too far off, and the figure is its own, rounded up.
- Each picked band is the widest that qualifies. Picked bands leave no gap, and each has a safe angle to change from
  the one before.
- Picking either covers the whole range, or stops because no next band qualifies. Only then is a band refused: the
  narrowest that could have come next, for a reason that's true of it.

**Changing tables,** for one change, up or down, at a speed that both bands include
- Just the pairs that "Changing tables" describes get advice, and in that order. Among tables that are written by
  hand, any two that share a speed get it exactly once, whatever other bands there are. Two get "no speed in common"
  only if no table has any speed between theirs.
- A change at an angle that's found safe never has conflicting devices active together, even turns later.
- At such an angle, a device that both tables have still gets each pulse once in each turn, whole and not joined to
  another. A device that only one has gets just the pulses whose signals begin while that table is in use, each whole.
- Two pulses keep their order through a change, if their devices' tolerances add up to no more than the planned
  gap between them.
- The run of safe angles that's found is the longest, and the first of its length. "No safe angle", "any angle" and
  "no speed in common" are each found just when they're true.

**The whole run**
- Each band gets either a refusal, or its own table under a name that no other band has.
- Only those tables and a chart for each are handed over to be saved, and only after the old reader has played
  every table. The program has no other way to change a file.
- Nothing on the disk is changed if the output folder is found to be empty and of another group. It's looked at just
  before saving, so that doesn't cover a folder that someone makes or changes meanwhile.
- The Stet code in src/ never overflows or indexes out of range.

One more thing is checked on every run. The old reader has to accept each table, see its band, and play exactly those
signals at all 3600 angles. Otherwise nothing is written.

### What's only tested
- The real C writer agrees with its model, and the rest of the C code works.
- A well-formed plan gets past the parser, and the right line is blamed if a plan doesn't.
- Twin names are told apart from others by their invisible characters, accents and alphabets.
- The files that are handed over reach the disk unchanged, and the folder appears whole or not at all, even after a
  kill, a power cut or a disk fault.
- An empty folder of camtab's own group is replaced, and a new folder inside a shared one gets its group.
- Each table's line, each refusal and the advice on changing tables are printed as they were found.
- The advice takes only seconds for a pair of the densest tables, and so does picking for 16 devices with
  100 pulses, from 0 to 1000 rpm.
- A band's `without` leaves the other bands' charts as they were.
- The charts, the order in which conflicts are listed and blamed, the exit codes and the wording of messages are right,
  including how their numbers are printed.

### Where to read what the proofs mean
Start with the claims on `write` and `save` in src/main.stet, on `Plan.parse` in src/plan.stet, and on `Job.new` in
src/job.stet. They judge the code against seven modules that are never run, whose `pub proof fn`s say what follows from
the rules.

| Module | What it says |
|-|-|
| src/statement.stet | What a line of the plan means |
| src/rules.stet | When a band gets a table |
| src/table_rules.stet | What that table has to be |
| src/change_rules.stet | When it's safe to change tables |
| src/pair_rules.stet | Which tables get advice on that |
| src/pick_rules.stet | Which bands are to be picked |
| src/job_rules.stet | What a whole run has to make of a plan |

Those modules take their angles and speeds from src/shaft.stet and src/motion.stet, and a signal's advance and length
from src/timing.stet. A few more terms stand beside their types. src/plan.stet says what a plan holds,
src/angle_set.stet which run of angles is the longest, and src/schedule.stet and src/track.stet when a refusal is true.
The folders named proofs/ hold only the steps of proofs, so you can skip them.

### Running the checks
    stet test                        # runs the tests in src/, in seconds
    stet prove --thorough            # proves every claim
    stet test --thorough --scripts   # runs all the tests and the scripts in test/, in about a minute

Always give `--thorough` with `--scripts`. Without it the scripts get a build that isn't optimized, and test/largest.sh
takes over five minutes.
