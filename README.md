# camtab
Writes the timing tables of a rotary cam controller, in place of the old C writer. Devices react late, so
for each speed band it advances every signal by its device's delay, puts simultaneous changes in one row,
and refuses the table if conflicting devices would be active together. Each table is played back by the
old C reader before it's saved, and gets an SVG timing chart. camtab also says at which angles it's safe to
change from one table to the next.

## Running it
Build it with `stet release -o out/camtab`, which needs a C compiler. Ship the whole of out/.

    $ out/camtab write examples/cartoner.plan tables
    0-60rpm.cam: 10 rows, devices within 6.3° of the plan
    60-150rpm.cam: 10 rows, devices within 9.5° of the plan
    150-300rpm.cam: 10 rows, devices within 15.8° of the plan
    change between 0-60rpm.cam and 60-150rpm.cam: safe from 226.5° to 307.3°
    change between 60-150rpm.cam and 150-300rpm.cam: safe from 217.5° to 292.9°
    $ out/camtab show tables/60-150rpm.cam
    60-150 rpm
    angle  outputs 15..0
      0.0  0000000000000001
     20.0  0000000000000000
    ...

`write` puts each band's .cam and .svg in a folder that has to be new or empty. An empty folder is replaced
by a new one, so it can't be `.` or a link, and it doesn't keep its group or access list.

A table is timed for the middle of its band, so narrower bands keep the devices closer to the plan, and may
cure an overlap.

**A table is only safe inside its band.** Running it at another speed, as in a stop, can put conflicting
devices on together, or lose a pulse, and camtab doesn't check that. If the example's 150-300 rpm table is
still in use at 40 rpm or less, Leimdüse and Greifer are active together.

| Exit code | Meaning |
|-|-|
| 0 | Every band has a table. |
| 1 | Some band has none, and the message says why. The other bands' tables are written. |
| 2 | The command line, the plan or the table to show is wrong or can't be read. |
| 3 | Output couldn't be written, or the old reader disagreed with a table. |

## Changing tables
For two tables the fitter sets one angle, in steps of 0.1°. The controller changes there, up or down, at a
speed that both bands include. It plays the old table before that angle, and the new one from that angle on.
At the wrong angle, that can lose or double a pulse, or put conflicting devices on together.

So `write` puts the tables that it wrote in order of lowest speed, and then of highest, and prints a line for
each table and the next. An angle is safe if no signal moves across it from one table to the other, and a change
there, in either direction and at any speed that both bands include, brings no conflicting devices together,
loses no pulse and closes no pause.

| The line ends in | Meaning |
|-|-|
| `safe from 289.1° to 26.9°` | The longest unbroken run of safe angles, including both ends. This one passes through zero. |
| `safe at any angle` | Every angle is safe. |
| `no safe angle` | No angle is. Narrower bands move the signals less, and may leave one. |
| `no speed in common` | The bands share no speed, so the controller can't change between them. |

These lines are advice. They refuse no table, and don't affect the exit code.

**Let neighboring bands overlap by a few rpm,** as in `band 0 65` and `band 60 150`, to leave the controller
time to reach the angle.

**One change at a time is checked, at a steady speed.** That doesn't cover speeding up or braking during a
change, or a second change while signals from before the first are still taking effect.

## The plan
A UTF-8 text file, with one statement on each line. `#` begins a comment.

| Statement | Meaning |
|-|-|
| `device glue output 0 delay 12` | A device on output 0 to 15, which reacts 12 ms late. Declare it before you use it. |
| `device grip output 1 on-delay 35 off-delay 25` | One that starts and stops with different delays. |
| `pulse glue 345 25` | The device itself should be active from 345° to 25°, through zero. |
| `forbid glue grip` | These two must never be active together. |
| `band 60 150` | Write a table for 60 to 150 rpm, including both. |

Angles go from 0 to 360 in steps of 0.1, delays up to an hour in steps of 0.001 ms, and speeds are whole
rpm up to 65535. Write decimals with a point. legacy/nock.h describes a table's bytes.

## How sure it is
The proofs judge the code against four modules that are never run: src/statement.stet says what a line of
the plan means, src/rules.stet when a band is safe, src/table_rules.stet what its table has to be, and
src/change_rules.stet when it's safe to change tables.

**Proved,** with the shaft at a steady speed:
- A plan that's accepted holds just what its lines say. No `forbid`, pulse, device or band is dropped or
  added, and no two devices share an output or a name.
- No comment runs on past a line break of any kind, where it could pass for a statement.
- In an accepted band, conflicting devices are never active together, at any speed, including fractions of
  an rpm. Each planned pulse has one signal, and is never lost or joined to another, across zero or elsewhere.
- In the middle of the band, each device starts and stops within 0.05° of its planned angles.
- The "within" figure holds for every start and stop at every speed in the band, and 0.1° less wouldn't.
- A band is refused only if, timed for its middle, it would have such an overlap, or would lose or join a
  pulse in the table or at the device. The pulses that are blamed do have that fault. With no delays, a band
  is refused just when the plan itself has conflicting devices on at one angle.
- A table holds exactly those signals, in the fewest rows, with simultaneous changes in one row.
- With all delays at zero, a table equals that of a model of the old writer, byte for byte.
- Each band gets either a refusal, or its own table under a name that no other band has. Only those tables
  and a chart for each are handed over to be saved, after the old reader has played every table. The
  program has no other way to change a file.
- Each table and the next, in order of speed, get their own advice on changing. One change at an angle that's
  found safe, up or down, at any speed that both bands include, never has conflicting devices active together,
  even turns later. Each pulse is still signaled once in each turn, in one piece, and is never lost or joined to
  another at the device.
- The run that's found is the longest safe one, and the first of its length. "No safe angle", "any angle" and
  "no speed in common" are each found just when they're true.
- The Stet code in src/ never overflows or indexes out of range.

**Checked on every run:** the old reader accepts each table, sees its band, and plays exactly those signals
at all 3600 angles. Otherwise nothing is written.

**Only tested,** which is where the proofs stop:
- That the real C writer agrees with its model, and all the rest of the C code.
- That a well-formed plan gets past the parser, and which line is blamed if one doesn't.
- That two names are refused if they differ only in invisible characters or in how an accent was typed.
- That the files which are handed over reach the disk unchanged, and that the folder appears whole or not at
  all, even after a kill, a power cut or a disk fault.
- That the advice on changing tables is printed as it was found, and that finding it takes only seconds for
  a pair of the densest tables.
- What the charts show, the exit codes, and the wording of messages, including how their numbers are printed.
