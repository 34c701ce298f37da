# Notes

## Open questions
- **What does the controller do below a table's band, as in an emergency stop?** A table is only checked
  inside its band, as SPEC.md asks, and may signal conflicting devices at once. The example's 150-300 rpm
  table does from 52.7° to 59.2°, so if it's still in use at 40 rpm or less, Leimdüse and Greifer are active
  together. Every table could be checked down to a standstill instead, which would refuse that one. Speeding
  up and braking inside a band add no overlap, since the average speed between two signals is in the band too.
- **When does the controller change tables?** SPEC.md gives no rule, so the change isn't checked, and it can
  do harm even at zero. Take `band 0 60` and `band 60 150`, and a change at 0° and 60 rpm. Glue with
  `delay 50` and a pulse from 20° to 30° misses a turn on the way up, and fires twice on the way down. With a
  pulse from 330° to 8°, it overlaps a gripper with `delay 40` and a pulse from 20° to 90° for 7 ms, on the way
  up. Given the controller's rule, each pair of neighboring tables could be checked.
- **Is the table format the line's own?** SPEC.md gives none, so legacy/nock.h defines one: 16 outputs,
  tenths of a degree and whole rpm. Compare it with the real controller before loading a table.
- **Does a conflict in one band stop the other bands' tables?** SPEC.md says "its speed band", so only
  that band's table is left out, and the command exits with 1.
- **Do conflicting devices need a safety margin?** None is added: one may start at the very instant that
  the other stops.
- **Should an empty output folder be filled in place?** It's replaced, so that the tables appear all at once.
  So `.` and a link are refused, and a folder that was set up for a group is no longer that group's. Filling it
  in place would cure those, but a crash could leave only some of the tables.

## Rules that must always hold
1. No table lets two conflicting devices be active together, at any speed in its band.
2. Each signal comes early by its device's delay, so that the device acts at the planned angles in the
   middle of the band.
3. Every planned pulse stays one continuous pulse, even across zero. None is split, lost or joined to another.
4. With all delays at zero, a table is the old writer's, byte for byte.
5. No table is written unless the old reader plays it back as the signals that were checked.
6. The output folder holds one whole run, and never a stale or half-written table.
7. Each band gets either its own table, under its own name, or a refusal that's true of the plan.
8. No device strays further from the plan than the "within" figure, at any speed in the band.

## Other rules
- An advance is rounded to the nearest 0.1°, and a tie goes to the earlier angle. It may exceed a full turn.
- Only the timing for the middle of a band is tried. No signal is moved or trimmed to avoid an overlap.
- A band is also refused if unequal on and off delays would lose a pulse or close a pause, either in the
  table or at the device. A refused band gets no chart, and only its first fault is reported.
- A chart's bars are rounded outward to 0.1°, so two that only come close can seem to touch or overlap.
- If every band is refused, the output folder is made, and is empty.
- Pulses of one device may not touch or overlap in the plan, so one that crosses zero can't be given as
  two halves. A pulse can't be empty or last a whole turn. 360° is the same angle as 0°.
- Bands may overlap or leave gaps, but not repeat. A plan needs a device and a band.
- A number that's out of range, or finer than its step, is refused and never rounded.
- A device's name is one word with no `#` or control character, and upper and lower case differ.
- Two devices' names may not differ only in invisible characters, in special spaces, or in whether an accent
  is a character of its own. Letters of different alphabets differ, even if they look alike. Later lines have
  to spell a name exactly as it was declared.
- A line ends with LF or CR LF. A comment is refused if it has any other line break, a mark that changes the
  direction of text, or a control character other than a tab, since that could hide a statement.
