# Notes

## Rules that must always hold
1. No table lets two conflicting devices be active together, at any speed in its band.
2. Each signal comes early by its device's delay, so that the device acts at the planned angles in the
   middle of the band.
3. Every planned pulse stays one continuous pulse, even across zero. None is split, lost or joined to another,
   in any table that has its device.
4. At no speed in a table's band does a device stray further from the plan than its tolerance, or than the
   "within" figure.
5. A table never signals a device that its band leaves out. The table, its "within" figure and any refusal are
   what they would be if that device had no pulses, so no other device's signals are moved or dropped.
6. With all delays at zero, a table is the old writer's for the same devices, byte for byte.
7. No table is written unless the old reader plays it back as the signals that were checked.
8. Each band gets either its own table, under its own name, or a refusal that's true of the plan.
9. The output folder holds one whole run, and never a stale or half-written table. A folder that's refused is left
   untouched.
10. Changing tables at an angle that's reported as safe never puts conflicting devices on together, and never
    loses, repeats, splits or joins a pulse. It never cuts one short either: if only one table has a device, each of
    its pulses is whole or absent.
11. Every two tables that were written by hand and share a speed get one line of advice, whatever other bands the
    plan has. Any line reports the longest safe run of angles, and says `no safe angle` only when there is none.
12. Each picked band is the widest that qualifies, so they leave no gap, and each has a safe angle to change from the
    one before. camtab stops short only when none qualifies, and exits with 0 only if they cover the whole range.
13. No accepted plan has twin names. Letters that Unicode gives to no one script count as one more alphabet.

## Other rules
### The plan
- A plan needs a device.
- Pulses of one device may not touch or overlap in the plan, so one that crosses zero can't be given as
  two halves. A pulse can't be empty or last a whole turn. 360° is the same angle as 0°.
- A second `tolerance` for a device, or a second `speeds` line, is refused even if it says the same. If a plan
  has both `band` and `speeds`, the later line is blamed.
- A device with no pulses can be left out too, and is then named and marked like any other.
- A number that's out of range, or finer than its step, is refused and never rounded.
- A device's name is one word with no `#` or control character, and upper and lower case differ.
- Later lines have to spell a name exactly as it was declared. A name that's a twin of several is blamed on the
  first of them.
- When names are compared, a Korean syllable counts as the two or three letters that it's made of.
- A line ends with LF or CR LF. A comment is refused if it has any other line break, a mark that changes the
  direction of text, or a control character other than a tab, since that could hide a statement.

### Tables and refusals
- An advance is rounded to the nearest 0.1°, and a tie goes to the earlier angle. It may exceed a full turn.
- No signal is moved or trimmed to avoid an overlap.
- There's no safety margin. One device may start at the very instant that a conflicting one stops, also in a
  change of tables. But a pulse or a pause that shrinks to an instant is lost.
- A band is refused if unequal on and off delays would lose a pulse or close a pause, whether in the table or only
  at the device.
- A refused band gets no chart, and only its first fault is reported.
- A conflict's device on the lower output is named first. Conflicts are tried, and listed in a chart, in the order
  in which that device was declared, and then the other.
- If picking stops short, the next band is blamed on `no safe angle` only if it would get a table when written by hand.

### Changing tables
- A start or stop whose rounded advance differs between a pair's tables rules out every angle that it moves
  over, both ends included. One that doesn't move rules out none, and nor does a device with no pulses.
- If just one of a pair's tables has a device, the two angles at which its signal goes on and off don't count as
  inside that signal. A device that both tables leave out rules out no angle.
- Of equally long runs of safe angles, the one whose first angle is smallest is reported. A run that passes
  through zero counts as one, and its first angle is the one before zero.

### Charts and folders
- A chart's bars are rounded outward to 0.1°, so two that only come close can seem to touch or overlap.
- A chart lists all of the plan's conflicts, even those of a device that's left out.
- A folder of another group that camtab may not list is refused as if it were empty. A plan's mistakes, and any refused
  bands, are reported before the folder is looked at.
- If every band is refused, the output folder is made, and is empty.
