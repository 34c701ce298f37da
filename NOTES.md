# Notes

## Open questions
- Is a letter that Unicode gives to no one script, such as the micro sign µ or a mathematical 𝐏, of a different
  alphabet from a Greek or a Latin one? camtab takes all such letters as one more alphabet, so `µP` is a twin of
  `μP` with a Greek mu, and also of `uP`.

## Rules that must always hold
1. No table lets two conflicting devices be active together, at any speed in its band.
2. Each signal comes early by its device's delay, so that the device acts at the planned angles in the
   middle of the band.
3. Every planned pulse stays one continuous pulse, even across zero. None is split, lost or joined to another,
   in any table that has its device.
4. With all delays at zero, a table is the old writer's for the same devices, byte for byte.
5. No table is written unless the old reader plays it back as the signals that were checked.
6. The output folder holds one whole run, and never a stale or half-written table.
7. Each band gets either its own table, under its own name, or a refusal that's true of the plan.
8. No device strays further from the plan than the "within" figure, at any speed in the band.
9. Changing tables at an angle that's reported as safe never puts conflicting devices on together, and never
   loses, repeats, splits or joins a pulse. It never cuts one short either: if only one table has a device, each of
   its pulses is whole or absent.
10. The run of angles that's reported is the longest safe one, and `no safe angle` is said only when there is none.
11. No table lets a device stray past its tolerance, at any speed in its band.
12. Picked bands leave no gap, and each has a safe angle to change from the one before. The exit code is 0 only
    if they cover the whole range.
13. Each picked band is the widest that qualifies, and camtab stops short only when none does.
14. A table never signals a device that its band leaves out. The table, its "within" figure and any refusal
    are what they would be if that device had no pulses.
15. Leaving a device out doesn't move or drop any other device's signals.
16. A plan with no `without` gets the tables and charts that it got before there was one, and any two of them
    the same safe angles.
17. Every two tables that were written by hand and share a speed get one line of true advice, whatever other
    bands the plan has.
18. No accepted plan has twin names.
19. A folder that's refused is left untouched.

## Other rules
- A table is checked inside its own band only, and a conflict drops only its own band.
- There's no safety margin. One device may start at the very instant that a conflicting one stops, also in a
  change of tables. But a pulse or a pause that shrinks to an instant is lost.
- A start or stop whose rounded advance differs between a pair's tables rules out every angle that it moves
  over, both ends included. One that doesn't move rules out none, and nor does a device with no pulses.
- A device that just one of a pair's tables has rules out the angles inside its signals, but not the two at which
  a signal goes on and off. One that both tables leave out rules out none.
- A conflict counts during a change even if no table has both devices, since one may still be acting on the old
  table's signal when the other starts.
- A change has to be harmless in both directions, at every steady speed that both bands include, even turns later.
- Of equally long runs of safe angles, the one whose first angle is smallest is reported. A run that passes
  through zero counts as one, and its first angle is the one before zero.
- Conflicting devices that act in the wrong order during a change, but never together, don't make it unsafe.
- For bands that are written by hand, the lines on changing tables are advice. They refuse nothing, and don't
  affect the exit code. A picked band needs a safe angle, and one is enough.
- An advance is rounded to the nearest 0.1°, and a tie goes to the earlier angle. It may exceed a full turn.
- Only the timing for the middle of a band is tried. No signal is moved or trimmed to avoid an overlap.
- A band is also refused if unequal on and off delays would lose a pulse or close a pause, either in the
  table or at the device. A refused band gets no chart, and only its first fault is reported.
- A broken tolerance is reported only if the band has no other fault. The device that's named is the first
  one declared that's too far off, and the figure is its own worst start or stop, rounded up.
- If picking stops short, only the narrowest band that could have come next is refused. It's blamed on
  `no safe angle` only if it would get a table when written by hand.
- A chart's bars are rounded outward to 0.1°, so two that only come close can seem to touch or overlap.
- A chart lists all of the plan's conflicts, even those of a device that's left out.
- A folder of another group that camtab may not list is refused as if it were empty. A plan's mistakes, and any refused
  bands, are reported before the folder is looked at.
- If every band is refused, the output folder is made, and is empty.
- Pulses of one device may not touch or overlap in the plan, so one that crosses zero can't be given as
  two halves. A pulse can't be empty or last a whole turn. 360° is the same angle as 0°.
- Bands may overlap or leave gaps, but not have the same speeds, whatever they leave out. A plan needs a device,
  and a band or a `speeds` line.
- A second `tolerance` for a device, or a second `speeds` line, is refused even if it says the same. If a plan
  has both `band` and `speeds`, the later line is blamed.
- A device with no pulses can be left out too, and is then named and marked like any other.
- A number that's out of range, or finer than its step, is refused and never rounded.
- A device's name is one word with no `#` or control character, and upper and lower case differ.
- Later lines have to spell a name exactly as it was declared. A name that's a twin of several is blamed on the
  first of them.
- When names are compared, a Korean syllable counts as the two or three letters that it's made of.
- A line ends with LF or CR LF. A comment is refused if it has any other line break, a mark that changes the
  direction of text, or a control character other than a tab, since that could hide a statement.
