# Reviews

## 2027-01-09, of 75ae655
**No bug was found.**

### What was tried
- **16,000 random plans** with `without`, unequal delays, tolerances and pulses across zero, against a model written
  for this review. It checked 34,000 tables and their charts' bars, and that each table, line and refusal is that of
  the same plan with the left-out pulses deleted. For 18,000 changes it played the two .cam files, up and down: at both
  ends of the safe run, just outside them, and at ten angles inside. It didn't look for a longer run elsewhere.
- **Plan text:** decimal commas, signs, exponents and huge numbers; a BOM, CR, UTF-16 and Latin-1; a plan given twice;
  names that are keywords, markup or invisible; and malformed `without` lines.
- **Files:** links, pipes, tables cut short, a folder in use, full or closed output, two runs at once, and kills.
  The folder was always whole or missing. A kill can leave a hidden `.partial-tree-of-NAME`, which the next run removes.
- **Picking,** up to 65535 rpm. 26,214 bands took 5 s, and the slowest, 600 bands of 1,801 pulses, took 12 s.

### For the owner to decide
README.md or NOTES.md names each of these gaps, so none counts as a bug. Each was tried, and could hurt a user.
All but the last exit with 0.

1. **A crawl band inside another band hides the advice for a real change.** Add `band 5 20 without Leimdüse` to
   examples/cartoner.plan. The line for 0-60 and 60-150 rpm disappears, though the machine still has to make that
   change. In its place is `change between 5-20rpm.cam and 60-150rpm.cam: no speed in common`. With `band 0 20` the
   line stays. Should every two tables that share a speed get a line?
2. **A table isn't safe below its band.** In the example's 150-300 rpm table at 20 rpm, Greifer starts at 56.9° and
   Leimdüse stops at 60.2°. Can the controller always get down to the slowest table in a stop?
3. **A safe angle can be unsafe while speeding up,** which is when tables change. The plan below is `safe from 35.1° to
   178.9°`. Change at 40.0° and 60 rpm, gaining 10 rpm a second, and glue and grip are active together for 12 ms.
   There's no safety margin to absorb that. Should a plan be able to ask for one?

       device glue output 0 delay 500
       device grip output 1 delay 100
       pulse glue 150 200
       pulse grip 218 260
       forbid glue grip
       band 50 60
       band 60 70

4. **Two safe changes in one turn can be unsafe together.** In that plan, make it `pulse grip 217 260` and add
   `band 55 65`. Both 60.0° for the first change and 120.0° for the second are in the safe runs. Make both at a steady
   60 rpm, and glue and grip are active together for 1°. Does the controller wait between changes?
5. **A safe change can reverse two conflicting devices.** In the plan of 3, give glue `delay 700` and the pulses
   `glue 150 151` and `grip 169 170`. Going up at 0.0°, which is called safe, the gripper acts at 166° and the glue at
   171°. Only tolerances prevent that, and they're optional.
6. **Bands that are written by hand needn't be usable together.** `band 0 20` with `band 30 130` leaves speeds with no
   table, and a pair may have `no safe angle`. A script that looks only at the exit code would pass both.
7. **Names in two alphabets can look the same.** With a Latin `Presse` and one whose first letter is Cyrillic, a
   `forbid` of the second lets the first overlap the glue.
8. **Picking can stop although the range could be covered.** `delay 500`, pulses `0 90` and `180 270` and
   `speeds 0 90 overlap 4` stop at 64 rpm with a tolerance of 96, but reach 90 rpm with a tolerance of 60.
