# Reviews

## 2027-01-09, of 75ae655
**No bug was found.**

### What was tried
- **16,000 random plans** with `without`, unequal delays, tolerances and pulses across zero, against a model written
  for this review. It checked 34,000 tables and their charts' bars, and that each table, line and refusal is that of
  the same plan with the left-out pulses deleted. For 18,000 changes it played the two .cam files, up and down: at both
  ends of the safe run, just outside them, and at ten angles inside. It didn't look for a longer run elsewhere.
- **Plan text:** decimal commas, signs, exponents and huge numbers; a BOM, CR, UTF-16 and Latin-1; a plan given twice;
  names that are keywords, markup or invisible; and malformed `without` lines.
- **Files:** links, pipes, tables cut short, a folder in use, full or closed output, two runs at once, and kills.
  The folder was always whole or missing. A kill can leave a hidden `.partial-tree-of-NAME`, which the next run removes.
- **Picking,** up to 65535 rpm. 26,214 bands took 5 s, and the slowest, 600 bands of 1,801 pulses, took 12 s.

### For the owner to decide
README.md or NOTES.md names each of these gaps, so none counts as a bug. Each was tried, and could hurt a user.
All but the last exit with 0.

1. **A crawl band inside another band hides the advice for a real change.** Add `band 5 20 without Leimdüse` to
   examples/cartoner.plan. The line for 0-60 and 60-150 rpm disappears, though the machine still has to make that
   change. In its place is `change between 5-20rpm.cam and 60-150rpm.cam: no speed in common`. With `band 0 20` the
   line stays. Should every two tables that share a speed get a line?
2. **A table isn't safe below its band.** In the example's 150-300 rpm table at 20 rpm, Greifer starts at 56.9° and
   Leimdüse stops at 60.2°. Can the controller always get down to the slowest table in a stop?
3. **A safe angle can be unsafe while speeding up,** which is when tables change. The plan below is `safe from 35.1° to
   178.9°`. Change at 40.0° and 60 rpm, gaining 10 rpm a second, and glue and grip are active together for 12 ms.
   There's no safety margin to absorb that. Should a plan be able to ask for one?

       device glue output 0 delay 500
       device grip output 1 delay 100
       pulse glue 150 200
       pulse grip 218 260
       forbid glue grip
       band 50 60
       band 60 70

4. **Two safe changes in one turn can be unsafe together.** In that plan, make it `pulse grip 217 260` and add
   `band 55 65`. Both 60.0° for the first change and 120.0° for the second are in the safe runs. Make both at a steady
   60 rpm, and glue and grip are active together for 1°. Does the controller wait between changes?
5. **A safe change can reverse two conflicting devices.** In the plan of 3, give glue `delay 700` and the pulses
   `glue 150 151` and `grip 169 170`. Going up at 0.0°, which is called safe, the gripper acts at 166° and the glue at
   171°. Only tolerances prevent that, and they're optional.
6. **Bands that are written by hand needn't be usable together.** `band 0 20` with `band 30 130` leaves speeds with no
   table, and a pair may have `no safe angle`. A script that looks only at the exit code would pass both.
7. **Names in two alphabets can look the same.** With a Latin `Presse` and one whose first letter is Cyrillic, a
   `forbid` of the second lets the first overlap the glue.
8. **Picking can stop although the range could be covered.** `delay 500`, pulses `0 90` and `180 270` and
   `speeds 0 90 overlap 4` stop at 64 rpm with a tolerance of 96, but reach 90 rpm with a tolerance of 60.

## 2027-01-09, of ff50ad5
**No bug was found.** This review used the release build, and looked where the one above didn't.

### What was tried
- **The longest safe run, and picking,** against a new model that splices two tables' signals at every angle and solves
  for the speed exactly. It had 47,000 plans of up to 3 devices and 4 pulses, and 58,000 pairs of tables. For the 21,000
  with a `speeds` line it tried every top, and the same bands written by hand got the same files and lines.
- **The C code.** With no delays, 2,000 tables of up to 16 devices matched the real C writer's, and `show` listed the
  rows of 500 correctly. The reader took 300,000 tables, most of them damaged, under the memory sanitizers.
- **Plans from before `without`.** 2,000 got the same files, messages and exit codes as from a build of 35fbf64.
- **Every Unicode character,** in a name and in a comment. Each name that was accepted gave a well-formed chart.
- **Running it:** wrong arguments, paths with spaces, dashes or Latin-1, a 250-letter folder, no environment, and the
  program moved, reached through a link, or copied without camtab.foreign. That last stops it, and writes nothing.
- **A search for slow picking,** over 2,400 plans of up to 16 devices, 100 pulses and 3000 rpm. The slowest took 4.5 s.

Nobody has yet looked at a rendered chart in a review. This machine has no browser.

### For the owner to decide
The eight gaps above still stand. README.md or NOTES.md names the first four of these too. All exit with 0.

9. **Picking can leave just one safe angle.** Give `device glue output 0 delay 20` 18 pulses, `0 10`, `20 30` and so on,
   with `tolerance glue 6` and `speeds 0 300 overlap 5`. The first change is `safe from 4.1° to 4.1°`, so the fitter has
   no room for error. A tolerance of 4 leaves 2.5° or more at each change. Should a plan be able to ask for a least run?
10. **A pulse can all but vanish, and still keep its tolerance.** With `on-delay 30 off-delay 10`, `pulse glue 10 16.1`,
    `tolerance glue 9` and `band 0 100`, the nozzle is open for 0.1° at 100 rpm, in place of 6.1°. That's 0.17 ms, and
    only the chart shows it. Should a device be able to have a shortest pulse?
11. **With no tolerances, picking goes right up to a collision.** Replace the bands of examples/cartoner.plan by
    `speeds 0 400 overlap 5`. The first table is 0-370 rpm, with devices 38.9° off, and one more rpm would be refused.
    Should a `speeds` line need a tolerance for each device that has pulses?
12. **A shared folder stops being shared.** An empty output folder with mode 2770 and a group of its own came back
    as 750, with the writer's group. Whoever loads the tables through the old group can no longer open it.
13. **A plan that's cut short can lose a conflict.** A plan has no last line to mark its end. With `pulse glue 10 50`,
    `pulse grip 40 90`, `band 0 60` and then `forbid glue grip`, the band is refused. Lose that last line, and it gets
    a table. Putting the bands last, as the examples do, avoids that.

## The owner's answer, 2027-01-09
Gaps 1, 7 and 12 were faults, and are mended. The others stay as limits, and README.md names each of them.
