# Notes

## Open questions
- **Is the table format the line's own?** SPEC.md gives none, so legacy/nock.h defines one: 16 outputs,
  tenths of a degree and whole rpm. Compare it with the real controller before loading a table.
- **Does a conflict in one band stop the other bands' tables?** SPEC.md says "its speed band", so only
  that band's table is left out, and the command exits with 1.
- **Must the shaft's speed be steady?** Overlaps are checked at every steady speed in a band. Speeding up,
  braking and the moment when the controller changes tables aren't modeled, since SPEC.md gives no
  acceleration and no rule for the change.
- **Do conflicting devices need a safety margin?** None is added: one may start at the very instant that
  the other stops.

## Rules that must always hold
1. No table lets two conflicting devices be active together, at any speed in its band.
2. Each signal comes early by its device's delay, so that the device acts at the planned angles in the
   middle of the band.
3. Every planned pulse stays one continuous pulse, even across zero. None is split, lost or joined to another.
4. With all delays at zero, a table is the old writer's, byte for byte.
5. No table is written unless the old reader plays it back as the signals that were checked.
6. The output folder holds one whole run, and never a stale or half-written table.
