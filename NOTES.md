# Notes

## Open questions
- **Does the catalog count against the allowance?** Here only the bundles' files count. Reading the
  catalog and the index, and asking for a file's size and date, are taken to be free.
- **May a bundle that was begun be given up?** The spec only bars bundles that *can't* be finished.
  The plan is made afresh each night, so a later arrival in the catalog can push out a begun bundle,
  whose bytes were then spent for nothing. Never giving up would let one long program shut out a
  week of newspapers. So a begun bundle counts for twice its value.
- **When does a night end?** Here at 06:00 by the ship's clock, which is taken to be before any port.

## Rules that must always hold
1. The bytes copied in a night never exceed its allowance, however often the command is run or
   interrupted.
2. Passengers see a bundle only when all its files have arrived, whole and undamaged.
3. No allowance goes to a bundle that can't be finished before it stops being useful. For a port
   guide, that's before its port.
4. Nothing is paid for twice: a shared file crosses once, and a partial transfer carries on.
5. A preview changes nothing, and tonight's copy does what the preview said.
