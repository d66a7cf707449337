# Notes

## Open questions
- **Two candidates at the same offset, with different widths or signs.** SPEC.md only refuses different offsets. These would give different values too, so they're refused as ambiguous. Candidates that would be read in just the same way count as one.
- **An optional field that's there, but has changed kind.** It isn't missing, and "absent" would hide the change, so it stops the binding. A field of the wrong kind is ignored if another candidate has the right one.
- **What simulated memory is.** It's taken to be one run of little-endian bytes at a base address.

## Rules that must always hold
1. A probe reads the field that it asked for, wherever that has moved, and never some other field.
2. A path that could mean two different places is refused, and never guessed.
3. A missing required field stops the binding. A missing optional field reads as absent, and nothing else does.
4. A field of another kind is never read as if it were the expected one.
5. A number is exactly what the program stored, or else I'm told that it cannot fit. One that fits is never refused.
6. Nothing in the inspected memory can crash the probe, and a bad pointer only spoils the fields behind it.
7. Reading looks up no names and allocates nothing.
