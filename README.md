# pintable

A simulated kinetic table, whose pins show moving reliefs and carry balls in little valleys. It's
being built: SPEC.md says what it will do, and NOTES.md has its rules.
