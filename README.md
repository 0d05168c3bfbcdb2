# photos

A storage engine that ties picture files to their records. SPEC.md says what it is for.
