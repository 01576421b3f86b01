# Shared mailbox replica

A mailbox that is served from two offices. SPEC.md says what it is for.
