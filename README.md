# Old Player Retirement Clock
An HTTP service that works out when streaming formats and delivery methods may be retired. SPEC.md says what it's for, and NOTES.md lists its rules.
