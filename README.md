# Prototype Turn Referee

An HTTP service that walks playtesters through a student's card game. SPEC.md is its brief.
