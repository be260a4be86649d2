# trials

Expands the design of an experiment into a balanced, seeded trial list for each participant.
