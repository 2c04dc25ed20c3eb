# Fishery Notice Writer
An editor for fishing notices, on the terminal. SPEC.md says what it is to do.
