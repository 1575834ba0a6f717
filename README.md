# Least Depth Along Passage
A sounding database server that finds the shallowest known point in a corridor. It's being built:
SPEC.md says what it will do.
