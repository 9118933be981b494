# Pollen Tally Counter

Counts pollen grains by touch, in a full-screen terminal.
