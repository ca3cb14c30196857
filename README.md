# Stones for Supper

A dinosaur foraging game for the terminal, whose inventory is a stomach.
