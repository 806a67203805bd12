#!/bin/sh
# Runs test/never_panics.sh for every type, which takes a few minutes. Start it in the project's top.
exec test/never_panics.sh all
