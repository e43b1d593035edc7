#!/bin/sh
# Runs test/claimant.sh with the other points that README.md says a program can rest claims on. It
# takes a few minutes, so the gate leaves it out. Run it from the package's folder.
set -eu

sh test/claimant.sh Int 1 2
sh test/claimant.sh Moment 'Moment.epoch()' 'Moment.epoch() + 1h'
sh test/claimant.sh '(Text, Int)' '("chr1", 5)' '("chr1", 9)'
