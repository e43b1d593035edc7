#!/bin/sh
# Runs test/importer.sh with all of its program's claims. It takes over two minutes, so the gate
# leaves it out. Run it from the package's folder.
exec sh test/importer.sh all-claims
