#!/bin/sh
# Runs a separate program that imports this package. slow/importer.sh proves the same one.
set -eu
. test/make_importer.sh

cat > expected.txt <<'END'
1-2: leaf spills past the right of level 1 (worst at 1: 8 px)
1-3: level 2 spills past the right of the viewport, carrying leaf, level 1 (worst at 1: 3 px)
width 1
width 2
0 faults
END

stet run src/main.stet > printed.txt
diff expected.txt printed.txt
