#!/bin/sh
# Runs the full-size load on real threads, which `stet test` doesn't use. The expected answers came
# from the untuned package, which kept nested sorted maps and put every cell in one at a time.
set -e
stet build bench/load/main.stet -o tmp/load
tmp/load > tmp/load.out
diff test/load.expected tmp/load.out
