#!/bin/sh
# Runs the built program, $PROGRAM, on real folders. It starts in an empty folder.
set -eu

mkdir -p pool/a pool/b pool/c pool/d pool/e pool/f pool/g
"$PROGRAM" pool init --volume-size 8M a=20M b=40M c=40M d=80M e=80M f=160M g
"$PROGRAM" pool drives | grep -q '^f  *ok'
