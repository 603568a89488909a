#!/bin/sh
# A program that imports this package may have to prove its claims again, for its own layout
# functions and without proofs/found/. So a proof that only just passes here can stop their release.
set -eu
. test/make_importer.sh

stet prove --thorough
