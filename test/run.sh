#!/bin/sh
# Runs the built program on real files.
set -eu

printf 'id,name\n7,ann\n' | "$PROGRAM" db load people - --int id
"$PROGRAM" db read people > out
printf '#row,id,name\n1,7,ann\n' | diff - out
