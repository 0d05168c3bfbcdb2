#!/bin/sh
# Commits in the built program while eight loops read an album of 3,000 pictures.
set -eu

photos() { "$PROGRAM" studio "$@"; }

mkdir card
(cd card && seq 3000 | split -l 1 -a 4 -d --additional-suffix .jpg - '')

photos init
photos begin import
photos create import smith
photos attach import smith card/*
photos commit import
photos begin ann
photos create ann jones

readers=
for _ in $(seq 8); do
  timeout 30 sh -ec 'until [ -e stop ]; do "$PROGRAM" studio show smith/0001.jpg; done' > /dev/null &
  readers="$readers $!"
done

sleep 1
code=0
timeout 2 "$PROGRAM" studio commit ann || code=$?
touch stop
for reader in $readers; do wait "$reader"; done
test "$code" -eq 0
