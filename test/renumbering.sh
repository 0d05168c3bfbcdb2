#!/bin/sh
# Renumbers a wedding of 1,500 pictures in the built program, and then renames its album.
set -eu

photos() { "$PROGRAM" studio "$@"; }

# A copy would have a new inode.
inodes() { stat -c %i "$1"/*; }

mkdir card
(cd card && head -c 1500000 /dev/urandom | split -b 1000 -a 4 -d --additional-suffix .jpg - '')

photos init
photos begin import
photos create import smyth
photos attach import smyth card/*
photos commit import
photos begin export
before=$(inodes studio/vault; inodes studio/pictures/smyth)

photos begin ann
photos move ann $(for n in $(seq 0 1499); do printf 'smyth/%04d.jpg ' "$n" $((n + 1)); done)
photos commit ann
test ! -e studio/pictures/smyth/0000.jpg
cmp card/1499.jpg studio/pictures/smyth/1500.jpg

photos begin ann
photos move ann smyth smith
photos commit ann
test "$(ls studio/pictures)" = smith
test "$(inodes studio/vault; inodes studio/pictures/smith)" = "$before"
test "$(cat card/* | sha256sum)" = "$(cat studio/pictures/smith/* | sha256sum)"

photos export export smyth -o album
diff -r card album/pictures
test -z "$(photos recover)"
