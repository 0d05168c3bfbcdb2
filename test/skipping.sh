#!/bin/sh
# Replaces 500 pictures in the built program while another session rates some, and commits the rest.
set -eu

photos() { "$PROGRAM" studio "$@"; }

fill() {
  mkdir "$1"
  (cd "$1" && head -c 500000 /dev/urandom | split -b 1000 -a 3 -d --additional-suffix .jpg - '')
}

fill card
fill retouched

# By their bytes, the name that isn't UTF-8 comes between the other two.
latin=$(printf '\351.jpg')
for name in é.jpg "$latin" 😀.jpg; do
  echo original > "card/$name"
  echo retouched > "retouched/$name"
done

photos init
photos begin import
photos create import smith
photos attach import smith card/*
photos commit import

photos begin ann
photos begin bob
photos replace ann smith retouched/*
for name in 😀.jpg "$latin" é.jpg 499.jpg 007.jpg; do
  photos set bob "smith/$name" stars 5
  cp "card/$name" retouched/
done
photos commit bob

printf 'skipped smith/%s\n' 007.jpg 499.jpg é.jpg "$latin" 😀.jpg > expected
echo 'committed 3' >> expected
photos commit ann --skip-conflicts > printed
cmp expected printed
photos commit ann > printed
cmp expected printed
diff -r retouched studio/pictures/smith
test "$(ls studio/vault | wc -l)" = 503

# One clash holds back the whole of a shift.
photos begin ann
photos begin bob
photos move ann $(for n in $(seq 0 499); do printf 'smith/%03d.jpg ' "$n" $((n + 1)); done)
photos set bob smith/250.jpg stars 5
photos commit bob
{ seq -f 'skipped smith/%03g.jpg' 0 500; echo 'committed 4'; } > expected
photos commit ann --skip-conflicts > printed
cmp expected printed
diff -r retouched studio/pictures/smith
test -z "$(photos recover)"
