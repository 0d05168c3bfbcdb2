#!/bin/sh
# Takes a whole wedding through the built program: 3,000 pictures, and a film of 64 MB.
set -eu

photos() { "$PROGRAM" studio "$@"; }

# Prints the path of the file in the vault that has the same bytes as this one.
in_vault() { sha256sum studio/vault/* | grep "^$(sha256sum < "$1" | cut -c 1-64)" | cut -c 67-; }

mkdir card retouched
(cd card && head -c 3000000 /dev/urandom | split -b 1000 -a 4 - picture)
(cd retouched && head -c 3000000 /dev/urandom | split -b 1000 -a 4 - picture)
head -c 64000000 /dev/urandom > card/film
: > card/empty
echo latin > "card/$(printf 'not UTF-8 \351')"

photos init
photos begin import
photos create import smith
photos attach import smith card/*
photos commit import
diff -r card studio/pictures/smith

photos begin export
photos begin ann
photos replace ann smith retouched/*
photos remove ann smith/film
photos commit ann
cmp retouched/pictureaaaa studio/pictures/smith/pictureaaaa
test ! -e studio/pictures/smith/film

photos export export smith -o album
diff -r card album/pictures
test "$(photos show smith -s export | sha256sum)" = "$(sha256sum < album/records.jsonl)"
grep -qF "$(sha256sum < card/film | cut -d ' ' -f 1)" album/records.jsonl
photos abort export
test "$(ls studio/vault | wc -l)" -eq 3002
photos recover

# A commit rescues a picture that an older session sees, if its file in the vault has gone.
photos begin export
rm "$(in_vault retouched/pictureaaab)"
photos begin ann
photos remove ann smith/pictureaaab
photos commit ann 2> report
grep -qF 'was changed or removed; restored it' report
photos recover
photos get smith/pictureaaab -s export -o got
cmp retouched/pictureaaab got
photos abort export

# An older catalog is reported, and the right one can be put back afterward.
cp studio/catalog older
photos begin ann
photos create ann jones
photos commit ann
cp studio/catalog newer
cp older studio/catalog
code=0
photos recover > report || code=$?
test "$code" -eq 4
grep -qF 'catalog is older than the store' report
cp newer studio/catalog
photos recover
photos show jones

# A commit that has happened exits with 0, even if it can't say so.
photos begin ann
photos set ann jones title Vows
photos commit ann > /dev/full 2> report
grep -qF committed report

# A name that isn't UTF-8 may have 255 bytes too, and is listed as it was given.
latin=$(printf '\351%.0s' $(seq 255))
photos begin ann
photos create ann "$latin"
test "$(photos list -s ann | tail -n 1)" = "$latin"
photos attach ann "$latin" card/empty --as "$latin"
photos export ann "$latin" -o latin
photos commit ann
cmp "latin/pictures/$latin" "studio/pictures/$latin/$latin"

# An edit that keeps the size and the time is still caught, and costs neither version.
picture=studio/pictures/smith/pictureaaaa
touch -r "$picture" stamp
chmod u+w "$picture"
cat card/pictureaaaa > "$picture"
touch -r stamp "$picture"
code=0
photos recover > report || code=$?
test "$code" -eq 4
grep -qF 'pictures/smith/pictureaaaa was changed or removed; restored it' report
cmp retouched/pictureaaaa "$picture"
cmp card/pictureaaaa studio/found/1/pictures/smith/pictureaaaa

# Recovery cuts the hard links that an older build made.
rm -r studio/found
rm "$picture"
ln "$(in_vault retouched/pictureaaaa)" "$picture"
test "$(photos recover --quick)" = 'finished: updated pictures/smith/pictureaaaa'
test -z "$(find studio -type f -links +1)"
