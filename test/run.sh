#!/bin/sh
# Takes the built program, $PROGRAM, through the life of a pool on real folders, with the default
# code and block size. It starts in an empty folder.
set -eu

# Runs a command on the pool, keeps what it prints in the file log, and checks its exit code.
stripes() {
  expected_code=$1
  shift
  code=0
  "$PROGRAM" pool "$@" > log 2>&1 || code=$?
  if [ "$code" != "$expected_code" ]; then
    echo "$*: expected exit code $expected_code, but got $code: $(cat log)"
    exit 1
  fi
}

printed() {
  grep -q -- "$1" log || { echo "expected '$1', but got: $(cat log)"; exit 1; }
}

restores() {
  rm -rf out
  stripes 0 restore "$1" --to out
  diff -r "$1" out
}

mkdir -p pool/a pool/b pool/c pool/d pool/e pool/f pool/g lee/church kim
for number in 1 2 3 4 5 6 7 8 9; do
  head -c $((number * 1000003)) /dev/urandom > "lee/church/photo $number.raw"
done
head -c 40000001 /dev/urandom > lee/video.mov
: > lee/empty
printf x > "lee/$(printf 'not\377utf8')"
head -c 300000 /dev/urandom > kim/1.jpg

stripes 0 init --volume-size 8M a=20M b=100M c=100M d=200M e=200M f=400M g=400M
stripes 0 add lee lee &
"$PROGRAM" pool add kim kim > /dev/null
wait $!
stripes 0 report
printed '^lee .* 2 more failures'

# Every piece on g rots, and f dies.
for piece in pool/g/g.stripes/parts/*; do
  printf 'bit rot' | dd of="$piece" bs=1 seek=1000 conv=notrunc 2> /dev/null
done
rm -rf pool/f
restores lee
restores kim
stripes 1 scrub
stripes 1 report
printed '^lee .* no more failures'

stripes 0 retire f
mkdir pool/h
stripes 0 add-drive h=400M
stripes 0 repair
stripes 0 scrub

# A drive misses a rename, and catches up.
mv pool/a away
stripes 0 rename kim "Kim and Ada"
printed '^renamed kim to Kim and Ada: 1 photo$'
mv away pool/a
stripes 0 rename "Kim and Ada" kim
stripes 0 report

# g is emptied onto the others and a new drive, with no loss of margin.
mkdir pool/i
stripes 0 add-drive i=400M
stripes 0 add-drive g=1
stripes 0 rebalance
printed '^moved piece . of volume . from g to '
printed '^room for [0-9]* more volumes'
test -z "$(find pool/g/g.stripes/parts -type f -size +0)"
stripes 0 scrub

rm -rf pool/d pool/e
restores lee
restores kim

# A link or a pipe among the photos is named, and isn't followed or waited on.
ln -s ../lee kim/link
mkfifo kim/pipe
stripes 1 add kim kim kim/pipe
printed '0 added, 1 already stored, 3 not stored'

# A drive can be a link to a disk that STRIPES_DRIVES allows.
mkdir -p mounted/usb
ln -s "$PWD/mounted/usb" pool/usb
stripes 1 add-drive usb
export STRIPES_DRIVES="$PWD/mounted"
stripes 0 add-drive usb
test -f mounted/usb/usb.stripes/catalog

# While a command waits for a drive that's in use through another folder, one is swapped.
mkdir -p media/x media/y media/z other/x other/y links
ln -s "$PWD"/media/* links/
export STRIPES_DRIVES="$PWD/media"
"$PROGRAM" media init --data 1 --parity 1 x y z > log
"$PROGRAM" other init --data 1 --parity 1 x y > log
"$PROGRAM" other add lee lee/empty > log
cp -r other/x x_before
exec 9< media/y/y.stripes
flock 9
"$PROGRAM" links add kim kim/1.jpg > log 2>&1 9<&- &
until grep -q 'waiting for the lock' log; do kill -0 $!; sleep 0.2; done
mv media/x x_away
mv other/x media/x
exec 9<&-
wait $!
printed 'drive x was unplugged or swapped'
printed '1 added'
diff -r x_before media/x
