# Reviews

## 2027-01-07, at fbd4628

Two bugs, both of minutes of work where seconds would do. I saw no panic, and no photo that was lost
or wrong outside the gaps below.

I tried names that aren't UTF-8, are 255 bytes long or 200 folders deep, or look like options and
drafts; links for the pool, a drive, a card and `--to`; pipes; adding a pool to itself; a killed
restore; and six runs at once. I also ran 1,200 random histories of 50 steps against a model. They
had adds, renames, joins, kills, rot and cut files, and drives that were unplugged, retired and
added. After each step, every wedding restored exactly with as many drives gone as the report
allowed. I didn't try a full file system or a real power cut.

### Bugs

**1. `repair` takes minutes over volumes that it has no place for.** A drive of six dies before
there's a spare. This is a 4 TB pool with a card or two still in mirrors, with the sizes scaled down.

    mkdir -p pool/{a,b,c,d,e,f} old new
    head -c 8000000 /dev/urandom | split -b 2000 -a 4 - old/
    head -c 1900 /dev/urandom | split -b 1 -a 4 - new/
    stripes pool init --volume-size 2000 a b c d e f
    stripes pool add Lee old      # 4,000 volumes
    stripes pool add Kim new      # 1,900 mirrored photos
    rm -r pool/f
    stripes pool retire f
    stripes pool repair

- Right: about 25 s. That's what 950 rebuilds took on a copy of this pool with a spare drive, saves
  of the catalog included, and finding that the 4,000 volumes have no place takes 0.3 s. NOTES.md
  says that they're tried again after each rebuild, but five drives can never take six pieces, and
  README.md says that thousands of waiting photos don't multiply the work.
- Seen: `950 rebuilt, 4000 still short of full margin, 0 beyond repair`, after **237 s**, of which
  181 s were the program's own. With 3,000 volumes and 900 photos it took 67 s. The mirrors are short
  of their margin meanwhile, and every other command waits.

**2. `scrub` takes minutes over a drive of rotten mirrors.** The photos fill less than one volume,
as 10,000 proofs of under 100 kB do.

    mkdir -p pool/{a,b,c,d,e,f} card
    head -c 1000000 /dev/urandom | split -b 100 -a 4 - card/
    stripes pool init a b c d e f
    stripes pool add Lee card
    for f in pool/a/a.stripes/parts/*; do printf rotrot 1<> "$f"; done
    stripes pool scrub

- Right: about a second. README.md says that "thousands of waiting photos, or a drive of rotten
  mirrors, don't multiply the work", and excepts only a rebuild, seal or move. The same scrub took
  0.3 s before the rot, and `seal` found the same 5,000 bad mirrors in 0.7 s.
- Seen: `checked 30000 pieces and mirrors (3.0 MB): 5000 damaged`, after **156 s**. On seven drives,
  2,000, 4,000 and 8,000 photos took 8, 28 and 98 s.

### Known gaps, for the owner to decide

README.md or NOTES.md names each of these. I saw each, and each could hurt.

1. **`add` says "already stored" of a photo that can't be restored.** Rot both mirrors. `restore`
   fails, but adding the card again prints `1 already stored` and exits with 0, so the card may be
   wiped while it has the last good copy. It takes a `scrub` first to store the photo again.
2. **`report` ignores the damage that `restore` and `rename` have just warned of.** In that same
   pool it says `1 more failure`, and exits with 0. It did so too after a join had found a bad piece
   in both copies and removed one copy. One more lost drive then cost the photo.
3. **Retired drives, plugged in alone, pass for the pool.** With 1 data and 1 parity piece on a, b
   and c: retire a and b, add d, repair, add a photo, and unplug c and d. `restore` leaves that photo
   out, with no warning, and exits with 0. An `add` then splits the pool for good. With all four back,
   `report` and `list` warn, but leave the photo out and exit with 0.
4. **So does an earlier disk with a reused name.** Replace a with a blank a, unplug c, and add a
   photo. With only the old a and c, `restore` leaves it out, with no warning, and exits with 0.
5. **Another pool's drive can be written over.** Two pools each have a drive b, and one photo of 6
   bytes. Put the other's b in this pool, without its catalog. `scrub` and `repair` replace its photo.
6. **A mistyped wedding can stay for good.** If `Lee` and `Leee` each have a different `1.jpg`,
   `rename Leee Lee` is refused, and no command renames or removes a photo. It's NOTES.md's first
   question.
7. **A pool with only one more drive than parity pieces can't be scrubbed while one is away.** The
   scrub is refused, so rot goes unmarked just when the margin is least, until that drive is back or
   retired.

## 2027-01-07, at 24057a9

Two bugs, both of which erase stored photos, and both of which need an unusual setup. The program
is the same as at fbd4628, so that review's bugs are still open.

I looked where that review didn't: one set of drives under two pool folders; drives swapped during
a run; pools made by five earlier releases; a 4.4 GB video; 80,000 waiting photos (`add` took 35 s);
codes of 256 pieces, and the least and largest sizes; weddings and pools named like commands or
paths; and restoring where hard links and no-replace renames aren't supported. I also made the
built program's system calls fail (ENOSPC, EIO, EMFILE, EROFS), once or from then on, in 2,426 runs
of the eight commands that change an existing pool. None of those panicked or cost a photo. A full
file system was only imitated in that way, and I didn't try a real power cut.

### Bugs

**1. Two commands erase stored photos if they reach the same drives through two folders.** The
drives are mounted in `media`, and `pool` has links to them, as README.md allows. Each folder works
as the pool. The scrub is paused only to make the overlap certain, and it happened without that too.

    mkdir -p media/{a,b,c,d,e,f} pool card
    ln -s "$PWD"/media/* pool/; export STRIPES_DRIVES=$PWD/media
    head -c 900000000 /dev/urandom | split -b 9000000 - card/
    stripes media init a b c d e f
    stripes media add Lee card
    stripes pool scrub & scrub=$!; sleep 1; kill -STOP $scrub
    stripes media seal &
    sleep 20; kill -CONT $scrub; wait
    stripes media restore Lee --to out

- Right: 100 photos restored, with the seal waiting or refused. No drive failed (rule 2), and
  README.md says that "two commands at once take turns" and "the drives are all that you need".
- Seen: `sealed volume 1: 100 photos`, and then `Lee: 0 restored, 100 not restored`. **No mirror or
  piece is left on any drive.** Two overlapping `add`s, of 300 photos to Lee and 10 to Kim, both
  exited with 0 and no warning. Afterwards there was no Kim, and only 26 of Lee's photos restored.

**2. Another pool's drive is erased if it's plugged in during a run.** Two sets of drives use the
same mount points, and are swapped while a scrub is still going, or the computer is asleep in one.

    mkdir -p {pool,other}/{a,b,c,d,e,f} card away
    head -c 900000000 /dev/urandom | split -b 9000000 - card/
    stripes pool init a b c d e f;  stripes pool add Lee card
    stripes other init a b c d e f; stripes other add Kim card/aa; stripes other seal
    stripes pool scrub & scrub=$!; sleep 1; kill -STOP $scrub
    mv pool/{a,b,c} away; mv other/{a,b,c} pool
    kill -CONT $scrub; wait
    mv pool/{a,b,c} other; mv away/* pool
    stripes other restore Kim --to out

- Right: Kim's photo restores. The other pool's drives have sound catalogs that say whose they are,
  and a command that starts with such a mix is refused. README.md only warns that a drive can be
  mistaken if its catalog is damaged or deleted, and all its parts match.
- Seen: the scrub warned only of damaged mirrors. It replaced the catalogs on the other pool's a, b
  and c, and **emptied their parts folders**. That pool now says `the drives a and d are from
  different pools`. With those three catalogs deleted, it says `Kim: 0 restored, 1 not restored`.
  An `add`, with one drive swapped, overwrote that drive too, and exited with 0 and no warning.

### Known gaps, for the owner to decide

Each follows from a rule in README.md or NOTES.md. I saw each, and each could hurt.

1. **Since `rename`, restoring one photo by name can give another wedding's, and exit with 0.** With
   1 data and 1 parity piece on a, b and c: add `1.jpg` to Lee, unplug a, rename Lee to `Lee and
   Kim`, and add another `1.jpg` to a new Lee. With only a, `restore Lee 1.jpg` gives Lee and Kim's.
   It does warn that the catalog may be out of date, and the owner's cases ask for that exit code,
   but they're from when a name could never pass to another photo. Rule 3 is at stake.
2. **A sound piece on a drive that has come back isn't read, and is then erased, even if it would
   save the photo.** On `a=7M b=6M c=5M d=4M e=3M f=2M g=1M`: add and seal a photo, unplug a, repair,
   plug a in, and lose b, c and g. Four different sound pieces are plugged in, which is enough, but
   `restore` fails. `retire b c g` then removes a's piece, and the photo is lost for good.
3. **One video that's too large for the file systems stops the rest of its card.** FAT32 stops at
   4 GB, which I imitated on all six drives with `ulimit -f`. The video takes four drives out of the
   run, the small photo after it is refused with "Add a drive", and the catalog reaches only two
   drives. `add` does exit with 1.
4. **One video whose pieces don't fit keeps every later photo in mirrors.** With `--data 2 --parity 1
   --volume-size 100 a=2000 b=100K c=100K`, add 5,000 bytes and then ten photos of 100. `rebalance`
   seals nothing "for lack of room", and ends with `room for 34 more volumes`.
