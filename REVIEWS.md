# Reviews

## 2027-01-07, at fbd4628

Two bugs, both of minutes of work where seconds would do. I saw no panic, and no photo that was lost
or wrong outside the gaps below.

I tried names that aren't UTF-8, are 255 bytes long or 200 folders deep, or look like options and
drafts; links for the pool, a drive, a card and `--to`; pipes; adding a pool to itself; a killed
restore; and six runs at once. I also ran 1,200 random histories of 50 steps against a model. They
had adds, renames, joins, kills, rot and cut files, and drives that were unplugged, retired and
added. After each step, every wedding restored exactly with as many drives gone as the report
allowed. I didn't try a full file system or a real power cut.

### Bugs

**1. `repair` takes minutes over volumes that it has no place for.** A drive of six dies before
there's a spare. This is a 4 TB pool with a card or two still in mirrors, with the sizes scaled down.

    mkdir -p pool/{a,b,c,d,e,f} old new
    head -c 8000000 /dev/urandom | split -b 2000 -a 4 - old/
    head -c 1900 /dev/urandom | split -b 1 -a 4 - new/
    stripes pool init --volume-size 2000 a b c d e f
    stripes pool add Lee old      # 4,000 volumes
    stripes pool add Kim new      # 1,900 mirrored photos
    rm -r pool/f
    stripes pool retire f
    stripes pool repair

- Right: about 25 s. That's what 950 rebuilds took on a copy of this pool with a spare drive, saves
  of the catalog included, and finding that the 4,000 volumes have no place takes 0.3 s. NOTES.md
  says that they're tried again after each rebuild, but five drives can never take six pieces, and
  README.md says that thousands of waiting photos don't multiply the work.
- Seen: `950 rebuilt, 4000 still short of full margin, 0 beyond repair`, after **237 s**, of which
  181 s were the program's own. With 3,000 volumes and 900 photos it took 67 s. The mirrors are short
  of their margin meanwhile, and every other command waits.

**2. `scrub` takes minutes over a drive of rotten mirrors.** The photos fill less than one volume,
as 10,000 proofs of under 100 kB do.

    mkdir -p pool/{a,b,c,d,e,f} card
    head -c 1000000 /dev/urandom | split -b 100 -a 4 - card/
    stripes pool init a b c d e f
    stripes pool add Lee card
    for f in pool/a/a.stripes/parts/*; do printf rotrot 1<> "$f"; done
    stripes pool scrub

- Right: about a second. README.md says that "thousands of waiting photos, or a drive of rotten
  mirrors, don't multiply the work", and excepts only a rebuild, seal or move. The same scrub took
  0.3 s before the rot, and `seal` found the same 5,000 bad mirrors in 0.7 s.
- Seen: `checked 30000 pieces and mirrors (3.0 MB): 5000 damaged`, after **156 s**. On seven drives,
  2,000, 4,000 and 8,000 photos took 8, 28 and 98 s.

### Known gaps, for the owner to decide

README.md or NOTES.md names each of these. I saw each, and each could hurt.

1. **`add` says "already stored" of a photo that can't be restored.** Rot both mirrors. `restore`
   fails, but adding the card again prints `1 already stored` and exits with 0, so the card may be
   wiped while it has the last good copy. It takes a `scrub` first to store the photo again.
2. **`report` ignores the damage that `restore` and `rename` have just warned of.** In that same
   pool it says `1 more failure`, and exits with 0. It did so too after a join had found a bad piece
   in both copies and removed one copy. One more lost drive then cost the photo.
3. **Retired drives, plugged in alone, pass for the pool.** With 1 data and 1 parity piece on a, b
   and c: retire a and b, add d, repair, add a photo, and unplug c and d. `restore` leaves that photo
   out, with no warning, and exits with 0. An `add` then splits the pool for good. With all four back,
   `report` and `list` warn, but leave the photo out and exit with 0.
4. **So does an earlier disk with a reused name.** Replace a with a blank a, unplug c, and add a
   photo. With only the old a and c, `restore` leaves it out, with no warning, and exits with 0.
5. **Another pool's drive can be written over.** Two pools each have a drive b, and one photo of 6
   bytes. Put the other's b in this pool, without its catalog. `scrub` and `repair` replace its photo.
6. **A mistyped wedding can stay for good.** If `Lee` and `Leee` each have a different `1.jpg`,
   `rename Leee Lee` is refused, and no command renames or removes a photo. It's NOTES.md's first
   question.
7. **A pool with only one more drive than parity pieces can't be scrubbed while one is away.** The
   scrub is refused, so rot goes unmarked just when the margin is least, until that drive is back or
   retired.
