# stripes

stripes is a command that keeps wedding photos on a handful of mismatched drives, so that they
outlive the loss of a few.

A new photo is first copied to several drives, and each copy is called a *mirror*. When the mirrored
photos fill a *volume*, that's *sealed*: it's cut into data *pieces* and Reed-Solomon parity pieces,
from which lost ones can be calculated. Each goes on a different drive, chosen by free space. With
the default of 4 data and 2 parity pieces, any two drives can fail, and sealed photos take 1.5 times
their size.

This page uses four more words:
- A *pool* is a folder, and its drives are folders or mount points in it.
- A *part* is a mirror or a piece.
- A *margin* is how many more drives can fail without the loss of a photo. The full margin is the
  number of parity pieces.
- The *catalog* lists the photos, and where their parts are. Each drive has a copy, so the drives
  are all that you need.

## Trying it

`stet build` writes the program to tmp/main. Copy that to your PATH as `stripes`. Then run this in
an empty folder, where seven plain folders stand in for drives.

    mkdir -p card pool/a pool/b pool/c pool/d pool/e pool/f pool/g
    echo "the rings" > card/1.jpg
    echo "the first dance" > card/2.jpg

    stripes pool init a=1G b=1G c=1G d=2G e=2G f=4G g   # capacities are optional
    stripes pool add Lee card          # store the card's photos as the wedding Lee
    stripes pool seal                  # don't wait for the volume to fill
    stripes pool list Lee

    rm -r pool/f                       # a drive dies
    stripes pool report                # Lee can survive only 1 more failure, so this exits with 1
    stripes pool restore Lee --to restored
    diff -r card restored              # the photos are exact

    stripes pool retire f              # stop counting on the dead drive
    mkdir pool/h
    stripes pool add-drive h=4G
    stripes pool repair                # rebuild the piece that f had
    stripes pool report                # Lee can survive 2 more failures again

## Everyday use

### Storing and restoring

`init` starts a pool, and `stripes pool init --help` lists its settings. `add WEDDING PATH...` stores
photos, or the folders that they're in, and seals each volume as it fills. `list WEDDING` shows them.
`restore WEDDING --to FOLDER` copies them back out, and you can name some after the wedding to get
only those. It never replaces a file, and no command replaces or deletes a stored photo.

It's safe to add a card again. `add` only counts a photo as already stored once it has read the
pool's copy, and got the exact bytes. Otherwise it stores the photo again and counts it as added, or
as not stored if it can't. It warns of the damage that it meets and marks it in the catalog, but
that alone doesn't fail it, and it's no substitute for a scrub.

### Checking and repairing

`report` shows each wedding's margin. It sees missing drives and files at once, but silent damage
only once that's marked. So now and then, run `scrub`, which reads everything and marks what's
damaged. Then run `repair`, which rebuilds lost and damaged parts, those with the least margin first.

### Changing drives

`retire NAME` stops counting on a drive that's gone or failing, and `add-drive NAME` puts one in
service. That keeps any capacity that the pool has for the name, and says so, whether the drive is
in service, missing or retired. `NAME=CAPACITY` sets a new one, and `NAME=none`, there or in `init`,
means no capacity. For a drive that's a link to somewhere else, set STRIPES_DRIVES to the folder
that it leads into.

A drive may come back with a part that has since been rebuilt elsewhere. `restore` and `repair` use
such a *spare* if they need it, even on a retired drive. It's only tidied away while its replacement
is there and isn't marked as damaged. `report` doesn't count it until `repair` has taken it back.

A drive whose catalog is damaged or deleted could be another pool's. It's only taken back unasked if
every part on it is one that the newest catalog lists there, at that size, as on a blank one.
Otherwise it's *left alone*: it counts as missing, restores still read it, and every command warns
of it. `add-drive NAME` takes it back, and erases what isn't this pool's.

A run keeps to the drives that it found as it began. If one is unplugged or swapped meanwhile, the
run warns, and goes on as if that drive had failed. The one that took its place isn't touched.

### Making room

`drives` lists the drives and their space. It ends with the *room line*, such as `room for 2 more
volumes (2.0 GB)`, and so does `rebalance`. That's the most volumes, of exactly the volume size,
whose pieces would all have places on the drives that are in service and not missing.

A volume needs room on as many drives as it has pieces, so a new drive doesn't help a full pool until
you run `rebalance`. That keeps taking the first of these steps that's possible: rebuild a lost or
damaged part, seal a full volume, or move one part from a fuller drive to one with more space. It's
refused, and changes nothing, if any drive in service is missing. `--limit N` allows N moves at most,
and a run that's stopped keeps the moves that it has printed. To empty a drive with no loss of
margin, run `add-drive NAME=1` and then `rebalance`. Empty files stay on it.

### Renaming a wedding

`rename OLD NEW` gives all of OLD's photos to NEW, which they join if it's already a wedding. OLD is
then free for another. Names are compared exactly, and the photos keep theirs, so it's refused if
the two weddings have different photos by one name, or a photo and a folder. It seals and moves
nothing, so it's quick and works on a full pool, and it needs only the drives that `add` does. A
photo that both weddings have becomes one. The copy that stays is read first, which takes as long as
scrubbing it. A rename that's refused renames nothing.

### Running it from scripts

The exit code is 0 if the command did all its work, 2 for a bad command line, and otherwise 1. These
also exit with 1:
- `report` does if a wedding is short of its full margin.
- `scrub` does if it finds damage or a missing drive.
- `rebalance` does if anything is still short of its full margin, a full volume still waits in
  mirrors, a drive is still over its capacity, or the limit left a move undone.
- `report`, `list` and every `restore` do if more drives are missing or lack a catalog than there are
  parity pieces, since the catalog may then be out of date. They still do their work, and they warn,
  even if nothing turns out to be wrong.

Commands that reach any of the same drives take turns, whichever folder each is given. `restore`,
`report`, `list` and `drives` only read, so they share the drives, which may be read-only.

## Limits

These can cost you a photo, or give you a wrong answer:
- **Don't use retired drives without the rest of the pool.** A retired drive is never written to, so
  it doesn't know that it's retired. Enough of them, plugged in alone, pass for the pool. A restore
  from them can then leave out newer photos with no warning, and a change splits the pool in two,
  which no command joins again.
- **Don't plug in a disk once another has taken its name.** It passes for that one, so a restore may
  miss that the catalog is out of date.
- **Give each pool's drives different names.** A drive without a sound catalog is judged by its
  parts' names and sizes, which can match by chance. If all of them do, another pool's drive is taken
  for this one's, and its parts can be erased or written over.
- **Two kinds of swap go unnoticed.** One in the moment before the run has opened a drive's folders
  counts as made before the run. The other leaves those folders the same ones, as when files are
  copied over theirs, or when the system takes a disk that was changed during its sleep for the old
  one. A swap after the run has finished with a drive gets no warning either, but is harmless.
- **A restore that warns that the catalog may be out of date can give a photo from a wedding that had
  the name before,** if the drives that are there have missed a rename. That's so even of a photo
  that you name.
- Two computers that share drives over a network may not take turns at all. An earlier release only
  takes turns with commands that are given the same folder.
- `restore` and `rename` only warn of the damage that they meet, so the report doesn't show it until
  you scrub.
- If drives fail so badly that a rename can be neither finished nor taken back, it says so, and
  `report` shows which name the wedding has.

These are limits on room:
- The room line doesn't allow for mirrors, or for drives that share a file system, so fewer photos
  may fit. If a drive's file system doesn't say how much is free, give it a capacity, or the line
  counts no room on it.
- A file that's too large for the drives' file systems, as one over 4 GB is for FAT32, stops the rest
  of its card. Each drive that refuses it gets no more in that run, so the photos after it aren't
  stored, the catalog reaches too few drives, and `add` exits with 1. Add the card again without
  that file.
- Photos are sealed in the order that they were added. So a video whose pieces don't fit keeps every
  later photo in mirrors, even while the room line shows room for more volumes.

These take a long time. A run holds every drive open until it ends, and other commands wait for one
that changes the pool.
- Each rebuild, seal or move saves the whole catalog, so those take longer as a pool grows.
- `scrub` saves it for each volume or mirrored photo in which it finds new damage. A scrub of 4,000
  mirrored photos took 0.1 s, and 11 s once one drive's mirrors had rotted.
- After each rebuild, `repair` tries again every volume that it has no place for. With 4,000 such
  volumes, rebuilding 950 mirrors took 237 s, against about 25 s with another drive. So add a drive
  before you repair a pool that has too few.
- Storing many lost photos again is slow, since `add` goes through the catalog for each. It took 16 s
  for 20,000 photos whose mirrors had all rotted.

## What you can rely on

A rule that's *proved* has been checked by `stet prove` for every input. One that's *only tested*
has been tried on examples, on generated histories or under simulated failures.

### Proved, and where each proof stops

Several of the proofs stop at the same places:
- A margin counts each part that's on a drive in service where the catalog lists it, at the right
  size, unless the catalog marks it as damaged.
- When a new, rebuilt or moved part is read back, the system may answer from its cache. A later
  `scrub` is the test of the drive itself. For a rebuild or a move, it's proved that the check is
  made and has to pass. That it notices a bad part is only tested.
- Where a rule says that the catalog is saved, the proof is that enough saves succeed. That each is
  a whole copy, on a drive of its own, and has the change in it, is only tested.
- Reading the command line, and turning a command's result into its exit code, are only tested.

Placement:
- The catalog never puts two pieces of a volume, or two mirrors of a photo, on one drive, and never
  gives two volumes or mirrored photos one file name.
- The rule that chooses one piece's drive picks the one with the most room, of those that it may
  use. Measuring the free space, and applying the rule to each piece, are only tested.

Reading with pieces lost:
- In every code of up to 256 pieces, any choice of as many pieces as there are data pieces decodes
  to the exact data. That covers the field's arithmetic and the vector loop.
- Reading any range of a volume gives exactly its bytes, and doesn't give up unless more pieces are
  lost than there are parity pieces. A rebuilt piece has the blocks that it had at first. Both
  suppose that a block which passes its 64-bit checksum is the one that was written. That the
  checksum notices damage is only tested.
- Opening the pieces and their spares, giving the reader the same layout as when they were sealed,
  and handing each chunk on to the restored file are only tested. So is finding a sound mirror.

Restoring:
- A restore only writes a file under its photo's name, and only succeeds in that if the bytes have
  the photo's SHA-256 digest. That's checked for every file, and the proof is that the check can't
  be skipped. That the bytes which are hashed are the ones written, that a failure leaves no file,
  and that no file is replaced are only tested.
- A restore only succeeds if each of the catalog's photos that you asked for was written in that
  way, or was already there. It fails if you asked for one that it has found only in an older
  catalog. Finding those, refusing a wedding or photo that the pool doesn't have, and hashing a file
  that's already there are only tested.
- A restore, `list` and `report` only succeed if the pool has judged that its catalog can't be out
  of date. That judgment, which counts the drives with a catalog, is only tested.

Sealing:
- A volume only replaces mirrors in the catalog after its verification has passed, and only the
  mirrors of its own photos.
- Verification only passes if it has read every block of every piece, each with a good checksum,
  the parity is that of the data, and each photo is in its place with its digest. This supposes that
  the pieces don't change meanwhile.
- Cutting the photos into pieces is checked in that way on every seal, and isn't proved. That a good
  volume passes is only tested.

Repair:
- At each step, repair works on a volume or mirrored photo with the least margin. It only passes
  over one that it has found to be beyond repair, or has found no room for since it last saved the
  catalog.
- Without `--limit`, it tries everything that's short of its full margin, and it only succeeds if
  nothing still is. That it gives up only when it has to, and that it ends, are only tested.
- The catalog only counts on a rebuilt part after a check of it on its new drive has passed.

Rebalancing:
- A move only changes where the catalog has a part after its copy has been synced, and a check of it
  on the new drive has passed. Until then, the part isn't tidied off its old drive. A move is only
  printed once the catalog has been saved.
- Each seal or move comes straight after a round of repair with no limit, which has tried everything
  that's short of its full margin, apart from what the run has already found to be beyond repair. As
  for repair, that it only gives up when it has to is only tested.
- A part is only moved if its volume or photo has its full margin, and only to a drive that holds no
  part of that. No command but `rebalance` makes a move. That repair only rebuilds lost and damaged
  parts is only tested.
- The rule that chooses where a part goes picks the roomiest drive that it may use. It calls for a
  move just when the part fits there, and that drive would still have more free space than the
  part's own has now. Applying that rule, which part goes first, that none moves twice, the limit
  and whether the run counts as a success are only tested.

Renaming:
- In the catalog, a rename gives the new name to all the photos of the old one, and changes no photo
  of any other wedding. Every photo keeps its name, its digest and its place.
- No other wedding loses a photo. The two weddings only lose those that the rename picks as
  duplicates. That each of those really has a readable copy that stays, and that names which clash
  are refused, are only tested.
- A rename is one change to the catalog, writes no mirror or piece, and only succeeds once the
  catalog has been saved. That it's whole or not at all through a crash, and that a refused one is
  taken back, are only tested.

The room line:
- The drives have places for all the pieces of that many volumes, and not of one more, when each
  takes at most one piece of a volume. The count stops at 9.2 EB. Measuring the free space, printing
  the line, and that placing volumes one after another reaches just that number are only tested.

The report:
- Every wedding has a row. Its CAN SURVIVE figure is the least margin of its photos, or of the
  catalog if that's less. Any that many drives can fail, and still leave a copy of the catalog, and
  enough parts of each photo that aren't marked as damaged.
- The other columns, how many photos "may be lost", and that `report` fails when a wedding is short
  of its full margin are only tested. So are listing the drives' files, counting the catalog's
  copies, and marking what a scrub finds or what an earlier disk holds.

Saving:
- Files are only tidied off a drive once the catalog has been saved. That takes one more save than
  there are parity pieces, or one for each drive in service if that's fewer.
- Tidying removes no part that the catalog expects on that drive, and no known spare whose
  replacement is missing or marked as damaged. It tries to remove every other file that it finds in
  the drive's parts folder. Finding the spares, and that repair doesn't write another piece over
  one, are only tested.
- Apart from the one that's named to `add-drive`, a drive that's found without a sound catalog is
  only let in if the catalog lists each mirror and piece on it there, at that size. Finding which
  drives those are, telling parts from other files, and that nothing changes on a drive that isn't
  let in are only tested.

### Only tested

- That a crash, a power cut or a failing disk costs no stored photo. The tests try them under `add`,
  adding a lost photo again, `rename`, `seal`, `scrub`, `repair`, `rebalance`, `retire` and
  `add-drive`, and also under `init` and `restore`. They mostly try one fault at a time.
- That the newest catalog wins, even if a crash left another on a drive that was then unplugged, and
  the clock was set back.
- That the parts work together. Generated histories have two weddings, 1 to 3 data and 1 to 3 parity
  pieces, and drives that rot, fill up, go missing, are retired and are added. Every photo has to
  restore after each step, and the report has to match a count of the exact parts on the drives.
- That `rebalance` prints and does just what a slow model of its rules does, on generated pools that
  are full and have rotten or lost parts.
- That each wedding has just the photos that a model says, through generated adds, renames and joins,
  while drives miss some of them.
- That a restore and a repair use every sound part that a returning drive has, if they need it.
- That drives which were used apart keep their photos, and that a restore says if it leaves any out.
- That a drive which is swapped in during a run is unchanged, and that the run warns of it.
- That a drive without a catalog is taken back if all that it holds is listed.
- That a drive's capacity is always the last that it was given.
- That `add` names every file on a card that it doesn't store, and that a photo which it calls
  already stored restores.
- That commands at once take turns and all finish, through one folder or several, and that a drive
  which comes back catches up.
- That commands stay quick on 4,000 mirrored photos, so long as none is damaged, and that rotten
  mirrors make a seal begin its volume at most twice.

## The code

src/main.stet hands each command to a module, such as adding, sealing, repairing or roster. Those
build on these:
- pool is an open pool. Its files in src/pool/ choose the catalog, measure room, count margins, check
  parts, find spares and save changes. copies compares the catalog's copies for it.
- catalog has the saved state, and drive locks the drives and holds their folders open.
- mirrors and pieces read and write the parts. verifying checks a new volume, and exact_file checks
  a restored photo.
- sources finds the photos on a card, album knows the names that a wedding has used, and losses finds
  the photos that the pool has lost.
- moving chooses and makes a move, and space works out the room line.
- reed_solomon, layout and spread have the arithmetic, and src/proofs/ says why decoding works.

src/main.tests is a map of the tests, and the scripts in test/ try the built program. A change has to
pass `stet prove --thorough` and `stet test --thorough --scripts`.
