# Notes

## Open questions
None.

## Rules that must always hold
1. No drive holds two pieces of the same volume, or two mirrors of the same photo.
2. Any photo restores exactly if no more pieces are lost than there are parity pieces.
3. A restore never passes a wrong photo off as the right one. If it can't give me the right one, or
   so many drives are missing that the catalog may be out of date, it says so and doesn't exit with 0.
4. A photo's mirrors stay until its volume's pieces have been read back and verified, and a part
   that's moved stays on its old drive until its copy has, crash or no crash.
5. Repair begins with the volumes that have the least margin, and `rebalance` never seals or moves
   anything while it could rebuild a part.
6. If the report says that a wedding survives N more failures, any N drives can fail.
7. A crash or a power cut never costs me a photo that was stored, whatever the clock says.
8. No command erases a part that's another pool's, beyond the limits that README.md states. A drive
   that's swapped in during a run stays unchanged. So does one that has no sound catalog and holds
   parts that this pool doesn't list there, until I name it to `add-drive`.
9. Commands that reach any of the same drives take turns, whichever folder each is given, so none
   erases what another has just stored. They never wait on each other for ever. Readers share, and
   work on read-only drives.
10. A drive's capacity changes only when I give a new one.
11. The room line never counts a volume whose pieces wouldn't fit.
12. A rename happens whole or not at all, crash or no crash, and changes no wedding but the two that
    it names.
13. If `add` says that a photo is already stored, it restores exactly.
14. When a drive comes back, retired or not, with a sound part that has since been rebuilt elsewhere,
    `restore` and `repair` use that *spare* if they need it. No command removes it while its
    replacement is missing or marked as damaged.

## Other rules
These are the ones that neither SPEC.md nor README.md gives.

Adding and sealing:
- A photo is named by its file, or by its path below the folder that was added. Only its bytes are
  kept, and not its times or permissions. Links and pipes in a folder are reported and left out.
- A new photo has one more mirror than there are parity pieces.
- A different photo with a stored one's name is refused, and the rest are still added.
- `add` first reads the pool's copy of each photo whose name is on the card. Like a restore, it stops
  at the first sound mirror, and only reads parity if it has to. A photo with too few sound parts is
  stored again even if it could be read. If its own seal then finds one of its photos lost, that
  counts as not stored.
- A photo is never split between volumes, so a volume may go over its size by one photo. Weddings
  may share a volume.
- If too few drives have room for a volume's pieces, its photos stay in mirrors. `add` warns of that
  and still succeeds.
- A seal that meets a bad mirror checks all the others.

Restoring:
- A file that already has the photo's bytes counts as restored. If another restore is writing a file
  just then, that photo isn't restored.

Renaming:
- A photo that both weddings have is in the count that `rename` prints. The copy with more margin
  stays, with ties to a sealed one, and then to NEW's. If neither has enough sound parts, the rename
  is refused. Mirrors and volumes that no photo needs any more are removed.
- A drive whose only change is a rename that the newest catalog lacks, as after a crash, catches up,
  and that rename is forgotten. A photo that only an older catalog lists follows its wedding's
  renames.

Repairing:
- An unplugged drive counts as lost while it's away, so `repair` rebuilds its parts elsewhere.
  Nothing is rebuilt until someone runs `repair` or `rebalance`.
- `repair` rebuilds one part at a time, so every volume with no margin gains one before any gains two.
- `add`, `seal` and `repair` suggest another drive and `rebalance` when they lack room.

Rebalancing:
- The drive with the least free space that has a part worth moving goes first, with ties in the order
  of `drives`. One that's over its capacity has less than none. Its largest such part is moved, with
  ties to whichever was sealed or added first.
- No part moves twice in a run, though one that the run has rebuilt or sealed may move once.
  `--limit N` only counts the moves that succeed.
- A part that turns out to be damaged is marked and rebuilt, and isn't moved.
- A run seals nothing more after a volume whose pieces don't give its photos back. What lacked room
  is tried again after each step.

Spares and tidying:
- Any change removes the files that the catalog doesn't list there from the parts folder of each
  drive that's in service and doesn't count as missing. Spares may stay (rule 14), and a file with a
  listed name and the wrong size stays until `repair` has rebuilt that part.
- A spare mirror stays while any of its photo's mirrors is missing or marked, and so does a spare
  piece whose first block can't be read. If a volume has no margin, a spare's replacement is read
  before the spare is removed. Spares also go once their photos have been sealed, added again or
  joined to other copies.
- `repair` takes a sound spare on a drive in service back where it is, needs no room for that, and
  prints it as rebuilt.

Drives:
- A pool's pieces, volume size and block size are fixed by `init`, which needs a drive for each
  piece.
- `init` doesn't warn of a drive that's left alone, but refuses any folder that holds parts.
- A drive is known by its folder's name, so it has to be mounted under the same one each time. Its
  catalog and parts have to be files, and not links to them.
- If an earlier disk of a drive's name comes back with other pieces, they count as damaged, though
  they're still read.
- A drive's free space is the lesser of what its capacity and its file system leave. The catalog
  doesn't count against a capacity. Of drives with equal space, the emptiest is used.
- A drive that fails a write, or whose new part doesn't read back, gets no more in that run, and the
  work goes to the others. Parts still move off it, and the room line still counts it.
- A drive that's unplugged or swapped during a run fails every read and write while it's away.
  `scrub`, `seal` and `add` don't mark its parts as damaged, and a photo that `add` has mirrored only
  on such drives counts as not stored. `repair` and `rebalance` treat it like any other failure.
- A retired drive is still read, but adds no margin. `add-drive` takes it back.

Missing drives and catalogs:
- A command that changes the pool, which includes `scrub`, is refused if more drives are missing or
  lack a catalog than there are parity pieces, or if the catalog can't be saved on one more drive
  than that. Retiring drives lifts this. Reading works with whatever drives there are.
- A drive in service that `add-drive` is taking back can be saved on, but still counts as lacking a
  catalog. So the command is refused if as many others are missing, are left alone or lack a catalog
  as there are parity pieces. Retire those, and then take back each.
- Drafts, and files that aren't named like a mirror or a piece, don't keep a drive without a catalog
  from being taken back. A blank drive is one whose parts folder is empty. An empty mount point has
  no such folder, so it's missing until `add-drive` names it.
- A drive that has changes which the newest catalog lacks, as after retiring the wrong drives,
  counts as missing and is left alone. To get its photos, restore without the newer drives. To use
  it again anyway, delete its catalog file and run `add-drive`. Every command warns of such photos.
- A drive whose catalog can't be read is left alone too, even by `add-drive`, until it can be or the
  file is deleted. One whose NAME.stripes folder can't be opened or locked isn't used at all.
- A release reads the pools of every earlier one, but a release from before `rename` refuses a pool
  that a later one has changed.
