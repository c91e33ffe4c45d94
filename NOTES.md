# Notes

## Open questions
None.

## Rules that must always hold
1. No drive holds two pieces of the same volume, or two mirrors of the same photo.
2. Any photo restores exactly if no more pieces are lost than there are parity pieces.
3. A restore never gives me a wrong photo. If it can't give me the right one, or can't be sure of
   it (rule 9), it says so.
4. A photo's mirrors stay until the pieces of its volume have been read back and verified.
5. Repair begins with the volumes that have the least margin.
6. If the report says that a wedding survives N more failures, any N drives can fail.
7. A crash or a power cut never costs me a photo that was stored, whatever the clock says.
8. A drive that has no sound catalog, and holds parts that this pool doesn't list there, is never
   changed until I name it to `add-drive`.
9. A restore never exits with 0 while so many drives are missing that the catalog may be out of date.
10. A drive's capacity changes only when I give a new one.
11. A part that's moved stays on its old drive until its copy has been read back and verified, crash
    or no crash.
12. `rebalance` never seals or moves anything while it could rebuild a part.
13. The room line never counts a volume whose pieces wouldn't fit.
14. A rename happens whole or not at all, crash or no crash.
15. A rename changes no wedding but the two that it names.
16. Commands that reach any of the same drives take turns, whichever folder each is given, and never
    wait on each other for ever. Readers share, and work on read-only drives.
17. No command erases a piece or mirror that's another pool's, or that another command has just
    stored, beyond the limits that README.md states. A drive that's swapped in during a run stays
    unchanged.
18. If `add` says that a photo is already stored, it restores exactly.
19. When a drive comes back, retired or not, with a sound part that has since been rebuilt elsewhere,
    `restore` and `repair` use that *spare* if they need it. No command removes it while its
    replacement is missing or marked as damaged.

## Other rules
- A pool's pieces, volume size and block size are fixed by `init`, which needs a drive for each
  piece.
- A photo is named by its file, or by its path below the folder that was added. Only its bytes are
  kept, and not its times or permissions. Links and pipes in a folder are reported and left out.
- A new photo has one more mirror than there are parity pieces.
- Photos aren't replaced or deleted.
- A different photo with a stored one's name is refused, and the rest are still added.
- `add` first reads the pool's copy of each photo whose name is on the card. Like a restore, it stops
  at the first sound mirror, and only reads parity if it has to. A photo with too few sound parts is
  stored again even if it could be read. If its own seal then finds one of its photos lost, that
  counts as not stored.
- `rename` is refused if a photo in one wedding has the name of a folder in the other.
- A photo that both weddings have, with the same name and bytes, becomes one, and is in the count
  that `rename` prints. The copy with more margin stays, with ties to a sealed one, and then to
  NEW's. Damage that's found in checking them is warned of, and left for `scrub` to mark. If neither
  has enough sound parts, the rename is refused. Mirrors and volumes that no photo needs any more are
  removed.
- A rename that reaches too few drives is taken back off them, and refused. If that fails too, it
  exits with 1 and says that the change may have been made. It's still whole or not at all.
- A drive that missed a rename catches up. So does one whose only change is a rename that the newest
  catalog lacks, as after a crash, and that rename is forgotten. A photo that only an older catalog
  lists follows its wedding's renames.
- A photo is never split between volumes, so a volume may go over its size by one photo. Weddings
  may share a volume.
- If too few drives have room for a volume's pieces, its photos stay in mirrors. `add` warns of that
  and still succeeds. A seal that meets a bad mirror checks all the others.
- Verifying a volume may be answered from the system's cache. The program has no C, and runs no
  other program.
- A drive's free space is the lesser of what its capacity and its file system leave. The catalog
  doesn't count against a capacity. Of drives with equal space, the emptiest is used.
- A drive that fails a write gets no more in that run, and the work goes to the others.
- A drive that's unplugged or swapped during a run fails every read and write while it's away.
  `scrub`, `seal` and `add` don't mark its parts as damaged, and a photo that `add` has mirrored only
  on such drives counts as not stored. `repair` and `rebalance` treat it like any other failure.
- A drive's catalog and parts have to be files, and not links to them.
- `restore` never replaces a file. One that already has the photo's bytes counts as restored. If
  another restore is writing a file just then, that photo isn't restored.
- An unplugged drive counts as lost while it's away, so `repair` rebuilds its pieces elsewhere.
  Nothing is rebuilt until someone runs `repair` or `rebalance`.
- `repair` rebuilds one piece at a time, so every volume with no margin gains one before any gains
  two. Mirrored photos are in the same queue. What it has no room for is tried again after each
  piece that it rebuilds. Only `rebalance` moves a sound part, so `add`, `seal` and `repair` suggest
  it, and another drive, when they lack room.
- `rebalance` is refused, and changes nothing, if any drive in service counts as missing. Otherwise
  it keeps taking the first step that's possible: rebuild a part, seal one full volume, move a part.
- A part's target is the drive with the most free space, of those that hold no part of its volume or
  photo. It's worth moving if the target has room for it, and would then still have more free space
  than the part's own drive has now. A drive that's over its capacity has less than none.
- The drive with the least free space that has such a part goes first, with ties in the order of
  `drives`. Its largest such part is moved, with ties to whichever was sealed or added first.
- No part moves twice in a run, though one that the run has rebuilt or sealed may move once. Empty
  parts stay, as do the parts of anything that's short of its full margin.
- A part that turns out to be damaged is marked and rebuilt, and isn't moved. A drive whose copy
  doesn't read back gets no more in that run. Parts still move off a drive that gets no more.
- `rebalance --limit N` only counts the moves that succeed. A run that's stopped keeps those that it
  has printed.
- `rebalance` doesn't try again what it has found to be beyond repair, and seals nothing more after a
  volume whose pieces don't give its photos back. What lacked room is tried again after each step.
- `rebalance` exits with 1 if anything is still short of its full margin, a full volume still waits
  in mirrors, a drive is still over its capacity, or the limit left a move undone.
- The room line ends `drives` and `rebalance`. It's the most volumes, of exactly the volume size,
  whose pieces would all have places on the drives that are in service and not missing, even one
  that has failed a write in that run. It counts no room on a drive whose free space is unknown,
  because it has no capacity and its file system doesn't say. It stops at 9.2 EB, the largest size
  that can be shown.
- A command that changes the pool, which includes `scrub`, is refused if more drives are missing or
  lack a catalog than there are parity pieces, or if the catalog can't be saved on one more drive
  than that. Retiring drives lifts this. Reading works with whatever drives there are.
- A wedding's margin is also limited by how many drives have the newest catalog.
- A retired drive is still read, is never written to and adds no margin. `add-drive` takes it back.
- Any change removes the files that the catalog doesn't list there from the parts folder of each
  drive that's in service and doesn't count as missing. Spares may stay (rule 19), and a file with a
  listed name and the wrong size stays until `repair` has rebuilt that part.
- A spare mirror stays while any of its photo's mirrors is missing or marked, and so does a spare
  piece whose first block can't be read. If a volume has no margin, a spare's replacement is read
  before the spare is removed. Spares also go once their photos have been sealed, added again or
  joined to other copies.
- `repair` takes a sound spare on a drive in service back where it is, needs no room for that, and
  prints it as rebuilt.
- Drafts, and files that aren't named like a mirror or a piece, don't keep a drive without a catalog
  from being taken back. A blank drive is one whose parts folder is empty. An empty mount point has
  no such folder, so it's missing until `add-drive` names it.
- A drive that's being taken back by `add-drive` doesn't count as missing, but others that are left
  alone do. If they're too many, retire them, and then take back each.
- `init` doesn't warn of a drive that's left alone, but refuses any folder that holds parts.
- A drive that has changes which the newest catalog lacks, as after retiring the wrong drives,
  counts as missing and is left alone. To get its photos, restore without the newer drives. To use
  it again anyway, delete its catalog file and run `add-drive`. Every command warns of such photos,
  and a restore that's asked for one fails.
- A drive whose catalog can't be read is left alone too, even by `add-drive`, until it can be or the
  file is deleted. One whose NAME.stripes folder can't be opened or locked isn't used at all.
- Every earlier release's pools are still read, but a release from before `rename` refuses a pool
  that a later one has changed.
- A drive is known by its folder's name, so it has to be mounted under the same one each time. If an
  earlier disk of that name comes back with other pieces, they count as damaged, though they're
  still read. Otherwise it passes for the one that took its name, which is a limit on rule 9 that
  README.md warns of.
