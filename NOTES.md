# Notes

## Open questions
- **Should the pool tell a replaced disk from the one that took its name?** It can't today. If the
  earlier disk is plugged in, that name doesn't count as missing. So with as many other drives away
  as there are parity pieces, a restore can leave out newer photos with no warning and exit with 0,
  against the aim of rule 9. README.md warns of it. Telling them apart needs a new saved field.

## Rules that must always hold
1. No drive holds two pieces of the same volume, or two mirrors of the same photo.
2. Any photo restores exactly if no more pieces are lost than there are parity pieces.
3. A restore never gives me a wrong photo. If it can't give me the right one, it says so.
4. A photo's mirrors stay until the pieces of its volume have been read back and verified.
5. Repair begins with the volumes that have the least margin.
6. If the report says that a wedding survives N more failures, any N drives can fail.
7. A crash or a power cut never costs me a photo that was stored, whatever the clock says.
8. A drive that has no sound catalog, and holds parts that this pool doesn't list there, is never
   changed until I name it to `add-drive`.
9. A restore of a whole wedding never exits with 0 while so many drives are missing that the catalog
   may be out of date.
10. A drive's capacity changes only when I give a new one.

## Other rules
- A pool's pieces, volume size and block size are fixed by `init`, which needs a drive for each piece.
- A photo is named by its file, or by its path below the folder that was added. Only its bytes are
  kept, and not its times or permissions. Links and pipes in a folder are reported and left out.
- A new photo has one more mirror than there are parity pieces.
- Photos aren't replaced or deleted.
- Adding the same photo again does nothing, unless the pool has lost it, and then it's stored again.
  A different photo with that name is refused, and the rest are still added. `add` doesn't look for
  silent damage, but if its own seal finds one of its photos lost, that counts as not stored.
- A photo is never split between volumes, so a volume may go over its size by one photo. Weddings
  may share a volume.
- If too few drives have room for a volume's pieces, its photos stay in mirrors. `add` warns of that
  and still succeeds. A seal that meets a bad mirror checks all the others.
- Verifying a volume may be answered from the system's cache. The program has no C, and runs no
  other program.
- A drive's free space is the lesser of what its capacity and its file system leave. The catalog
  doesn't count against a capacity. Of drives with equal space, the emptiest is used.
- A drive that fails a write gets no more in that run, and the work goes to the others.
- `restore` never replaces a file. One that already has the photo's bytes counts as restored. If
  another restore is writing a file just then, that photo isn't restored.
- An unplugged drive counts as lost while it's away, so `repair` rebuilds its pieces elsewhere.
  Nothing is rebuilt until someone runs `repair`.
- `repair` rebuilds one piece at a time, so every volume with no margin gains one before any gains
  two. Mirrored photos are in the same queue. What it has no room for is tried again after each
  piece that it rebuilds. It never moves a sound piece, to make room or to even out the drives'
  space.
- A command that changes the pool, which includes `scrub`, is refused if more drives are missing or
  lack a catalog than there are parity pieces, or if the catalog can't be saved on one more drive than
  that. Retiring drives lifts this. Reading works with whatever drives there are.
- A wedding's margin is also limited by how many drives have the newest catalog.
- A retired drive is still read, is never written to and adds no margin. `add-drive` takes it back.
- Any change removes the files that the catalog doesn't list there from the parts folder of each
  drive that's in service and doesn't count as missing. A file with a listed name and the wrong size
  stays until `repair` has rebuilt that part.
- Drafts, and files that aren't named like a mirror or a piece, don't keep a drive without a catalog
  from being taken back. A blank drive is one whose parts folder is empty. An empty mount point has
  no such folder, so it's missing until `add-drive` names it.
- A drive that's being taken back by `add-drive` doesn't count as missing, but others that are left
  alone do. If they're too many, retire them, and then take back each.
- `init` doesn't warn of a drive that's left alone, but refuses any folder that holds parts.
- A drive that has changes which the newest catalog lacks, as after retiring the wrong drives,
  counts as missing and is left alone. To get its photos, restore without the newer drives. To use
  it again anyway, delete its catalog file and run `add-drive`. Every command warns of such photos,
  and a restore that's asked for one fails.
- A drive whose catalog can't be read is left alone too, even by `add-drive`, until it can be or the
  file is deleted.
- The first release's pools are still read, but that release refuses a pool that a later one has
  changed.
- A drive is known by its folder's name, so it has to be mounted under the same one each time. If an
  earlier disk of that name comes back with other pieces, they count as damaged.
