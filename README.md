# stripes

Keeps wedding photos on a handful of mismatched drives, so that they outlive the loss of a few.

A new photo is mirrored. When the mirrored photos fill a volume, it's cut into data pieces and
Reed-Solomon parity pieces, each on a different drive, chosen by free space. With the default of 4
data and 2 parity pieces, any two drives can fail, and sealed photos take 1.5 times their size.

## Using it

`stet build` writes the program to tmp/main. Copy that to your PATH as `stripes`.

A pool is a folder, and its drives are folders or mount points in it. Each drive has a copy of the
catalog, so the drives are all that you need. This example expects some photos in `card`.

    mkdir -p pool/a pool/b pool/c pool/d pool/e pool/f pool/g
    stripes pool init a=500G b=1T c=1T d=2T e=2T f=4T g   # capacities are optional
    stripes pool add "Lee and Kim" card
    stripes pool seal                  # don't wait for the volume to fill
    stripes pool list "Lee and Kim"

    rm -r pool/f                       # a drive dies
    stripes pool report                # how many more failures each wedding can survive
    stripes pool restore "Lee and Kim" --to restored

    stripes pool retire f
    mkdir pool/h
    stripes pool add-drive h=4T
    stripes pool repair                # rebuilds pieces, the least margin first
    stripes pool scrub                 # reads everything, to find silent damage
    stripes pool drives

`report` sees missing drives and files at once, but silent damage only after a `scrub`, so scrub
and repair now and then. `stripes pool init --help` lists the settings. For a drive that's a link to
somewhere else, set STRIPES_DRIVES to the folder that it leads into.

The exit code is 0 if the command did all its work, 2 for a bad command line, and otherwise 1.
`report` also exits with 1 if a wedding is short of its full margin, and `scrub` if it finds damage
or a missing drive.

## What you can rely on

Proved:
- The catalog never puts two pieces of a volume, or two mirrors of a photo, on one drive.
- The rule that chooses one piece's drive picks the one with the most room, of those that it may
  use. Measuring the free space, and applying the rule to each piece, are only tested.
- Whichever drives fail, if they're no more than a volume's margin, enough of its sound pieces are
  left. Finding which are sound, and going from volumes to a wedding's figure, are only tested.
- A volume only replaces mirrors in the catalog after its verification has passed, and only the
  mirrors of its own photos. The verification itself is only tested.
- Drives are only tidied after the catalog has been saved, and that removes no file that the catalog
  expects there.
- Repair always takes next an item with the least margin in its queue. Filling the queue, and
  keeping its margins current, are only tested.

Checked on every run:
- Each block of a piece has a checksum. Each photo has a SHA-256 digest, which it has to match
  before a restore gives it its name.
- Sealing reads every piece back, and checks its blocks, the parity and each photo's digest. The
  system may answer from its cache, so a later `scrub` is the test of the drive itself.

Only tested:
- That any photo restores exactly with as many pieces lost as there are parity pieces. The tests try
  every pattern of loss for up to 9 pieces, and generated histories of damage and repair.
- That a crash, a power cut or a failing disk during `add` or `repair` costs no stored photo.
- That two commands at once take turns, and that a drive which comes back catches up.

## The code

reed_solomon, layout and spread in src/ have the arithmetic, and catalog has the saved state. pool
opens the drives and commits changes, mirrors and pieces read and write the files, and main hands
each command to a module such as adding, sealing or repairing.
