# Notes

## Open questions
- **Is an unplugged drive a lost drive?** The spec doesn't say. It counts as lost while it's away,
  so `repair` rebuilds its pieces elsewhere. Nothing is rebuilt until someone runs `repair`.
- **How many mirrors does a new photo get?** One more than there are parity pieces, so that it
  survives as many failures before its volume is sealed as after.
- **Can a photo be replaced or deleted?** The spec has neither, so no.

## Rules that must always hold
1. No drive holds two pieces of the same volume, or two mirrors of the same photo.
2. Any photo restores exactly if no more pieces are lost than there are parity pieces.
3. A restore never gives me a wrong photo. If it can't give me the right one, it says so.
4. A photo's mirrors stay until the pieces of its volume have been read back and verified.
5. Repair begins with the volumes that have the least margin.
6. If the report says that a wedding survives N more failures, any N drives can fail.
7. A crash or a power cut never costs me a photo that was stored.
