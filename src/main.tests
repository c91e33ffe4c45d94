// The tests that run the real main on a simulated machine are in tests/:
//
//     commands/init         starting a pool
//     commands/drives       drives, add-drive and retire
//     commands/add          add and list, and storing a lost photo again
//     commands/seal         seal, and the sealing that add does
//     commands/restore      restoring, also from an earlier release's drives
//     commands/report       each wedding's margin
//     commands/scrub        finding silent damage
//     commands/repair       what is rebuilt, where, and in which order
//     commands/rebalance    making room
//     commands/rename       renaming and joining weddings
//     rules/spares          what a returning drive brings back
//     rules/newest_catalog  which catalog wins, and when it's doubted
//     rules/left_alone      drives that were used apart, or may be another pool's
//     rules/turns           commands that run at once
//     rules/swaps           drives that are swapped during a run
//     rules/histories       all the commands together, in generated histories
//     models/               the slow models and generated stories that those tests follow
//     helpers               what several files share, such as starting a pool
//
// A file's own helpers come before its tests. Tests of crashes and failing disks have titles that
// begin with "whatever fails". Tests of a single module are beside it, as pieces.tests is.
import server/scenarios

pub fn scene(body: fn()) { scenarios.run(main, autostart: false, body) }
