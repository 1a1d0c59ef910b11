# Reviews

## 2027-01-09, after going back was added

**I found no bug.**

### What I tried
- 100,000 random runs of 150 calls, by a caller that shares no code with the tests. It has deeper folders, a new volume for each mount, sandboxes inside sandboxes, and outside tasks that go on acting. After each call, every confined task tried every hold and every path. None got out, nothing panicked, and no mount was left at the end. The same caller found each of three escapes that I planted, within 20 runs.
- 20 million confinings of one task, and then a copy, an exit and a release of that table.
- Confining, ending and going back among 100,000 mounts, up to 200 folders down, and test/scale.stet.
- Odd names (blank, "...", a newline, a NUL, a million bytes), the largest limit, and README.md's first example from a new project.
- Six slips, planted in a copy, and the proofs passed with each. One lets a sandbox use any hold, which README.md already called only tested. It now says the same of the others: a hold, a change of folder or a fork that lands on the wrong folder, a follower that's made shared and becomes its source's peer, and a confining that makes each mount show its whole volume.

### For the owner to decide
README.md or NOTES.md names each of these gaps, or a milder form of it. I saw each one, and the worst is first. The host has a shared / and a limit of 100. "The sandbox" is set up as in README.md, with /media bound in and a mask on /media/key.

1. **Taking down the host's copy of a jail unmasks a running sandbox.** The host mounts `image` on /run/box, makes /run/box/etc/keys, and mounts `blank` on /run/box/etc. A follower is confined to /run/box, and has no /etc/keys. The host detaches /run/box, and that path now leads to image:/etc/keys. README.md warns that the host's unmount takes locked copies, but here the host never names the mask. Should a detach take a lock out of a view's root?
2. **A mask that's uncovered for a moment is lost for good.** The host binds /media on /media, so the sandbox sees /media/key/secret, and holds it. The host detaches that bind, and the path is masked again. But the sandbox can still go back to disk:/media/key/secret.
3. **A confined sandbox can stop the host from mounting.** It binds /x on /x 97 times, which fills its view. The host's mount on /media/usb is then refused as over the sandbox's limit.
4. **A lock can keep a drive busy after all else has gone.** The sandbox has a locked /media/usb, and mounts a volume on /media/usb/tmp. The host unmounts /media/usb, and the sandbox unmounts its own volume. Its unmount of /media/usb is then refused as locked, and `usb` keeps 1 mount. NOTES.md allows that, but rule 12 reads as if it couldn't happen. A locked mask inside the drive keeps it too.
5. **Confining can take 4 to 8 times as long as ending the view.** Rule 11 says "not much longer", and the ticket says that the old calls keep their speed. I didn't count it as a bug, since the times are short. With 100,000 mounts on random paths, and a confining to /:

   | Folders down | Mounts held | Ending the view | Confining, before the ticket | Confining now |
   |-|-|-|-|-|
   | 10 | all | 12 ms | 7 ms | 51 ms |
   | 50 | a tenth | 32 ms | 26 ms | 250 ms |

   In those views, a confined task's try with an outside hold takes about as long as the confining, and it can try again and again.
6. **A hold opens a private mount to any unconfined task, once its view has ended.** An isolated task mounts a volume, holds it and exits. Another isolated task, which was refused as other view before, can now go back into it. The ticket asks for that, so a kernel has to guard the ids of holds.
7. **A harmless older hold can be refused,** as the second open question in NOTES.md says. A follower holds /media/key, binds /media on /media, and is confined to /. Going back is refused as locked, though /media/key still leads to that folder.
8. **Each confining keeps about 32 bytes, and no limit counts them.** One task that was confined to / 20 million times made the table use 620 MB, in 2 seconds.
9. **`describe` panics** on a location from a later copy of the table, as README.md says.
