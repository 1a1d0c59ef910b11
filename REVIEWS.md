# Reviews

## 2027-01-09, after going back was added

**I found no bug.**

### What I tried
- 100,000 random runs of 150 calls, by a caller that shares no code with the tests. It has deeper folders, a new volume for each mount, sandboxes inside sandboxes, and outside tasks that go on acting. After each call, every confined task tried every hold and every path. None got out, nothing panicked, and no mount was left at the end. The same caller found each of three escapes that I planted, within 20 runs.
- 20 million confinings of one task, and then a copy, an exit and a release of that table.
- Confining, ending and going back among 100,000 mounts, up to 200 folders down, and test/scale.stet.
- Odd names (blank, "...", a newline, a NUL, a million bytes), the largest limit, and README.md's first example from a new project.
- Six slips, planted in a copy, and the proofs passed with each. One lets a sandbox use any hold, which README.md already called only tested. It now says the same of the others: a hold, a change of folder or a fork that lands on the wrong folder, a follower that's made shared and becomes its source's peer, and a confining that makes each mount show its whole volume.

### For the owner to decide
README.md or NOTES.md names each of these gaps, or a milder form of it. I saw each one, and the worst is first. The host has a shared / and a limit of 100. "The sandbox" is set up as in README.md, with /media bound in and a mask on /media/key.

1. **Taking down the host's copy of a jail unmasks a running sandbox.** The host mounts `image` on /run/box, makes /run/box/etc/keys, and mounts `blank` on /run/box/etc. A follower is confined to /run/box, and has no /etc/keys. The host detaches /run/box, and that path now leads to image:/etc/keys. README.md warns that the host's unmount takes locked copies, but here the host never names the mask. Should a detach take a lock out of a view's root?
2. **A mask that's uncovered for a moment is lost for good.** The host binds /media on /media, so the sandbox sees /media/key/secret, and holds it. The host detaches that bind, and the path is masked again. But the sandbox can still go back to disk:/media/key/secret.
3. **A confined sandbox can stop the host from mounting.** It binds /x on /x 97 times, which fills its view. The host's mount on /media/usb is then refused as over the sandbox's limit.
4. **A lock can keep a drive busy after all else has gone.** The sandbox has a locked /media/usb, and mounts a volume on /media/usb/tmp. The host unmounts /media/usb, and the sandbox unmounts its own volume. Its unmount of /media/usb is then refused as locked, and `usb` keeps 1 mount. NOTES.md allows that, but rule 12 reads as if it couldn't happen. A locked mask inside the drive keeps it too.
5. **Confining can take 4 to 8 times as long as ending the view.** Rule 11 says "not much longer", and the ticket says that the old calls keep their speed. I didn't count it as a bug, since the times are short. With 100,000 mounts on random paths, and a confining to /:

   | Folders down | Mounts held | Ending the view | Confining, before the ticket | Confining now |
   |-|-|-|-|-|
   | 10 | all | 12 ms | 7 ms | 51 ms |
   | 50 | a tenth | 32 ms | 26 ms | 250 ms |

   In those views, a confined task's try with an outside hold takes about as long as the confining, and it can try again and again.
6. **A hold opens a private mount to any unconfined task, once its view has ended.** An isolated task mounts a volume, holds it and exits. Another isolated task, which was refused as other view before, can now go back into it. The ticket asks for that, so a kernel has to guard the ids of holds.
7. **A harmless older hold can be refused,** as the second open question in NOTES.md says. A follower holds /media/key, binds /media on /media, and is confined to /. Going back is refused as locked, though /media/key still leads to that folder.
8. **Each confining keeps about 32 bytes, and no limit counts them.** One task that was confined to / 20 million times made the table use 620 MB, in 2 seconds.
9. **`describe` panics** on a location from a later copy of the table, as README.md says.

## 2027-01-09, a second review

**I found no bug.** The first review mostly tried to get out of a sandbox, so I looked at spreading, unmounting, explanations and long runs.

### What I tried
- 15,000 random runs of up to 250 calls, from a project that imports the package, against a second model that I wrote in Python. It has folders 20 deep, and volumes that come and go. It compared each refusal, and each mount's place, links, users, lock and printed explanation. All agreed, apart from gap 5 below. It found each of three slips that I planted. The code from before the last ticket agrees with it too, in 2,000 runs without going back.
- 5,000 runs in which a host and its peers mount, bind, unmount and detach at random. After each call, every idle follower, nested sandbox and jail had just the host's mounts.
- 250 random tables, the largest with 2 million mounts. No call took over about 1,000 ns for each mount in the table.
- 2 million sandboxes, each set up, nested, given a drive and ended. Memory stayed at 14 MB.

### For the owner to decide
These add to the nine above. The documents name or imply each, and I saw each one. The worst is first, and the host and "the sandbox" are as above.

1. **The host can unmask a sandbox by a call that names neither /media nor the mask.** It binds /media on /jail, and then /jail on /jail. The sandbox's /media/key/secret now leads to disk:/media/key/secret. README.md warns of a mount that arrives above a mask, but not that it can come through any bind of that folder.
2. **A mount on a bind of / hides the host's whole tree.** The host binds / on /jail, and mounts `image` on /jail. Its own / now leads to image:/, and /media is no such folder, for it and for a follower. Unmounting /jail is refused as no such folder, though unmounting / undoes it. A peer that's confined to / can do the same to the host, by a mount on /. That follows from rules 1 and 6, but nothing warns of it.
3. **There are three more ways for a drive to stay busy.** In each, the host has `usb` on /media/usb and unmounts it, and `usb` keeps 1 mount, which a path still reaches. README.md's warning covers only a mount inside the drive.
   - The sandbox was given the drive itself, by a bind of /media/usb on /run/box/usb. Its own unmount of that is refused as locked.
   - The sandbox has made its / private. Its own unmount is refused as locked here too.
   - A follower has made its / shared, bound /media on /jail with `recursive: false`, and mounted on /jail/usb. That slips a copy under the drive, so the host's unmount misses it.
4. **Confining can be slower than the first review found:** 18 times as long as ending the view, and 65 times what it took before the last ticket. That's hard to square with rule 11 and with "keep their speed". I didn't count it as a bug, since even this takes a sixth of a second. Here 100,000 mounts hang at random depths off 100 chains of folders, and the task is confined to /:

   | Folders down, at most | Mounts held | Ending the view | Confining, before the ticket | Confining now |
   |-|-|-|-|-|
   | 10 | all | 7 ms | 2.3 ms | 54 ms |
   | 1,000 | 100 | 9 ms | 2.5 ms | 3.5 ms |
   | 1,000 | 1,000 | 9 ms | 2.5 ms | 160 ms |

5. **A lock that the sandbox can't see can make it lose a harmless hold.** The sandbox binds /media on /x, holds /x, and detaches /x. The host mounts on /media/key/secret, behind the mask, and the sandbox is confined again to /. Going back is refused as locked, and succeeds without the host's mount. README.md allows this hold if "open folders" means those that a path reaches, and the open questions in NOTES.md don't list the case.
6. **An id from another table acts on the wrong record, with no refusal.** Copy a table, hold /a, restore the copy, and hold /b. Going back with the first hold leads to /b. Likewise, an `exit` with another table's first task ends this table's host. README.md says only that ids belong to their table.
