# mounts

A kernel table that gives simulated processes separate views of mounted storage, as Linux's mount namespaces do. Mounts spread to peers, flow one way to followers, or stay private. It's a plain value, and touches no real disk.

Add it to a Stet program with `stet add PATH/TO/THIS/FOLDER kernel/mounts`.

```stet
import kernel/mounts { Table }

fn main() {
  var (table, host) = Table.boot("disk", limit: 1000)
  table.make_folders(host, "/media/usb")
  table.set_propagation(host, "/", :shared)  // The root starts out private.
  sandbox = table.fork(host, :follow)        // It gets the host's mounts, and sends none back.

  usb = table.add_volume("usb")
  _ = table.mount(host, usb, "/media/usb")
  Console.print(table.describe(table.resolve(sandbox, "/media/usb")))
  Console.print("{table.why(sandbox, "/media/usb")}")
}
```
```text
usb:/
task 1 mounted it on /media/usb in view 1; it flowed to a follower of group 1 in view 2
```

demo/main.stet goes on to limits, detached mounts and confining. Build and run it with `stet build demo/main.stet -o tmp/demo && tmp/demo`.

## Calls

A *volume* is a tree of folders, such as a drive. A *view* is a tree of mounts, which one or more *tasks* have. Changes spread both ways among the shared mounts of a *peer group*, and one way to its *followers*.

| Call | What it does |
|-|-|
| `Table.boot(name, limit)` | Makes a table and its first task. |
| `fork(task, how)` | Starts a task. `:share` gives it the same view, `:copy_view` a copy whose shared mounts are peers, `:follow` a copy that only receives, and `:isolate` one that's all private. |
| `exit(task)` | Ends a task. A view ends with its last one. |
| `add_volume(name)`, `remove_volume(volume)`, `volume_name(volume)` | Plug in, unplug and name storage. |
| `make_folders(task, path)` | Makes the folders that are missing on a path. |
| `mount(task, volume, path)` | Mounts a volume. Under a shared mount, it spreads. |
| `bind(task, source, path)` | Shows a folder, with the mounts inside it, at another path too. |
| `unmount(task, path)` | Removes a mount that's idle, and its copies. A copy that has to stay is unlocked. |
| `detach(task, path)` | Removes a tree of mounts even if it's in use, and its copies. A bind's original keeps its mounts. |
| `confine(task, path)` | Makes a mount the root of the task's view, drops all that's outside it, and locks the rest. |
| `set_propagation(task, path, how)` | Makes a tree of mounts `:shared`, `:follower` or `:private`. Like `bind`, it takes `recursive: false` for one mount alone. |
| `set_limit(task, limit)`, `view(task)` | Set a view's mount limit, and report its size. |
| `resolve(task, path)`, `describe(location)` | Find the mount, volume and folder that a path leads to, and put that in words. |
| `why(task, path)`, `explain(mount)` | Say who asked for a mount, and how it got there, as a record that also prints. |
| `list(task)`, `path_of(mount)` | List a view's mounts with their groups and locks, and say where one is. |
| `change_folder(task, path)`, `hold(task, path)`, `held(hold)`, `release(hold)` | Use a mount, as a working folder or an open file does. |
| `go_back(task, hold)` | Makes a held folder the task's working folder, even if it has been covered or detached. |
| `users(mount)`, `is_attached(mount)`, `mount_count(volume)` | Say what's still alive, and why. |

A call that can't be done fails with a `Refusal`, such as `:busy` or `:over_limit(view, limit)`. The table has no files, links or permissions, so it's for your kernel to decide who may make each call. NOTES.md has the finer rules.

Ids and locations only have a meaning in the table that gave them. In another table, even a restored copy, they may name something else without a refusal. `describe` refuses a location as `:no_such_folder` if the table has its volume but not its folder.

### Going back to a held folder

```stet
here = table.hold(task, ".")
table.change_folder(task, "/tmp")
table.go_back(task, here)
table.release(here)
```

Paths then lead on as they would for a task that had stayed there. A detached mount stays detached. The hold isn't used up, and needn't be this task's. These are the refusals, in order:

| Refusal | When |
|-|-|
| `:unknown_task` | The task has ended. |
| `:unknown_hold` | The hold has been released. |
| `:other_view` | The held mount is in a view other than the task's. A detached one is in none. |
| `:locked` | The held folder is shut, or the task is confined and the hold could let it out. The next section has both. |

### Giving a sandbox a root of its own

Arrange the sandbox's mounts under one mount, and confine it to that. A mount on `/` isn't enough, since that only covers the host's tree, and the sandbox can detach it.

```stet
sandbox = table.fork(host, :follow)
_ = table.mount(sandbox, image, "/run/box")
_ = table.bind(sandbox, "/media", "/run/box/media")
_ = table.mount(sandbox, blank, "/run/box/media/key")  // This is a mask, which hides a folder.
table.confine(sandbox, "/run/box")
```

The sandbox now has just those mounts and any drives in /media, and it's at its new `/`. It still gets the host's new drives there, and loses those that the host unmounts. It can mount, bind and fork, and be confined again. But the mounts that it kept are *locked*, and so are their copies, apart from the top of a bind. These are refused as `:locked`:
- Unmounting or detaching a locked mount.
- A bind with `recursive: false` that would show a folder which has a locked mount on it.
- A path that steps into a *shut* folder, which had a locked mount on it when its own mount was detached.
- Going back with a hold that could lead out, such as one on /home from before the confining.

A confined task, and any later descendant of it, can go back with a hold that any of them made since the confining, unless the folder is shut. With any other hold, the folder mustn't be at or inside one that's shut or has a locked mount on it, and one of these has to be true:
- The held mount was in use just after the confining, and a path led to it. It may have been covered or detached since.
- The held mount is in the task's view, and no lock hides it.
- The held mount is detached, and a mount in the view that no lock hides has all its open folders, with no lock on any of them. The open folders are those that a path reaches from its root, so a lock inside a shut folder doesn't count.

So a folder that it can't reach just after it's confined stays out of reach, for it and its later descendants. The exceptions are folders made later, a volume that they mount afresh, and other tasks' changes of mounts. It's for your kernel to say which volumes they may mount.

If you build sandboxes, beware of these things:
- A follower whose view is at its limit blocks its source's mounts.
- The host's later changes can still uncover a folder, even in a confined sandbox. A mount that arrives above a mask can show the masked folder again, and the host's unmount or detach takes even the locked copies of the mount that it names.
- A mask and a drive can't be told apart, so a sandbox may keep a locked drive that was only inside what the host detached. Unmount such a drive first: /media/usb before /media.
- A copy that stayed for a mount inside it keeps the drive busy until the sandbox removes that copy or ends. The host's unmount or detach unlocks the copy, but not the mounts inside it. So if one of those is a locked mask, the sandbox has to detach the drive, and the masked folder is then shut.
- A drive also stays busy if a sandbox was given a bind of the drive itself, has stopped following, or has had another mount arrive underneath its copy. The host's unmount doesn't reach such a mount, so one that's locked stays locked.

### How far a detach spreads

To take down a jail, detach it. A detach's *reach* is the named mount, its copies on its parent's peers and followers, and all that's inside any of those. It's judged before anything changes, and a copy counts even if it ends up staying. A mount that only covers a copy isn't inside it.
- The named mount goes with all that's inside it, and its own removal spreads as an unmount does.
- If an inner mount's parent has a peer outside the reach, that mount's removal spreads only within the reach. So if /jail is a bind of /media, detaching /jail leaves the drive on /media/usb. Detaching /jail/usb takes it from both.
- If all that parent's peers are within the reach, the removal spreads to all their followers too. So a sandbox's own bind of /media loses the drive when the host's last /media goes, unless it's locked there.
- A copy goes only if everything inside it goes too. If a copy of the named mount stays, it's unlocked. Nothing else ever unlocks a mount.
- If an inner mount or its copy is locked, the copy goes only if the mount that it's inside goes too. So a sandbox keeps its masks when the host takes down its own copy of the jail. The named mount's own copies go, locked or not.

## Speed

A step of a path takes at most four hash lookups, however many mounts there are or are stacked there. These times are from test/scale.stet on a four-core x86-64 machine.

| Work | Time |
|-|-|
| Resolve a random path, among 2,000 folders | 135 ns |
| The same among a million folders and 100,000 mounts | 1,400 ns |
| Mount, bind or unmount, in a view of up to 100,000 mounts | 600 to 800 ns |
| Fork a view of 100,000 mounts | 29 ms |
| Confine such a view to half of its mounts | 5 ms |
| Confine such a view when every mount is held | 13 ms |
| The same when they're on random paths, 50 folders down | 30 ms |
| End such a view | 8 to 15 ms |
| Go back to a held folder | 60 ns |
| Mount or unmount, reaching 100,000 sandboxes | 22 ms |
| A bind that makes 3 million mounts, and the detach that removes them | 1.1 s and 2.8 s |

Confining takes up to about three times as long as ending the view, however deep its mounts are and however many are held. The exception is a volume on which many times more folders have been mounted on, along the same deep paths, than the view has there. Then it may have to sort its mounts. With 20,000 of them, left from a million that were up to 10,000 folders down, that took 80 ms, and ending the view took 2.

No call takes much longer than going through the table and the mounts that it makes. But these can each take that long to do very little, which adds up over thousands of calls:
- A change under a shared mount looks at all its peers and followers, even those that don't show the folder. Each bind of a shared folder is one more peer.
- A detach of a tree with something inside a shared mount looks at all its reach, even the copies that stay.
- When a group loses its last peer, it hands on each of its followers.
- A confined task that goes back with a hold from before its confining, or from outside, goes up the held folder's path. Unless a path led to that mount just after the confining, it then looks at its whole view, and perhaps at all the held mount's shut folders. A hold from a sandbox inside it takes a step for each confining in between, and each of those keeps a few bytes for as long as a view or a hold is under it.
- A bind looks at the folders in its source that any view has ever mounted on, or else at all the mounts in its source's mount, if they're fewer. One that isn't recursive only does so if that mount is locked, or is a bind of one that is, and then it also goes up each stack there.

## What's proved

These hold after any series of calls from `boot`. The numbers are those of the rules in NOTES.md, and rules/ has the exact meaning of each claim's words.

They build on three things that are only tested:
- Which folder a path names, and the refusals for a bad path.
- That a hold or a working folder is at the right folder, and stays there. Apart from where `go_back` and `confine` put a task, the proofs only follow which mount it's in.
- That a mount goes on showing the folder that it was made to show.

**Where a mount goes (1, 2, 3).** A `mount` or a `bind` goes on its folder, and a copy goes on the same folder of each peer and follower that shows it. No other folder of any mount that was there changes. So nothing arrives in a private mount from elsewhere, leaves one, or goes from a follower to its source. The copy that a follower gets can't send to the original either. A bind shows the folder that was asked for. The mount that's returned is never the peer of an older one, unless it's a bind of a shared mount.
- Only tested: which mounts a bind takes along, how those inner mounts and their copies are linked, and that a follower's copy, or its bind into a shared mount, goes on receiving.

**What an unmount takes (1, 2, 3).** `unmount` and `detach` take the named mount and all that's inside it. The only others that they can take are copies of those, on their parents' peers and followers. An inner mount's copy can go from outside the reach only if that mount's parent has no peer outside it. So a mount that stays, and is outside the reach, loses nothing but the named mount or a copy of it, unless it follows a group whose peers are all within the reach. With the same exception, removing a mount from a follower takes nothing off a source that's outside the reach. Nothing is taken off a private mount from elsewhere while that mount stays. An `exit` takes nothing out of another view.
- Only tested: that every copy which should go does, and that a follower's own mount in the same folder is never taken for a copy.

**Who is a follower, and who is private (2, 3).** `set_propagation` makes the mounts that it names shared or private, as asked, and after `:follower` none of them can send. No other call opens up a private mount or lets a follower send. A fork that copies makes a new view, in which nothing is shared after `:follow`, and all is private after `:isolate`. That view can only send to groups that its parent's could, and only follows ones that its parent's was in or followed.
- Only tested: that a follower which is made shared starts a group of its own, and so can't send to its source. Also only tested: which group each mount follows, if any, and that a fork's copy is laid out like its original, with each link in the right place.

**Limits (4).** A view's size is how many mounts it really has. A `mount` or a `bind` with a good task, volume and paths, and no lock in its way, is refused just when it would put some view over its limit, and the refusal names such a view. Otherwise each view grows by just the new mounts and copies that are due there. No call ever tries to add a mount to a full view, so none can find that out halfway. A call that's refused, for any reason, leaves the whole table exactly as it was.
- Checked on every fork, before anything changes: that the mounts to copy are as many as the view's size.
- Only tested: that no call but `set_limit` changes a limit, though that's proved of `confine`.

**Users (5).** Each mount's count equals the working folders and holds that are in it. A mount with a user is never freed, and a detached one with none is never kept. `hold` and `fork` add one user, `release` and `exit` take one off, `change_folder` and `go_back` move one, and none of them changes another count. Once its path names a mount that's neither the root nor locked, `unmount` is refused just when that has a user or a mount inside it. A volume's count of mounts is exact too, so it can't be removed under one.
- Only tested: that an old id never finds a later task, hold or mount.

**Paths (6).** A path ends in its task's own view, or in the detached mount that the task is in. Nothing is mounted on the folder that it ends at, unless that's the working folder. `resolve` always ends, and never allocates.

**Going back (13).** When `go_back` succeeds, "." leads to just the mount and folder that the hold names, no other task has moved, and no hold has changed. No mount joins or leaves any view. It's refused for an unknown task, an unknown hold and another view, in that order, and for a shut folder. Its only other refusal is `:locked`, for a task that the table counts as confined.
- Only tested: that those are just the tasks that were confined and their later descendants, which holds they can use, and that other paths lead on as for a task that stayed.

**Explanations (7).** A new mount records the task, view and paths that asked for it. Each copy records the same request, the view that it arrived in, whether it came to a peer or a follower, and the group that was mounted in. `why` gives that record.
- Only tested: what a fork adds, the records of the mounts inside a bind, that a record stays as it was, and the printed words.

**Confining (11).** Once its path names a mount, `confine` is refused just when another task has the view. Otherwise that mount becomes the root and the task's working folder, each mount inside it stays on its folder and is locked, and every other mount leaves the view. No other view gains or loses a mount, or has one locked.
- Only tested: that the mounts which stay keep their ids, peers, sources and explanations, and their order where several are on one folder.

**Locks (8, 10, 12).** `unmount` and `detach` refuse to name a locked mount. The only mounts in a view that they can unlock are copies of the one that they name, and no other call unlocks any. A new mount, the top of a bind and their copies start unlocked. A detach takes nothing out of a mount that stays, other than the named mount, its copies, and unlocked copies of unlocked mounts. So it takes a locked mount only if that's a copy of the named one, or is inside a mount that goes. If a `detach`, a `confine` or an `exit` leaves a mount detached and in use, each folder there that had a locked mount is shut for as long as that mount lives, and `resolve` never ends at a shut folder.
- Only tested: that a copy of a locked mount is locked, which binds a lock refuses, that no hold lets a confined task out, that no path passes through a shut folder, and that no other folder is shut. So it's only tested that a sandbox can't get out (10), and that every copy which an unmount reaches goes or is unlocked (12).

**Checked as it runs:** that nothing follows a link to an empty slot, and that no number overflows. It isn't proved that no call panics, and the claims above say nothing of one that does.

**The tests.** Besides examples, thousands of random runs compare all that a caller can see with a plain model after each call, and others let a sandbox do what it likes and check that nobody else's mounts change. Others check that binding a folder and detaching the bind changes nothing, and that a drive removed through any peer goes everywhere. Others let a confined task and its descendants do what they like, and check after each call that no path or hold leads to a folder that was out of reach, or that the host's unmount leaves no copy of a drive locked. Others check that no hold is refused whose folder a path could reach, or whose open folders one mount all shows, and that a task which goes back sees what one that stayed does. One checks that nothing is left when all have ended, and another that a table answers or refuses the ids and locations of a later copy. Speed (9, 11) is only tested, by the clock, with limits some 20 to 40 times the real times. test/scale.stet has the runs above, test/crowds.stet times small calls in crowded tables, and test/shapes.stet times large calls in awkward ones. test/confining.stet allows a confining four times as long as ending the same view.
