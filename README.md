# mounts

This package keeps track of which storage each simulated process sees under which folder, as Linux's mount namespaces do. It's for builders of kernels and sandboxes. You can give a sandbox its own arrangement of storage, hide folders from it, and still let it notice a drive that's plugged in later.

Everything is kept in one `Table`, which is a plain value and touches no real disk. It has folders but no files, links or permissions, so it's for your kernel to decide who may make each call.

## The words used here

- A **volume** is a tree of folders, such as a drive.
- A **mount** makes a volume appear at a folder, and covers what was there. A **bind** is a mount that shows an existing folder at a second path.
- A **task** is a simulated process, and its **view** is the tree of mounts that it sees. Each view has a **limit** on how many mounts it may have.
- A **shared** mount has **peers**. Whatever is mounted or unmounted in one peer spreads to the others, and each gets its own **copy** of a new mount.
- A **follower** gets those changes from a group of peers, called its **source**, and sends none back. A **private** mount neither gets nor sends any.
- A **mask** is a mount whose job is to hide a folder.
- A **hold** keeps a folder in use, as an open file does. A mount's **users** are the holds and the tasks' working folders that are in it.
- A **detached** mount has been taken out of its view, but lives on until its last user leaves.

## Building a sandbox

Add the package to a Stet program with `stet add PATH/TO/THIS/FOLDER kernel/mounts`. This program gives a sandbox the host's /media, hides /media/key from it, and then plugs in a drive.

```stet
import kernel/mounts { Table }

fn main() {
  // The host's root starts out private, so it has to be shared before anyone can follow it.
  var (table, host) = Table.boot("disk", limit: 1000)
  for path in ["/run/box", "/media/usb", "/media/key/secret"] { table.make_folders(host, path) }
  table.set_propagation(host, "/", :shared)

  // The sandbox follows the host, and arranges all that it should have under one mount.
  sandbox = table.fork(host, :follow)
  (image, blank) = (table.add_volume("image"), table.add_volume("blank"))
  _ = table.mount(sandbox, image, "/run/box")
  table.make_folders(sandbox, "/run/box/media")
  _ = table.bind(sandbox, "/media", "/run/box/media")
  _ = table.mount(sandbox, blank, "/run/box/media/key")  // This is the mask.
  table.confine(sandbox, "/run/box")

  // The host plugs in a drive.
  usb = table.add_volume("usb")
  _ = table.mount(host, usb, "/media/usb")

  for path in ["/", "/media/key", "/media/usb"] {
    Console.print("{path} is {table.describe(table.resolve(sandbox, path))}")
  }

  Console.print("{table.why(sandbox, "/media/usb")}")
  table.unmount(sandbox, "/media/key") catch refusal { Console.print("refused: {refusal}") }
}
```
```text
/ is image:/
/media/key is blank:/
/media/usb is usb:/
task 1 mounted it on /media/usb in view 1; it flowed to a follower of group 1 in view 2
refused: a mount there is locked
```

It's `confine` that makes this a sandbox. It makes one mount the root of the view, drops all that's outside it, and **locks** the rest. A mount on `/` isn't enough, since that only covers the host's tree, and the sandbox can detach it.

The sandbox still gets the host's new drives, and loses those that the host unmounts. It can mount, bind, fork and be confined again. But a folder that it can't reach just after it's confined stays out of reach, for it and its later descendants. So these are refused as `:locked`:
- Unmounting or detaching a locked mount. Its copies are locked too, apart from the top of a bind.
- A bind with `recursive: false` that would show a folder which has a locked mount on it.
- A path that steps into a **shut** folder. That's one which had a locked mount on it when its own mount was detached.
- Going back to a held folder that could lead out, such as one that was held outside before the confining.

The exceptions are folders that are made later, a volume that the sandbox mounts afresh, and other tasks' changes of mounts. It's for your kernel to say which volumes it may mount.

demo/main.stet goes on to limits and detached mounts. Run it with `stet build demo/main.stet -o tmp/demo && tmp/demo`.

## Warnings

**The host can uncover a masked folder, even in a confined sandbox.**
- A mount that arrives above a mask can show the masked folder again. It can arrive through any bind of that folder, as when the host binds /media on /jail, and then /jail on /jail. A hold that the sandbox makes meanwhile outlasts that mount, so the sandbox can still go back there.
- The host's unmount or detach takes even the locked copies of the mount that it names.

**The host can be blocked or covered.**
- A follower whose view is at its limit blocks its source's mounts.
- A mount on a bind of a shared `/` covers the root of the host and its followers. To undo that, unmount `/`.

**A drive can stay busy after the host has removed it.**
- A mask and a drive can't be told apart, so a sandbox may keep a locked drive that was only inside what the host detached. Unmount such a drive first: /media/usb before /media.
- A sandbox's copy of a drive stays if it has another mount inside it, until the sandbox removes that copy or ends. The host's unmount or detach unlocks the copy, but not the mounts inside it. If one of those is a locked mask, the sandbox has to detach the drive, and the masked folder is then shut.
- The host's unmount doesn't reach a sandbox that was given a bind of the drive itself, has stopped following, or has had another mount arrive underneath its copy. Such a mount stays, and stays locked.

**Ids and locations only have a meaning in the table that gave them.** In another table, even a restored copy, they may name something else without a refusal.

## Calls

| Call | What it does |
|-|-|
| `Table.boot(name, limit)` | Makes a table and its first task. |
| `fork(task, how)` | Starts a task. `:share` gives it the same view, `:copy_view` a copy whose shared mounts are peers, `:follow` a copy that only receives, and `:isolate` one that's all private. |
| `exit(task)` | Ends a task. A view ends with its last one. |
| `add_volume(name)`, `remove_volume(volume)`, `volume_name(volume)` | Plug in, unplug and name storage. |
| `make_folders(task, path)` | Makes the folders that are missing on a path. |
| `mount(task, volume, path)` | Mounts a volume. Under a shared mount, it spreads. |
| `bind(task, source, path)` | Shows a folder, with the mounts inside it, at another path too. |
| `unmount(task, path)` | Removes a mount that's idle, and its copies. |
| `detach(task, path)` | Removes a tree of mounts even if it's in use, and its copies. Use it to take down a bind, whose original keeps its mounts. |
| `confine(task, path)` | Makes a mount the root of the task's view, and moves the task there. |
| `set_propagation(task, path, how)` | Makes a tree of mounts `:shared`, `:follower` or `:private`. Like `bind`, it takes `recursive: false` for one mount alone. |
| `set_limit(task, limit)`, `view(task)` | Set a view's limit, and report its size. |
| `resolve(task, path)`, `describe(location)` | Find the mount, volume and folder that a path leads to, and put that in words. |
| `why(task, path)`, `explain(mount)` | Say who asked for a mount, and how it got there, as a record that also prints. |
| `list(task)`, `path_of(mount)` | List a view's mounts with their groups and locks, and say where one is. |
| `change_folder(task, path)` | Moves a task's working folder. |
| `hold(task, path)`, `held(hold)`, `release(hold)` | Hold a folder, say which one is held, and let it go. |
| `go_back(task, hold)` | Makes a held folder the task's working folder, even if it has been covered or detached. |
| `users(mount)`, `is_attached(mount)`, `mount_count(volume)` | Say what's still alive, and why. |

A call that can't be done fails with a `Refusal`, such as `:busy` or `:over_limit(view, limit)`, and changes nothing. NOTES.md has the finer rules, such as how far a detach spreads and which holds a sandbox can use.

## Speed

A step of a path takes at most four hash lookups, however many mounts there are. These times are from the programs in test/, on a four-core x86-64 machine.

| Work | Time |
|-|-|
| Resolve a random path, among 2,000 folders | 135 ns |
| The same among a million folders and 100,000 mounts | 1,000 ns |
| Mount, bind or unmount, in a view of up to 100,000 mounts | 400 to 800 ns |
| Fork a view of 100,000 mounts | 25 ms |
| Confine such a view | 5 to 25 ms |
| End such a view | 8 to 15 ms |
| Go back to a held folder | 60 ns |
| Mount or unmount, reaching 100,000 sandboxes | 20 ms |
| A bind that makes 3 million mounts, and the detach that removes them | 1 s and 2 s |

No call takes much longer than going through the table and the mounts that it makes. But a small change can take that long, as when a shared folder has thousands of binds, and NOTES.md lists those cases. Confining takes up to about three times as long as ending the view, with one exception, which rule 11 there names. With 20,000 mounts left from a million that were up to 10,000 folders down, it took 80 ms, and ending the view took 2.

## What's proved, and what's only tested

What's proved holds after any series of calls from `boot`. The numbers are those of the rules in NOTES.md, and the files in rules/ give each claim's exact meaning.

**It's only tested that a sandbox can't get out (10).** The proofs also build on three things that are only tested:
- A path names the right folder, and a bad one is refused.
- A hold or a working folder is at the right folder, and stays there. Apart from where `go_back` and `confine` put a task, the proofs only follow which mount it's in.
- A mount goes on showing the folder that it was made to show.

It isn't proved that no call panics, and the proofs say nothing of one that does. The program checks as it runs that no link leads to an empty record, that no number overflows, and that a fork copies as many mounts as its view has.

**Mounting (1, 2, 3)**
- Proved: A new mount or bind goes on its folder, and a copy goes on the same folder of each peer and follower that shows it. No other folder changes, so nothing enters or leaves a private mount, or goes from a follower to its source. A follower's copy can't send to the original. A bind shows the folder that was asked for, and the mount that's returned is only the peer of an older one if it's a bind of a shared mount.
- Only tested: A bind takes the right mounts along, and they and their copies get the right peers and sources. A follower's copy, or its bind into a shared mount, goes on receiving.

**Unmounting (1, 2, 3)**
- Proved: An unmount or a detach takes the named mount and all that's inside it, and at most their copies on peers and followers. A private mount that stays loses nothing to a call made elsewhere. A mount that's outside the named tree and its copies, such as a source or a bind's original, loses at most the named mount or a copy of it. The exception is one that follows a group with no peer outside them. An exit takes nothing out of another view.
- Only tested: Every copy that should go does, and a follower's own mount is never taken for a copy.

**Followers and private mounts (2, 3)**
- Proved: `set_propagation` makes mounts shared or private as asked, and after `:follower` none of them can send. No other call opens up a private mount or lets a follower send. A fork's new view has nothing shared after `:follow`, and is all private after `:isolate`. It only sends where its parent's view could, and only follows groups that its parent's was in or followed.
- Only tested: A follower that's made shared still can't send to its source. Each mount follows the right group, and a fork's copy is laid out like its original.

**Limits and refusals (4)**
- Proved: A view's size is exact. An otherwise valid mount or bind is refused just when it would put some view over its limit, and the refusal names such a view. If it succeeds, each view grows by just the mounts that are due there. A call that's refused, for any reason, leaves the whole table as it was.
- Only tested: No call but `set_limit` changes a limit.

**Users (5)**
- Proved: Each mount's count of users is exact, and so is each volume's count of mounts. A mount with a user is never freed, and a detached one with none is never kept. An unmount of a mount that's neither a root nor locked is refused just when that has a user or a mount inside it.
- Only tested: An old id never finds a later task, hold or mount.

**Paths (6)**
- Proved: A path ends in its task's own view, or in the detached mount that the task is in. Nothing is mounted on the folder where it ends, unless that's the working folder. `resolve` always finishes, and never allocates.

**Explanations (7)**
- Proved: A new mount records the task, view and paths that asked for it. Each copy records the same request and how it arrived, and `why` gives that record.
- Only tested: The record is right after a fork and for the mounts inside a bind, stays as it was, and prints properly.

**Locks (8, 10, 12)**
- Proved: An unmount or a detach refuses to name a locked mount. A detach takes a locked mount only if it's a copy of the named one, or is inside a mount that goes. A locked mount's removal takes nothing out of a mount that stays. Only the named mount's copies are ever unlocked, and a new mount or the top of a bind starts unlocked. When a detach, a confining or an exit leaves a mount detached and in use, each folder there that had a locked mount on it is shut for good, and no path ends at a shut folder.
- Only tested: A copy of a locked mount is locked, and a lock refuses the right binds. No path passes through a shut folder, and no other folder is shut. Every copy that an unmount reaches goes or is unlocked.

**Confining (11)**
- Proved: Once its path names a mount, `confine` is refused just when another task has the view. Otherwise that mount becomes the root and the working folder, each mount inside it stays on its folder and is locked, and the rest leave. No other view gains or loses a mount, or has one locked.
- Only tested: The mounts that stay keep their ids, peers, sources and explanations, and their order on each folder.

**Going back (13)**
- Proved: After `go_back`, "." leads to just the mount and folder that the hold names, no other task has moved, no hold has changed, and no mount has joined or left a view. It's refused for an unknown task, an unknown hold, a mount in another view and a shut folder, in that order. Its only other refusal is for a task that the table counts as confined.
- Only tested: Those are just the confined tasks and their later descendants. They can use the right holds, and none that lets them out. Other paths lead on as for a task that had stayed.

**The tests.** Besides examples, thousands of random runs compare all that a caller can see with a slow, plain model after each call. Others let sandboxes do what they like, and check that none gets out or changes anyone else's mounts. Speed (9, 11) is only tested, by the clock. The limits are some 20 to 40 times the real times, and a confining may take four times as long as ending the same view.
