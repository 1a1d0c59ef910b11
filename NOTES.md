# Notes

## Rules that must always hold
1. A drive that I attach under a shared mount shows up in all its peers and followers that show that folder. When I unmount or detach the drive itself, through any peer where it isn't locked, that spreads the same way.
2. Nothing that I mount or unmount in a follower ever changes what its source sees. A detach takes nothing off a mount outside its reach, such as a source, apart from the named mount and its copies. The exception is a mount that follows, directly or through others, a group whose peers are all within the reach. The reach is the named mount, its copies, and all that's inside any of those.
3. Nothing that's mounted elsewhere ever appears in my private tree, and nothing that I mount there gets out.
4. No view ever has more mounts than its limit. An operation that's refused, for that or any other reason, changes nothing anywhere.
5. A detached mount keeps working, apart from its shut folders, for as long as anyone uses it, and is freed exactly when its last user leaves.
6. A path leads to the topmost mount at each step, in my own view.
7. When I ask why a mount is there, I'm told who really asked for it, and how it reached me.
8. A detach takes a locked mount only if it's a copy of the named mount, or is inside a mount that goes.
9. No detach takes much longer than going through the table.
10. A folder that a task can't reach just after it's confined stays out of reach, for it and its later descendants. The only exceptions are folders made later, a volume that they mount afresh, and other tasks' changes of mounts.
11. Confining adds or removes no mount in any other view, and takes not much longer than ending the view would. It may only be slower on a volume that has had many times more mount points, along the same deep paths, than the view has now.
12. When the host unmounts a drive, no copy that the unmount reaches stays locked.
13. When going back succeeds, "." leads to exactly the mount and folder that the hold names. Going back moves no other task, and adds or removes no mount in any view.

## Other rules
Where these rules, SPEC.md and README.md are silent, the package follows Linux's shared subtrees.

### Mounts and paths
- A mount on `/` is seen by every task of the view.
- A mount that arrives where there's one already goes underneath it. When a copy is removed, what covered it stays at that path.
- A new mount is shared if it's put in a shared one, and otherwise private. A bind has its original's peers and source, even inside a follower or a private mount.
- A follower that's made shared starts a group of its own, and goes on following.
- When a group loses its last peer, its followers follow its source, or no longer follow anything if it had none.
- `set_propagation` doesn't reach the mounts that are covered at its path. So an old root that a task has only covered goes on getting drives, which count toward its limit. A fork's `:follow` and `:isolate` apply to every mount.
- A limit counts the view's root and covered mounts, but not detached ones. A copied view starts with its parent's limit, and a limit can't be set below the view's size.
- An empty path is refused. Names are compared byte for byte.
- An explanation gives paths as the task wrote them, and of several forks names only the last.
- `describe` refuses a location as `:no_such_folder` if the table has its volume but not its folder.

### What an unmount or a detach takes
- A mount's copies are those that are directly on the same folder of its parent's peers and followers. It's the parent's link that counts, so a copy that was made private still goes. A follower's own mount in that folder isn't a copy, so a mask stays.
- A detach's reach is judged before anything changes, and a copy counts even if it ends up staying. A mount that only covers a copy isn't inside it.
- If an inner mount's parent has a peer outside the reach, only that mount's copies within the reach can go. So if /jail is a bind of /media, detaching /jail leaves the drive on /media/usb, though detaching /jail/usb takes it from both. Otherwise the removal spreads to all the followers too, so a sandbox's own bind of /media loses the drive when the host's last /media goes.
- A copy goes only if everything inside it goes too. One that stays doesn't go later, when it's emptied.
- If an inner mount or its copy is locked, the copy goes only if the mount that it's inside goes too. A copy that's reached through both a locked mount and an unlocked one counts as the unlocked one's.
- A copy that's in use doesn't block an unmount. It's detached, and lives on for its users.
- A detached tree falls apart: each mount lives only for its own users, and `..` stops at its root. Nothing can be mounted in one or bound from it.

### Confining and locks
- A confining's path names a topmost mount, and may be `/`. Confining again locks any mount that had been unlocked.
- A copy of a locked mount is locked in any view. So a confined peer's bind can give the host locked mounts, which it can remove by detaching that bind.
- A locked mount is still on its folder after another arrives underneath it, both for a bind that isn't recursive and for a shut folder. One that only covers a mount shuts none of that mount's folders.
- The refusal for a lock comes after that for a view's root, and before busy. For a bind, it comes after the checks of its paths, and before the limit. For a shut folder, it comes before that for a detached mount.

### Holds
- A hold belongs to no task. It isn't copied by a fork, ended by an exit or used up by going back, and any task may try it.
- A detached mount is in no view, so going back to one is never refused as `:other_view`, and it stays detached.
- Nobody can go back to a shut folder, but a task that isn't confined can go back to a folder inside one.
- A confined task, and any later descendant of it, can use a hold that any of them made since the confining. With any other hold, the folder mustn't be at or inside one that's shut or has a locked mount on it, and one of the following has to be true. If none is, it's refused as locked, even if the task can reach the same folders in some other way.
  - The held mount was in use just after the confining, and a path led to it. It may have been covered or detached since.
  - The held mount is in the task's view, and no lock hides it.
  - The held mount is detached, and one mount in the view that no lock hides has all its open folders, with no lock on any of them. The open folders are those that a path reaches from its root, so a lock inside a shut folder doesn't count.

### Calls that can be slow
Each of these small calls may take as long as going through the table, which adds up over thousands of them.
- A change under a shared mount looks at all its peers and followers, even those that don't show the folder. Each bind of a shared folder is one more peer, so the time for many grows with the square of their number.
- A detach of a tree with something inside a shared mount looks at all its reach, even the copies that stay.
- When a group loses its last peer, it hands on each of its followers. So it's slow to end nested sandboxes from the inside out, over many followers.
- A bind looks at the folders in its source that any view has ever mounted on, or else at all the mounts in its source's mount, if they're fewer. One that isn't recursive only does so if that mount is locked, or is a bind of one that is, and then it also goes up each stack of mounts there.
- A confined task that goes back with a hold from before its confining, or from outside, goes up the held folder's path. Unless a path led to that mount just after the confining, it then looks at its whole view, and perhaps at all the held mount's shut folders.
- A hold from a sandbox inside the task's own takes a step for each confining in between. Each of those keeps a few bytes for as long as a view or a hold is under it.
