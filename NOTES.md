# Notes

## Rules that must always hold
1. A drive that I attach under a shared mount shows up in all its peers and followers that show that folder. When I unmount or detach the drive itself, through any peer where it isn't locked, that spreads the same way.
2. Nothing that I mount or unmount in a follower ever changes what its source sees. A detach takes nothing off a mount outside its reach, such as a source, apart from the named mount and its copies. The exception is a mount that follows, directly or through others, a group whose peers are all within the reach.
3. Nothing that's mounted elsewhere ever appears in my private tree, and nothing that I mount there gets out.
4. No view ever has more mounts than its limit. An operation that's refused, for that or any other reason, changes nothing anywhere.
5. A detached mount keeps working, apart from its shut folders, for as long as anyone uses it, and is freed exactly when its last user leaves.
6. A path leads to the topmost mount at each step, in my own view.
7. When I ask why a mount is there, I'm told who really asked for it, and how it reached me.
8. A detach takes a locked mount only if it's a copy of the named mount, or is inside a mount that goes.
9. No detach takes much longer than going through the table.
10. A folder that a task can't reach just after it's confined stays out of reach, for it and its later descendants. The only exceptions are folders made later, a volume that they mount afresh, and other tasks' changes of mounts.
11. Confining adds or removes no mount in any other view, and takes not much longer than ending the view would. It may only be slower on a volume that has had many times more mount points, along the same deep paths, than the view has now.
12. When the host unmounts a drive, no copy that the unmount reaches stays locked.
13. When going back succeeds, "." leads to exactly the mount and folder that the hold names. Going back moves no other task, and adds or removes no mount in any view.

## Other rules
Where SPEC.md is silent, the package follows Linux's shared subtrees, apart from how far a detach spreads and the first three rules here.
- An unmount removes only copies of the mounts that it names, and never a follower's own mount in the same folder. So a folder that a sandbox has masked stays masked.
- A copy that's in use elsewhere doesn't block an unmount. It's detached, and lives on for its users.
- A mount on `/` is seen by every task of the view.
- An unmount removes a copy only if it's directly on a peer or follower of the named mount's parent, and everything inside it goes too. It's the parent's link that counts, so a copy that was made private still goes.
- Where an inner mount's removal spreads only within a detach's reach, it's the copy that has to be within it. So one that covers a copy of the named mount stays, though what it's on is within the reach.
- A copy that stayed for a follower's mount inside it doesn't go when that does. The drive stays busy until the follower unmounts the copy too, or is confined to somewhere else, or ends. Confining the follower again locks the copy again.
- A mask doesn't outlast a mount above it, even if it's locked. If a sandbox masks /home/ann and its host then binds /home on /home, the copy covers the mask, and the sandbox sees /home/ann again. The sandbox can only prevent that by no longer following the host there.
- A mount that arrives where there's one already goes underneath it. When a copy is removed, what covered it stays at that path.
- When a group loses its last peer, its followers follow its source, or no longer follow anything if it had none.
- A follower that's made shared starts a group of its own, and goes on following.
- A new mount is shared if it's put in a shared one, and otherwise private. A bind has its original's peers and source, even inside a follower or a private mount.
- `set_propagation` doesn't reach the mounts that are covered at its path. A fork's `:follow` and `:isolate` apply to every mount.
- `set_propagation` on `/` doesn't reach an old root that a sandbox has covered. That root goes on getting drives that no absolute path reaches, and they count toward the limit, so they can block the host. Confining the sandbox takes that root away.
- The end of a view unmounts nothing in any other.
- A confining's path names a topmost mount, and may be `/`. The other mounts leave as when a view ends, and the limit is unchanged. It's refused for a bad task or path, and then as busy if another task has the view.
- A mount that stays after a confining is handed on like any follower, if its source's last peer left.
- The refusal for a lock comes after that for a view's root, and before busy. For a bind, it comes after the checks of its paths, and before the limit. For a shut folder, it comes before that for a detached mount.
- A locked mount is still on its folder after another arrives underneath it, both for a bind that isn't recursive and for a shut folder.
- Folders are shut however their mount is detached, even by a confining or the end of a view. A locked mount that only covers a mount shuts none of its folders.
- A copy of a locked mount is locked in any view. So a confined peer's bind can give the host locked mounts, which it can remove by detaching that bind.
- If a detach reaches a copy through both a locked mount and an unlocked one, it goes as the unlocked one's copy.
- A limit counts the view's root and covered mounts, but not detached ones. A copied view starts with its parent's limit, and a limit can't be set below the view's size.
- A full follower blocks its source's mounts, and the refusal names its view.
- A mount's users are the tasks whose working folder is in it, and the holds on its folders.
- A detached tree falls apart: each mount lives only for its own users, and `..` stops at its root. Nothing can be mounted in one or bound from it.
- A hold belongs to no task. It isn't copied by a fork or ended by an exit.
- Going back is refused for an unknown task, then an unknown hold, then a mount in another view, and last for a lock. A detached mount is in no view, so it doesn't matter which one it came from.
- A hold doesn't grant its folder to a confined task, since that would break rule 10. README.md says which holds it can use, and any other is refused as locked.
- That's judged a mount at a time, so some holds are refused that rule 10 would allow. An older hold is refused if a locked mount hides it, even if the task can reach the same folders through another mount, as after a bind of /a on /a. So is one in a detached mount whose folders it only reaches through several, or whose drive came and went after the confining.
- Going back to a shut folder is refused as locked, even for a task that isn't confined. Such a task can go back to a folder that's inside a shut one.
- An empty path is refused. Names are compared byte for byte.
- An explanation gives paths as the task wrote them, and of several forks names only the last.
- A small change may take as long as going through the table, in the cases that README.md lists. So the time for many binds of a shared folder grows with the square of their number, and so does that for ending nested sandboxes from the inside out, over many followers.
