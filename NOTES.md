# Notes

## Open questions
SPEC.md is a brief, so these were decided here. Where it's silent, the package follows Linux's shared subtrees, apart from the first three.
- **Should an unmount take away a follower's own mount in the same folder?** It doesn't. It removes only copies of the mounts that it names, so a folder that a sandbox has masked stays masked.
- **Should a copy that's in use elsewhere block an unmount?** It doesn't, or any sandbox could block its host. The copy is detached, and lives on for its users.
- **Should a mount on `/` be seen?** It is, by every task of the view. That's how a sandbox gets a root of its own.
- **May a full follower block its source's mounts?** It does, since SPEC.md says that an operation over *any* view's limit changes nothing anywhere. The failure names the view.
- **Who counts as a user?** Each task whose working folder is in the mount, and each hold on a folder in it.

## Rules that must always hold
1. A drive that I attach under a shared mount shows up in all its peers and followers that show that folder, and goes away there when I unmount it, unless something is still mounted inside it there.
2. Nothing that I mount or unmount in a follower ever changes what its source sees.
3. Nothing that's mounted elsewhere ever appears in my private tree, and nothing that I mount there gets out.
4. No view ever has more mounts than its limit. An operation that's refused, for that or any other reason, changes nothing anywhere.
5. A detached mount keeps working for as long as anyone uses it, and is freed exactly when its last user leaves.
6. A path leads to the topmost mount at each step, in my own view.
7. When I ask why a mount is there, I'm told who really asked for it, and how it reached me.
