# mounts

A kernel table that gives simulated processes separate views of mounted storage, as Linux's mount namespaces do. Mounts spread to peers, flow one way to followers, or stay private. It's a plain value, and touches no real disk.

Add it to a Stet program with `stet add PATH/TO/THIS/FOLDER kernel/mounts`.

```stet
import kernel/mounts { Table }

fn main() {
  var (table, host) = Table.boot("disk", limit: 1000)
  table.make_folders(host, "/media/usb")
  table.set_propagation(host, "/", :shared)  // The root starts out private.
  sandbox = table.fork(host, :follow)        // It gets the host's mounts, and sends none back.

  usb = table.add_volume("usb")
  _ = table.mount(host, usb, "/media/usb")
  Console.print(table.describe(table.resolve(sandbox, "/media/usb")))
  Console.print("{table.why(sandbox, "/media/usb")}")
}
```
```text
usb:/
task 1 mounted it on /media/usb in view 1; it flowed to a follower of group 1 in view 2
```

demo/main.stet goes on to limits and detached mounts. Build and run it with `stet build demo/main.stet -o tmp/demo && tmp/demo`.

## Calls

A *volume* is a tree of folders, such as a drive. A *view* is a tree of mounts, which one or more *tasks* have. Changes spread both ways among the shared mounts of a *peer group*, and one way to its *followers*.

| Call | What it does |
|-|-|
| `Table.boot(name, limit)` | Makes a table and its first task. |
| `fork(task, how)` | Starts a task. `:share` gives it the same view, `:copy_view` a copy whose shared mounts are peers, `:follow` a copy that only receives, and `:isolate` one that's all private. |
| `exit(task)` | Ends a task. A view ends with its last one. |
| `add_volume(name)`, `remove_volume(volume)`, `volume_name(volume)` | Plug in, unplug and name storage. |
| `make_folders(task, path)` | Makes the folders that are missing on a path. |
| `mount(task, volume, path)` | Mounts a volume. Under a shared mount, it spreads. |
| `bind(task, source, path)` | Shows a folder, with the mounts inside it, at another path too. |
| `unmount(task, path)` | Removes a mount that's idle, and its copies. |
| `detach(task, path)` | Removes a tree of mounts even if it's in use, and its copies. |
| `set_propagation(task, path, how)` | Makes a tree of mounts `:shared`, `:follower` or `:private`. Like `bind`, it takes `recursive: false` for one mount alone. |
| `set_limit(task, limit)`, `view(task)` | Set a view's mount limit, and report its size. |
| `resolve(task, path)`, `describe(location)` | Find the mount, volume and folder that a path leads to, and put that in words. |
| `why(task, path)`, `explain(mount)` | Say who asked for a mount, and how it got there, as a record that also prints. |
| `list(task)`, `path_of(mount)` | List a view's mounts with their groups, and say where one is. |
| `change_folder(task, path)`, `hold(task, path)`, `held(hold)`, `release(hold)` | Use a mount, as a working folder or an open file does. |
| `users(mount)`, `is_attached(mount)`, `mount_count(volume)` | Say what's still alive, and why. |

A call that can't be done fails with a `Refusal`, such as `:busy` or `:over_limit(view, limit)`. To give a sandbox a root of its own, bind or mount on `/`, and then `change_folder` to `/`, since a working folder stays where it was. The table has no files, links or permissions, so it's for your kernel to decide who may make each call. NOTES.md has the finer rules.

## Speed

A step of a path takes at most three hash lookups, however many mounts there are or are stacked there. These times are from one run of test/scale.stet on a four-core x86-64 machine.

| Work | Time |
|-|-|
| Resolve a random path, among 2,000 folders | 90 ns |
| The same among a million folders and 100,000 mounts | 850 ns |
| Mount or unmount, in a view of up to 100,000 mounts | 350 ns |
| Fork a view of 100,000 mounts | 17 ms |
| Mount or unmount, reaching 100,000 sandboxes | 11 ms |
| A bind that makes 3 million mounts, and the detach that removes them | 0.8 s and 2.4 s |

A change under a shared mount looks at all its peers and followers. When a group loses its last peer, it takes time for each follower that it hands on.

## What's proved

- A call that's refused leaves the whole table exactly as it was. That includes one that would pass any view's limit. Which calls are refused is only tested.
- The step that takes a user off a mount lowers its count by exactly one, and frees it just when it's detached and that was the last. The step that frees mounts never frees one that has a count or is in a view. That each task and hold is counted once is only tested.
- `release` ends its hold, and is refused just when there is no such hold. That an old id never finds a later hold is only tested.
- `resolve` never allocates.

**Checked as it runs:** no view has more mounts than its limit, no count goes below zero, and nothing follows a link to an empty slot. A bug there would panic.

**Only tested:** where mounts and unmounts spread, so also that nothing goes back to a source or into a private tree; where paths lead; the explanations; and that nothing leaks. Besides examples, thousands of random runs compare all that a caller can see with a plain model after each call, and others let a sandbox do what it likes and check that nobody else's mounts change.
