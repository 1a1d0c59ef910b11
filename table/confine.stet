// Giving a view a root of its own.

part of mounts

// Makes the topmost mount at a path the root of the task's view, and moves the task there. Every
// mount that isn't inside it leaves the view, as if that had ended, and the rest are locked for
// good. It's refused as busy if another task has the same view.
pub fn Table.confine(edit self, task: TaskId, path: Str) fails Refusal {
  top = @mount_at(task, path)
  view = @tasks.at(@find_task(task)).view
  if @views.at(view).task_count > 1 { fail :busy }

  @move_task(@find_task(task), @root_place(top))
  if top != @root_of(view) { @replace_root(view, top) }
  @lock_tree(top)
}

// Once `top` is out of its stack, the old root's tree is just what has to leave.
fn Table.replace_root(edit self, view: Slot<View>, top: Slot<Mount>) {
  @unlink(top)
  @detach_all(@subtree(@root_of(view)).map(branch => branch.mount))
  @views.at(view).root = top
}

fn Table.lock_tree(edit self, top: Slot<Mount>) {
  for branch in @subtree(top) {
    edit mount = @mounts.at(branch.mount)
    (mount.is_locked, mount.may_have_locks) = (true, true)
  }
}
