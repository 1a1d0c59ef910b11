import ./helpers/hosts { Host, boot, layout, plug, seen }

test "tasks that share a view see each other's mounts, and it lasts until both have ended" {
  var Host { table, task } = boot()
  child = table.fork(task, :share)
  usb = plug(edit table, child, "usb", "/mnt")
  expect seen(table, task, "/mnt") == "usb:/" and table.view(task) == table.view(child)
  expect table.view(task).tasks == 2

  table.exit(child)
  expect table.is_attached(usb)
  expect table.resolve(child, "/") fails :unknown_task
  expect table.exit(child) fails :unknown_task
  table.exit(task)
  expect table.users(usb) is none
}

test "a copied view starts the same, and then goes its own way" {
  var Host { table, task } = boot()
  for (name, path) in [("jail", "/"), ("a", "/mnt"), ("b", "/mnt/in"), ("c", "/mnt")] {
    _ = plug(edit table, task, name, path)
  }

  before = "/=disk:/ /=jail:/ /mnt=a:/ /mnt=c:/ /mnt/in=b:/"
  child = table.fork(task, :copy_view)
  expect layout(table, child) == before and table.view(child).id != table.view(task).id

  table.unmount(child, "/mnt")
  _ = plug(edit table, child, "d", "/mnt/in")
  expect layout(table, child) == "/=disk:/ /=jail:/ /mnt=a:/ /mnt/in=b:/ /mnt/in=d:/"
  expect layout(table, task) == before
}

test "a child works in its own copy of its parent's working folder" {
  var Host { table, task } = boot()
  usb = plug(edit table, task, "usb", "/mnt")
  table.change_folder(task, "/mnt")
  child = table.fork(task, :copy_view)
  expect table.resolve(child, ".") == table.resolve(child, "/mnt")
  expect table.users(usb) == 1 and table.users(table.resolve(child, ".").mount) == 1
}

test "a child that's forked in a detached mount is another of its users" {
  var Host { table, task } = boot()
  usb = plug(edit table, task, "usb", "/mnt")
  table.change_folder(task, "/mnt")
  table.detach(task, "/mnt")
  child = table.fork(task, each(:share, :copy_view))
  expect table.users(usb) == 2
  table.exit(task)
  expect table.users(usb) == 1 and seen(table, child, ".") == "usb:/"
  table.exit(child)
  expect table.users(usb) is none
}

test "a hold outlives its task and its view" {
  var Host { table, task } = boot()
  child = table.fork(task, :copy_view)
  usb = plug(edit table, child, "usb", "/mnt")
  hold = table.hold(child, "/mnt")
  table.exit(child)
  expect not table.is_attached(usb) and table.describe(table.held(hold)) == "usb:/"
  table.release(hold)
  expect table.users(usb) is none
}

test "each view has its own limit, which can't be set below its size" {
  var Host { table, task } = boot(limit: 2)
  _ = plug(edit table, task, "usb", "/mnt")
  child = table.fork(task, :copy_view)
  expect plug(edit table, child, "card", "/mnt") fails :over_limit(_, 2)
  expect table.set_limit(child, 1) fails :over_limit(_, 1)

  table.set_limit(child, 3)
  _ = plug(edit table, child, "card", "/mnt")
  expect table.view(child).mounts == 3 and table.view(task).limit == 2
}

test "a listing names the mount that each is directly on" {
  var Host { table, task } = boot()
  disk = table.resolve(task, "/").mount
  first = plug(edit table, task, "first", "/mnt")
  _ = plug(edit table, task, "second", "/mnt")
  infos = table.list(task)
  expect infos.size == 3 and infos[0].parent is none and infos[0].users == 1
  expect infos[1].parent == disk and infos[2].parent == first
}
