// A host starts a sandbox that hides /home, and still notices a drive that's plugged in later.
// Then it's confined to a root of its own.

import mounts { Table, TaskId }

fn show(table: Table, who: Str, task: TaskId, path: Str) {
  Console.print("  {who} sees {table.describe(table.resolve(task, path))} at {path}")
}

fn main() {
  var (table, host) = Table.boot("disk", limit: 1000)
  for path in ["/home/ann", "/media/usb", "/media/card"] { table.make_folders(host, path) }
  table.set_propagation(host, "/", :shared)
  sandbox = table.fork(host, :follow)
  vault = table.fork(host, :isolate)

  Console.print("The sandbox hides /home.")
  scratch = table.add_volume("scratch")
  _ = table.mount(sandbox, scratch, "/home")
  show(table, "the sandbox", sandbox, "/home")
  show(table, "the host", host, "/home")

  Console.print("The host mounts a drive.")
  usb = table.add_volume("usb")
  _ = table.mount(host, usb, "/media/usb")
  show(table, "the sandbox", sandbox, "/media/usb")
  Console.print("  because {table.why(sandbox, "/media/usb")}")
  show(table, "the vault", vault, "/media/usb")

  Console.print("The sandbox is full, and the host tries another.")
  table.set_limit(sandbox, 3)
  card = table.add_volume("card")
  _ = table.mount(host, card, "/media/card") catch refusal { Console.print("  refused: {refusal}") }
  show(table, "the host", host, "/media/card")

  Console.print("The host unmounts the drive, which the sandbox has open.")
  open_folder = table.hold(sandbox, "/media/usb")
  table.unmount(host, "/media/usb")
  show(table, "the sandbox", sandbox, "/media/usb")
  Console.print("  mounts of the drive that are alive: {table.mount_count(usb)}")
  table.release(open_folder)
  Console.print("  and once it's closed: {table.mount_count(usb)}")

  Console.print("The sandbox masks /media/card, and is confined to /media.")
  table.set_limit(sandbox, 10)
  _ = table.bind(sandbox, "/media", "/media")
  _ = table.mount(sandbox, scratch, "/media/card")
  table.confine(sandbox, "/media")
  for path in ["/..", "/card"] { show(table, "the sandbox", sandbox, path) }
  table.unmount(sandbox, "/card") catch refusal {
    Console.print("  it can't unmount that: {refusal}")
  }
}
