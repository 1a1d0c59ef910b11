import system { FakeLog, FakeStdout }

test "the demo tells its story" {
  var stdout = FakeStdout.new()
  code = with Console = edit stdout, Log = FakeLog.new() { main() }
  expect code == 0
  expect stdout.out.utf8_lossy().lines() == [
    "The sandbox hides /home.",
    "  the sandbox sees scratch:/ at /home",
    "  the host sees disk:/home at /home",
    "The host mounts a drive.",
    "  the sandbox sees usb:/ at /media/usb",
    "  because task 1 mounted it on /media/usb in view 1; it flowed to a follower of group 1 in view 2",
    "  the vault sees disk:/media/usb at /media/usb",
    "The sandbox is full, and the host tries another.",
    "  refused: view 2 would have more mounts than its limit of 3",
    "  the host sees disk:/media/card at /media/card",
    "The host unmounts the drive, which the sandbox has open.",
    "  the sandbox sees disk:/media/usb at /media/usb",
    "  mounts of the drive that are alive: 1",
    "  and once it's closed: 0",
    "The sandbox masks /media/card, and is confined to /media.",
    "  the sandbox sees disk:/media at /..",
    "  the sandbox sees scratch:/ at /card",
    "  it can't unmount that: a mount there is locked",
  ]
}
