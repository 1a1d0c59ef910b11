// The volumes that can be mounted.

part of mounts

// Adds an empty volume, such as a drive that has just been plugged in. The name is only a label.
pub fn Table.add_volume(edit self, name: Str) -> VolumeId {
  slot = @storage.add(Storage { volume: Volume.new(name) })
  @storage.id_of(slot)
}

pub fn Table.volume_name(self, volume: VolumeId) -> Str fails Refusal {
  @storage.at(@find_storage(volume)).volume.name
}

// Returns how many mounts of a volume are alive, in any view or detached. At 0, it's safe to
// unplug.
pub fn Table.mount_count(self, volume: VolumeId) -> Size fails Refusal {
  @storage.at(@find_storage(volume)).mount_count
}

// Forgets a volume and its folders. It's refused while any mount of the volume is alive.
pub fn Table.remove_volume(edit self, volume: VolumeId) fails Refusal {
  if @mount_count(volume) > 0 { fail :busy }
  _ = @storage.remove(@find_storage(volume))
}

fn Table.find_storage(self, volume: VolumeId) -> Slot<Storage> {
  @storage.find(volume) else fail Refusal.unknown_volume
}

inline fn Table.storage_of(self, mount: Slot<Mount>) -> edit Storage {
  @storage.at(@mounts.at(mount).storage)
}

inline fn Table.volume_of(self, mount: Slot<Mount>) -> edit Volume { @storage_of(mount).volume }

// Returns those of some mount points in a mount's volume that are inside one of the list's masks.
fn Table.masked_in(self, mount: Slot<Mount>, points: [Point]) -> Set<Folder> {
  Storage { volume, mount_points, .. } = @storage_of(mount)
  mount_points.masked(volume, points)
}
