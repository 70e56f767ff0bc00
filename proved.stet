// The spec's rules over a store's whole life, proved of the calls that a user makes. Users can't
// import this file.
import ./core/checksum { are_alike }
import ./stripes { MessageId, Percent, Store, TooManyMissing }

// Every call that can change a store.
pub type Step =
  | put(List<u8>)
  | get(MessageId)
  | get_range(MessageId, Int, Int)
  | delete(MessageId)
  | consolidate(Percent, Size?)
  | fail_drive(Int)
  | unplug_drive(Int)
  | plug_in_drive(Int)
  | drop_lost
  | drop_lost_for(Int)
  | rebuild_drive(Int)
  | damage(Int, Int, Int, u8)
  | scrub(Int?)

fn Step.is_a_drop(self) -> Bool { self is :drop_lost | :drop_lost_for(_) }

// With no damage, whatever was done to a store before a message was put, and whatever is done
// afterward short of deleting it, or dropping it once it's lost, it reads back exactly. The read is
// only refused if it's lost, and so more than two drives are missing.
pub fn a_message_reads_back(take store: Store, message: [u8], steps: [Step]) -> Bool {
  claim result or not (old store).is_undamaged()

  id = store.put(message) catch _ { return true }
  for step in steps {
    invariant store.message(id) == message and store.is_undamaged() == (old store).is_undamaged()

    if step is :damage(_, _, _, _) { continue }
    if step is :delete(deleted) and deleted == id { continue }
    if step.is_a_drop() and store.lost_messages().has(id) { continue }
    take_step(edit store, step)
  }

  is_lost = store.lost_messages().has(id)
  found = store.get(id) catch _ { return is_lost and store.missing_drives().size > 2 }
  found is some(bytes) and bytes == message
}

// Whatever is damaged, and whatever else is done, a get only returns bytes that have the checksums
// of the message that was put.
pub fn damage_is_never_served(take store: Store, message: [u8], steps: [Step]) -> List<u8>? {
  claim if result is some(bytes) { are_alike(bytes, message) }

  id = store.put(message) catch _ { return none }
  for step in steps {
    invariant store.has_given_out(id)
      and (store.message(id) is none or store.message(id) == message)

    take_step(edit store, step)
  }

  store.get(id) catch _ { none }
}

// With no damage, whatever drives have failed, dropping the lost messages lets every one be
// rebuilt. Then the store again survives any two failures, with each message that could be read
// before.
pub fn a_store_recovers(take store: Store, id: MessageId, first: Int, second: Int) -> Bool {
  claim result or not (old store).is_undamaged()

  readable = store.get(id) catch _ { none }
  _ = store.drop_lost()
  missing = store.missing_drives()
  for turn, drive in missing {
    invariant store.is_undamaged() == (old store).is_undamaged()
    invariant if store.is_undamaged() { store.has_lost_nothing() and store.message(id) == readable }
    invariant every other: Int {
      if store.is_missing(other) {
        any k in turn..missing.size { missing[k] == other }
      }
    }

    store.rebuild_drive(drive) catch _ { return false }
  }

  if not store.missing_drives().is_empty() { return false }
  store.fail_drive(first) catch _ {}
  store.fail_drive(second) catch _ {}
  found = store.get(id) catch _ { return false }
  found == readable
}

// With no damage, a message that could be read still can be after a drive is plugged in, or after
// that's refused.
pub fn plugging_in_costs_no_message(take store: Store, id: MessageId, drive: Int) -> Bool {
  claim result or not (old store).is_undamaged()

  readable = store.get(id) catch _ { return true }
  store.plug_in_drive(drive) catch _ {}
  found = store.get(id) catch _ { return false }
  found == readable
}

// Nothing brings a deleted message back, or gives its id to another.
pub fn a_deleted_message_stays_gone(take store: Store, id: MessageId, steps: [Step]) -> Bool {
  claim result

  was_there = store.delete(id) catch e {
    return e is not TooManyMissing(_) or store.missing_drives().size > 2
  }

  if not was_there { return true }
  for step in steps {
    invariant store.has_given_out(id) and store.message(id) is none

    take_step(edit store, step)
  }

  found = store.get(id) catch _ { return false }
  found is none
}

// A call that's refused is passed over.
fn take_step(edit store: Store, step: Step) {
  claim step is :damage(_, _, _, _) or store.is_undamaged() == (old store).is_undamaged()
  claim every id: MessageId {
    if (old store).has_given_out(id) {
      store.has_given_out(id)
        and (store.message(id) == (old store).message(id)
          or (step is :delete(deleted) and deleted == id and store.message(id) is none)
          or (step.is_a_drop() and (old store).is_lost(id) and store.message(id) is none))
    }
  }

  {
    match step {
      :put(message) => _ = store.put(message)
      :get(id) => _ = store.get(id)
      :get_range(id, start, end) => _ = store.get_range(id, start, end)
      :delete(id) => _ = store.delete(id)
      :consolidate(percent, limit) => _ = store.consolidate(percent, limit)
      :fail_drive(drive) => store.fail_drive(drive)
      :unplug_drive(drive) => store.unplug_drive(drive)
      :plug_in_drive(drive) => store.plug_in_drive(drive)
      :drop_lost => _ = store.drop_lost()
      :drop_lost_for(drive) => _ = store.drop_lost_for(drive)
      :rebuild_drive(drive) => store.rebuild_drive(drive)
      :damage(stripe, column, offset, mask) => store.damage(stripe, column, offset, mask)
      :scrub(stripe) => _ = store.scrub(stripe)
    }
  } catch _ {}
}
