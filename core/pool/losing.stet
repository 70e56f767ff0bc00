// Finds the messages that are lost, and drops them.
part of pool

// Whether a message has a lost byte, or is listed as beyond repair.
pub fn Pool.is_lost(self, id: MessageId, place: Place) -> Bool {
  proved require @holds(id, place)
  claim result == @is_lost_given(@beyond_repair, id, place)

  @beyond_repair.has(id) or @finds_lost_byte(place)
}

// Whether any byte at a place is lost. This touches no drive.
pub fn Pool.finds_lost_byte(self, place: Place) -> Bool {
  proved require @is_in_use(place.stripe) and place.is_inside(@drives.layout)
  proved require place.span.size() > 0
  claim result == @has_lost_byte(place)

  stripe = @stripes[place.stripe] else never
  repair.finds_lost_byte(@drives, stripe, place)
}

// Returns a stripe's messages that are `listed` or have a lost byte.
pub fn Pool.lost_in(self, number: Size, listed: Set<MessageId>) -> List<Resident> {
  proved require number < @stripes.size
  claim @are_the_lost_in(listed, number, result)

  stripe = @stripes[number] else return []
  residents = stripe.residents()
  var lost = List<Resident>()
  for turn, resident in residents {
    invariant records.is_in_order(lost)
    invariant every found in lost {
      @is_lost_given(listed, found.id, found.place_in(number))
        and any k in 0..turn { residents[k] == found }
    }

    invariant every k in 0..turn {
      lost.has(residents[k])
        or not @is_lost_given(listed, residents[k].id, residents[k].place_in(number))
    }

    if listed.has(resident.id) or @finds_lost_byte(resident.place_in(number)) {
      lost.push(resident)
    }
  }

  lost
}

// Takes some messages off the list of those that are beyond repair, so that they can be dropped.
// Returns the list as it was.
pub fn Pool.unlist(edit self, ids: [MessageId]) -> Set<MessageId> {
  claim identical(result, old @beyond_repair)
  claim every id: MessageId {
    @beyond_repair.has(id) == (result.has(id) and not ids.has(id))
  }

  claim identical(self, Pool { ..old self, beyond_repair: @beyond_repair })

  listed = copy @beyond_repair
  for id in ids { @beyond_repair.swap_remove(id) }
  listed
}

// Gives up a stripe's messages that are `listed` or have a lost byte, and returns them. They have
// to go together, since the others would look readable once one had gone, while its bytes were
// still in the parity.
pub fn Pool.drop_lost_in(
  edit self,
  number: Size,
  listed: Set<MessageId>,
  edit meter: Transfer,
) -> List<Resident> {
  proved require number < @stripes.size and (listed.is_empty() or not @drives.is_undamaged())
  claim (old self).are_the_lost_in(listed, number, result)
    and @has_dropped(old self, listed, number)
  claim @keeps_messages(old self) and @keeps_lost_bytes(old self) and @has_same_drives(old self)
  claim @stripes.size == old @stripes.size
  claim @live_bytes() == (old self).live_bytes() - result.sum(resident => resident.span.size())
  claim before Drives.read(_, n, _, span, _) { (old self).is_beside_a_lost_message(n, span) }
  claim before Drives.write(_, n, _, span) { (old self).is_in_a_lost_message(listed, n, span) }
  claim before Drives.correct { not (old @drives).is_undamaged() }
  claim before Drives.zero(_, n, _, span, _) { (old self).is_in_a_lost_message(listed, n, span) }

  lost = @lost_in(number, listed)
  if lost.is_empty() { return lost }
  @drop_all(number, listed, lost, edit meter)
  if @stripes[number]?.live_bytes == 0 { @reclaim(number) }
  lost
}

fn Pool.drop_all(
  edit self,
  number: Size,
  listed: Set<MessageId>,
  lost: [Resident],
  edit meter: Transfer,
) {
  proved require @is_in_use(number) and @are_the_lost_in(listed, number, lost)
  proved require listed.is_empty() or not @drives.is_undamaged()
  claim @has_dropped(old self, listed, number) and @is_in_use(number)
  claim @keeps_messages(old self) and @keeps_lost_bytes(old self) and @has_same_drives(old self)
  claim @stripes.size == old @stripes.size
  claim @live_bytes() == (old self).live_bytes() - lost.sum(resident => resident.span.size())
  claim before Drives.read(_, n, _, span, _) { (old self).is_beside_a_lost_message(n, span) }
  claim before Drives.write(_, n, _, span) { n == number and dropping.is_inside_one(span, lost) }
  claim before Drives.correct { not (old @drives).is_undamaged() }
  claim before Drives.zero(_, n, _, span, _) { n == number and dropping.is_inside_one(span, lost) }

  stripe = @stripes[number] else never
  kept = stripe.without(lost)
  flaws = dropping.drop_all(edit @drives, stripe, kept, number, lost, edit meter)
  @beyond_repair.extend(flaws.map(flaw => flaw.resident.id))
  @stripes[number] = kept
  prove @has_dropped(old self, listed, number)
  proof lost_bytes_are_kept(old self, self, listed, number)
}
