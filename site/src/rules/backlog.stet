// Merging a tab's unsaved changes with what other tabs have saved meanwhile.
part of journal

// The journal that a tab last found in storage, and that journal with all that the tab has done
// since. The second gets ahead of what's stored only while saves are failing.
pub data Backlog { stored: Journal, wanted: Journal }

// A backlog with nothing waiting to be saved.
pub fn Backlog.new(stored: Journal) -> Backlog { Backlog { stored, wanted: stored } }

// The same backlog, on top of what's in storage now.
pub fn Backlog.on_top_of(self, newest: Journal) -> Backlog {
  claim result.stored == newest and result.wanted.last_slot == @wanted.last_slot

  // A game that another tab has saved meanwhile is never replaced.
  claim every slot: Slot {
    if newest.find(slot) is some(theirs) and theirs != @stored.open(slot) {
      result.wanted.games.get(slot) == theirs
    }
  }

  // Every other game of this tab's is kept, short of damage, and none comes from anywhere else.
  claim every slot: Slot {
    is_untouched = match newest.find(slot) {
      some(theirs) => theirs == @stored.open(slot)
      none => not newest.losses.has(slot) or @stored.find(slot) is none
    }

    kept = result.wanted.games.get(slot)
    if is_untouched and @wanted.games.has(slot) {
      kept == @wanted.games.get(slot)
    } else {
      kept == @wanted.games.get(slot) or kept == newest.games.get(slot)
    }
  }

  // Neither side loses a record, even with its game, and none is made up.
  claim every site, days in @wanted.records {
    result.wanted.records.get(site) is some(best) and best <= days
  }

  claim every site, days in newest.records {
    result.wanted.records.get(site) is some(best) and best <= days
  }

  claim every site, days in result.wanted.records {
    @wanted.records.get(site) == days or newest.records.get(site) == days
  }

  // A notice that this tab has dismissed stays away, unless it has changed.
  claim result.wanted.losses
    == if newest.losses == @stored.losses { @wanted.losses } else { newest.losses }

  var games = copy newest.games, records = copy newest.records
  for slot in Slot.all {
    is_overtaken = newest.latest(slot) is some(theirs) and theirs != @stored.open(slot)
    if not is_overtaken and @wanted.games.get(slot) is some(ours) { games[slot] = ours }
  }

  for site, days in @wanted.records { records[site] = min(days, records.get(site) else days) }
  losses = if newest.losses == @stored.losses { @wanted.losses } else { newest.losses }
  Backlog {
    stored: newest,
    wanted: Journal { last_slot: @wanted.last_slot, games, records, losses },
  }
}
