// Who holds which device. A caller has to select a device before each operate command.
import ./device { Device }
import ./group { Unit }
import ./refusal { Refusal }

pub const lifetime = 10s

// One connection. Its number is never given to another.
pub type Caller = distinct Int

data Selection { caller: Caller, device: Device, expires: MonotonicTime }

// A selection that has expired stays here until the next one is made.
pub type Selections { held: List<Selection> = [] }
  claim every a in @held {
    every b in @held {
      if a.device.overlaps(b.device) { a.caller == b.caller }
    }
  }

pub fn Selections.new() -> Selections { Selections {} }

pub fn Selections.holds(self, caller: Caller, device: Device, now: MonotonicTime) -> Bool {
  @held.any(each => each.caller == caller and each.device == device and now < each.expires)
}

// **Rule 2.** Two callers never hold the same device, or two that move the same transformer.
pub proof fn one_holder(selections: Selections, a: Caller, b: Caller, now: MonotonicTime) {
  claim every device: Device {
    if selections.holds(a, device, now) and selections.holds(b, device, now) { a == b }
  }

  claim every unit: Unit {
    if selections.holds(a, :transformers(:together), now)
        and selections.holds(b, :transformers(:one(unit)), now) {
      a == b
    }
  }
}

// Someone else holds the device, or the group that it's in, or a transformer that's in it.
pub spec fn Selections.is_taken(self, caller: Caller, device: Device, now: MonotonicTime) -> Bool {
  any other: Caller, what: Device {
    other != caller
      and @holds(other, what, now)
      and (what == device
        or (what is :transformers(:together) and device is :transformers(_))
        or (what is :transformers(_) and device is :transformers(:together)))
  }
}

// Selecting a device that the caller already holds starts its time again.
pub fn Selections.select(edit self, caller: Caller, device: Device, now: MonotonicTime) {
  claim fails == (old self).is_taken(caller, device, now)
  claim if fails { self == old self }
  claim if succeeds {
    every time: MonotonicTime { @holds(caller, device, time) == (time < now + 10s) }
  }

  claim every who: Caller, what: Device, time: MonotonicTime {
    if time >= now and (who != caller or what != device) {
      @holds(who, what, time) == (old self).holds(who, what, time)
    }
  }

  is_taken = @held.any(each => {
    each.caller != caller and each.device.overlaps(device) and now < each.expires
  })

  prove every each in @held {
    if now < each.expires { @holds(each.caller, each.device, now) }
  }

  if is_taken { fail Refusal.selected_by_other }

  @held.retain(each => each.device != device and now < each.expires)
  @held.push(Selection { caller, device, expires: now + lifetime })
}

// This caller's selection of this device is over, and every other is as it was.
pub spec fn ended_just(
  caller: Caller,
  device: Device,
  before: Selections,
  after: Selections,
) -> Bool {
  every who: Caller, what: Device, time: MonotonicTime {
    after.holds(who, what, time)
      == (before.holds(who, what, time) and (who != caller or what != device))
  }
}

// Ends the caller's selection, to operate the device or to cancel.
pub fn Selections.use_up(edit self, caller: Caller, device: Device, now: MonotonicTime) {
  claim succeeds == (old self).holds(caller, device, now)
  claim if fails { self == old self }
  claim if succeeds { ended_just(caller, device, old self, self) }

  if not @holds(caller, device, now) { fail Refusal.not_selected }
  @held.retain(each => each.device != device)
}

pub fn Selections.release_all(edit self, caller: Caller) {
  claim every who: Caller, what: Device, time: MonotonicTime {
    @holds(who, what, time) == (who != caller and (old self).holds(who, what, time))
  }

  @held.retain(each => each.caller != caller)
}
