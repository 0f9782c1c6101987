// The smoke above one opening in the mountain. Gas gathers in a jet at the mouth, breaks off as a
// puff, and fades only after it has been in the sky for some time.
import ./units { Count, ticks_per_second }

pub const puff_lifetime: Int = 5 * ticks_per_second
const gathering_time = 22

pub data Puff { born: Count, gas: Count, is_ring: Bool }

pub type Plume {
  pub readonly escaped: Count = 0,
  pub readonly jet: Count = 0,
  pub readonly puffs: List<Puff> = [],
  faded: Count = 0,
  jet_age: Count = 0,
  is_after_silence: Bool = true,
}
  claim @escaped == @jet + @puffs.sum(puff => puff.gas) + @faded

pub fn Plume.new() -> Plume {
  claim result.escaped == 0

  Plume {}
}

// All the gas that has escaped since `earlier` has joined the jet, and the puffs are as they were.
pub spec fn Plume.is_fed(self, earlier: Plume) -> Bool {
  @jet == earlier.jet + @escaped - earlier.escaped and @puffs == earlier.puffs
}

// The jet that `earlier` had, with all that has escaped since, is still the jet or else a puff
// that was born just now. And no puff has gone that's less than five seconds old.
pub spec fn Plume.shows_all_since(self, earlier: Plume, now: Int) -> Bool {
  due = earlier.jet + @escaped - earlier.escaped
  (@jet == due or (@puffs.last() is some(newest) and newest.gas == due and newest.born == now))
    and every puff in earlier.puffs { now - puff.born >= 5 * ticks_per_second or @puffs.has(puff) }
}

pub fn Plume.receive(edit self, gas: Count) {
  claim @escaped == old @escaped + gas and @jet == old @jet + gas

  @escaped += gas
  @jet += gas
}

// Moves the smoke on by a tick. If `blows_rings`, the first puff after a silence is a ring.
pub fn Plume.drift(edit self, now: Count, blows_rings: Bool) {
  claim @escaped == old @escaped

  // A jet only goes by becoming a puff, and no puff goes before there has been time to see it.
  claim @shows_all_since(old self, now)

  @fade(now)
  if @jet == 0 {
    @is_after_silence = true
    return
  }

  @jet_age += 1
  if @jet_age < gathering_time { return }
  @puffs.push(Puff { born: now, gas: @jet, is_ring: blows_rings and @is_after_silence })
  @jet = 0
  @jet_age = 0
  @is_after_silence = false
}

fn Plume.fade(edit self, now: Count) {
  if @puffs.size > 0 and now - @puffs[0].born >= puff_lifetime { @faded += @puffs.remove(0).gas }
}
