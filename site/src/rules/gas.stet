// The mountain's account of its gas. The only way out is into a plume, which the page draws.
import ./plume { Plume }
import ./units { Count }

// The ways out are four vents, numbered from 0, and then the crater.
pub type Outlet = Int where 0 <= it <= 4
pub const crater: Outlet = 4

pub type Gas {
  pub readonly entered: Count,
  pub readonly inside: Count,
  pub readonly plumes: List<Plume>,
}
  claim @plumes.size == 5
  claim @entered == @inside + @plumes.sum(plume => plume.escaped)

pub fn Gas.new(amount: Count) -> Gas {
  Gas { entered: amount, inside: amount, plumes: List.filled(5, Plume()) }
}

pub fn Gas.escaped(self) -> Int {
  claim @entered == @inside + result

  @plumes.sum(plume => plume.escaped)
}

pub fn Gas.admit(edit self, amount: Count) {
  claim @entered == old @entered + amount and @inside == old @inside + amount

  @entered += amount
  @inside += amount
}

// Lets out as much of `wanted` as there is.
pub fn Gas.release(edit self, outlet: Outlet, wanted: Count) {
  claim @entered == old @entered and @inside == max(0, old @inside - wanted)
  claim @plumes[outlet].jet - old @plumes[outlet].jet == old @inside - @inside
  claim @plumes[outlet].is_fed(old @plumes[outlet])
  claim every other: Outlet { other == outlet or @plumes[other] == old @plumes[other] }

  amount = min(wanted, @inside)
  @inside -= amount
  @plumes[outlet].receive(amount)
}

pub fn Gas.drift(edit self, now: Count, blows_rings: Bool) {
  claim @entered == old @entered and @inside == old @inside
  claim every outlet: Outlet {
    @plumes[outlet].escaped == old @plumes[outlet].escaped
      and @plumes[outlet].shows_all_since(old @plumes[outlet], now)
  }

  for edit plume in @plumes { plume.drift(now, blows_rings) }
}
