// Comparing two contexts.
part of strata

// How one context stands to another, with the chain that says so.
pub type Order =
  | itself
  | one_deposit(List<Size>)  // from the second to the first
  | earlier(List<Size>)
  | later(List<Size>)
  | in_loop(List<Size>)   // from the first to the second and back
  | doubtful(List<Size>)  // one way only, but through a disputed step
  | unconnected

pub fn Strata.compare(self, a: Size, b: Size) -> Order {
  require a < @count() and b < @count()
  claim (result is :itself) == (a == b)
  claim (result is :one_deposit(_)) == (a != b and @are_one_deposit(a, b))
  claim (result is :earlier(_)) == @is_before(a, b)
  claim (result is :later(_)) == @is_before(b, a)
  claim if a != b and @puts_below(a, b) and @puts_below(b, a) {
    result is :in_loop(_) | :earlier(_) | :later(_)
  }

  claim if result is :one_deposit(chain) { connects(@same.all, chain, b, a) }
  claim if result is :earlier(chain) { connects(@recorded.all, chain, a, b) }
  claim if result is :later(chain) { connects(@recorded.all, chain, b, a) }
  claim if result is :earlier(chain) | :later(chain) {
    is_chain(@trusted.all, chain) and takes_any(chain, @relations)
  }

  claim if result is :in_loop(chain) { @is_loop(chain, a) and chain.has(b) }
  claim if result is :doubtful(chain) {
    (connects(@recorded.all, chain, a, b) or connects(@recorded.all, chain, b, a))
      and takes_any(chain, @relations)
  }

  // The harm: no chain speaks against an answer, unless it needs a disputed "same as".
  claim if result is :later(_) { not leads_to(@firm(), a, b) }
  claim if result is :earlier(_) { not leads_to(@firm(), b, a) }
  claim if result is :one_deposit(_) { not @puts_below(a, b) and not @puts_below(b, a) }
  claim if result is :unconnected {
    not leads_to(@recorded.all, a, b) and not leads_to(@recorded.all, b, a)
  }

  proof how_two_stand(self, a, b)
  proof how_two_stand(self, b, a)
  if a == b { return :itself }
  across = @same.chain(b, a)
  if across is some(chain) and not @looped[a] { return :one_deposit(chain) }
  if @trusted_chain(a, b) is some(chain) { return :earlier(chain) }
  if @trusted_chain(b, a) is some(chain) { return :later(chain) }
  if across is some(chain) { return :in_loop(@loop_across(a, b, chain)) }
  match (@recorded_chain(a, b), @recorded_chain(b, a)) {
    (some(there), some(back)) => :in_loop(there + back[1..])
    (some(chain), none) | (none, some(chain)) => :doubtful(chain)
    (none, none) => :unconnected
  }
}

fn Strata.trusted_chain(self, lower: Size, upper: Size) -> List<Size>? {
  require lower < @count() and upper < @count() and lower != upper
  proved require not @are_one_deposit(lower, upper)
  claim (result is not none) == @is_before(lower, upper)
  claim if result is some(found) {
    connects(@recorded.all, found, lower, upper)
      and is_chain(@trusted.all, found)
      and takes_any(found, @relations)
  }

  found = try @trusted.chain(lower, upper)
  proof rises_or_stays_in_deposit(self, found)
  found
}

fn Strata.recorded_chain(self, lower: Size, upper: Size) -> List<Size>? {
  require lower < @count() and upper < @count()
  proved require not leads_to(@same.all, lower, upper)
  claim (result is not none) == leads_to(@recorded.all, lower, upper)
  claim if result is some(found) {
    connects(@recorded.all, found, lower, upper) and takes_any(found, @relations)
  }

  found = try @recorded.chain(lower, upper)
  prove if not takes_any(found, @relations) { leads_to(@same.all, lower, upper) } by {
    chains.chain_leads(@same.all, found)
  }

  found
}

// A loop through two contexts that disputed "same as" steps join, which lead `back` from b to a.
// There and back by those alone wouldn't be a loop.
fn Strata.loop_across(self, a: Size, b: Size, back: [Size]) -> List<Size> {
  proved require connects(@same.all, back, b, a)
  claim @is_loop(result, a) and result.has(b)

  up = @rising_chain(a, b) else panic("they're in a loop")
  down = @rising_chain(b, a) else panic("they're in a loop")
  proof chains.chain_turns_round(@same.all, back)
  if up.size <= down.size { up + back[1..] } else { back.reversed() + down[1..] }
}
