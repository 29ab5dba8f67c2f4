// The capacitors on the bus. A closed one supplies reactive power that the line would have to
// carry.
import ./breaker { Breaker }
import ./refusal { Refusal }

pub const mvar_each = 5

pub type Capacitor = c1 | c2 | c3

pub type Capacitors { breakers: [Breaker; 3] = [:open; 3] }

pub fn Capacitors.new() -> Capacitors { Capacitors {} }

pub fn Capacitors.breaker(self, capacitor: Capacitor) -> Breaker { @breakers[Int(capacitor)] }

pub fn Capacitors.mvar(self) -> Int { mvar_each * @breakers.count(breaker => breaker is :closed) }

pub fn Capacitors.switch(edit self, capacitor: Capacitor, to: Breaker) {
  if @breaker(capacitor) == to { fail Refusal.already_so }
  @breakers[Int(capacitor)] = to
}
