// For other modules' tests.
pub fn with_first_closed(count: Size) -> Capacitors {
  var capacitors = Capacitors()
  for capacitor in Capacitor.all[..count] { capacitors.switch(capacitor, :closed) }
  capacitors
}
