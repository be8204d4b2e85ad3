// What the repairer has confirmed about the pump's power. It's never saved.
import ./fault_table { Condition }

pub type Power = unconfirmed | on | off

pub table Power.allows(self, condition: Condition) -> Bool {
  _    | :anytime             => true
  :on  | :live                => true
  :off | :isolated or :lifted => true
  _    | _                    => false
}
