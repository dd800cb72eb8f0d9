// The currencies that her prices can be in.

pub type Currency =
  | usd
  | eur
  | gbp
  | aud
  | brl
  | cad
  | chf
  | cny
  | dkk
  | inr
  | jpy
  | krw
  | mxn
  | nok
  | nzd
  | pln
  | sek
  | zar

pub fn Currency.code(self) -> Text { @name.upper_ascii() }
