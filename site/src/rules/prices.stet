// A price that's typed with its currency's sign.
import unicode
import ./currency { Currency }

// How each is written at home. "kr." comes first, or "kr.40" would be forty hundredths.
table home_signs(currency: Currency) -> List<Text> {
  :usd or :aud or :cad or :mxn or :nzd => ["$"]
  :eur                                 => ["€"]
  :gbp                                 => ["£"]
  :brl                                 => ["R$"]
  :chf                                 => ["Fr."]
  :cny or :jpy                         => ["¥"]
  :dkk or :nok or :sek                 => ["kr.", "kr"]
  :inr                                 => ["₹"]
  :krw                                 => ["₩"]
  :pln                                 => ["zł"]
  :zar                                 => ["R"]
}

// The number, if it has the currency's sign on one side and nothing on the other. `written_sign` is
// the one that the page writes, such as "CA$".
pub fn without_sign(typed: Str, currency: Currency, written_sign: Str) -> Text? {
  text = unicode.trim(typed)
  for sign in home_signs(currency) + [written_sign] {
    rest = unicode.trim(text.strip_prefix(sign) else text.strip_suffix(sign) else continue)
    if is_bare(rest) { return rest }
  }

  none
}

fn is_bare(number: Str) -> Bool {
  chars = number.chars.list()
  [chars.first(), chars.last()].all(
    end => end is some(c) and (unicode.is_digit(c) or c is '.' | ',')
  )
}
