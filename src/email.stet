// An email address, in the one spelling by which it's stored and compared.

pub type Email { spelling: Text }

pub Email is Shown {
  fn text(self) -> Text { @spelling }
}

pub Email is FromText {
  misfit = "must be an email address"

  // Git accepts nearly anything as an address, so this only refuses what can't be one.
  fn read(text: Str) -> Email? {
    address = text.trim()
    (name, after) = address.cut_last('@')
    domain = try after
    if name.is_empty() or domain.is_empty() or address.size > 254 { return none }
    if address.bytes.any(byte => byte <= ' ' or byte is '<' | '>' | 0x7f) { return none }
    Email { spelling: address.lower_ascii() }
  }
}

expect Email.read(" Mei.Lin@Foundry.CN\n") == Email { spelling: "mei.lin@foundry.cn" }
expect Email.read("李梅@例子.中国") is not none
expect Email.read(each("", "mei", "@foundry.cn", "mei@", "Mei <mei@foundry.cn>", "a\0@b")) is none
