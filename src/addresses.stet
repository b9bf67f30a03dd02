// Which spellings of an email address belong to one person.
import unicode

// Two addresses have the same key just if they sign in to the same account. Sign-in ignores case,
// and how an accent was typed. But if an address has a character that would then pass for ASCII, as
// the Kelvin sign would for k, it ignores only the case of ASCII letters.
pub fn address_key(email: Str) -> Text {
  for character in email.chars {
    if character > '\u{7f}' and folded("{character}").size == 1 { return email.lower_ascii() }
  }

  folded(email)
}

// `unicode.name_key` won't do, since it takes ß for ss.
fn folded(text: Str) -> Text { unicode.nfc(unicode.fold_simple(unicode.nfc(text))) }

expect address_key(each("ZOË@Example.com", "zoe\u{308}@example.com")) == "zoë@example.com"
expect address_key("\u{212a}IM@example.com") == "\u{212a}im@example.com"
