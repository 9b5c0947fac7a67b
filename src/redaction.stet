// Makes a relay's reply fit for the log. It may quote the mail, whole or cut short, in any case, or
// as it was encoded.
import unicode

// Returns `reply` with "…" in place of each word that may be from `secret`.
pub fn redact(reply: Str, secret: Str) -> Text {
  hidden = terms(secret)
  reply.words().map(word => if is_harmless(word, hidden) { word } else { "…" }).join(" ")
}

// A mail's encodings use "=". A word that has one, or has no terms or isn't ASCII, can't be
// compared.
fn is_harmless(word: Str, hidden: [Text]) -> Bool {
  found = terms(word)
  word.is_ascii()
    and not word.has('=')
    and not found.is_empty()
    and found.all(term => not hidden.any(other => is_part(term, other) or is_part(other, term)))
}

// One or two letters are part of too many words to tell anything.
fn is_part(part: Str, whole: Str) -> Bool {
  part == whole or (part.size >= 3 and whole.contains(part))
}

// Stops are kept inside a term, so that the status "5.1.1" isn't taken for volume 5.
fn terms(text: Str) -> List<Text> {
  unicode
    .split_where(text.lower_ascii(), c => c is not 'a'..='z' | '0'..='9' | '.')
    .map(term => copy term.trim_chars("."))
    .filter(term => not term.is_empty())
}

expect redact("5.1.1 no such user\nhere", "Noragami 5") == "5.1.1 no such user here"
expect redact("<SAGA.txt> or \"Sag... or 7.5, spam", "Saga 7.5") == "… or … or … spam"
expect redact("banned: ???, Pok=C3=A9 Pok??mon Pokémon", "??? Pokémon") == "banned: … … … …"

test "a secret that's quoted whole leaves nothing of itself" (secret: Text) {
  expect redact("<{secret}>", secret).words().all(word => word == "…")
}
