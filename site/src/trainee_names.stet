// How the results name a trainee. The server only sends an address where the name isn't enough.

pub fn with_email(name: Str, email: Text?) -> Text {
  if email is some(address) { "{name} ({address})" } else { name }
}
