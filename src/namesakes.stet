// Finds the trainees whom a name isn't enough to tell apart, so that editors are shown their
// addresses too.
import unicode
import server/backend { Staff }
import server/members { Members }
import ./access
import ./account
import ./state { State }
import ./wording

// By trainee id, the address of each who shares a name with another who has started this drill.
pub fn emails(db: State, accounts: Members, editor: Staff, id: Str) -> Map<Text, Text> {
  var ids_by_name = Map<Text, List<Text>>()
  for (trainee_id, _) in access.all_runs(db, editor, id) {
    ids_by_name.get_or_insert(bare_name(account.name_of(db, trainee_id)), []).push(trainee_id)
  }

  var found = Map<Text, Text>()
  for _, ids in ids_by_name {
    if ids.size < 2 { continue }
    for trainee_id in ids {
      if accounts.get(trainee_id) is some(member) { found[trainee_id] = member.name }
    }
  }

  found
}

// Sets aside case and spacing, including any that can't be seen.
fn bare_name(name: Str) -> Text {
  var bare = ""
  for char in name.chars {
    if not char.is_space() and not unicode.is_default_ignorable(char) { bare.push_char(char) }
  }

  wording.caseless(bare)
}
