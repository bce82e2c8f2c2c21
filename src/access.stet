// Who may see what. Handlers look inside stored rows only through this module.
import error
import server/http { SignedIn }
import server/private_rows { Private }
import ./state { Check }
import ./turns { Asker }

pub const officer_role = 1

pub fn is_officer(caller: SignedIn<Text>) -> Bool { caller.role == officer_role }

pub fn as_asker(caller: SignedIn<Text>) -> Asker {
  if is_officer(caller) { :officer } else { :applicant(caller.id) }
}

// An applicant sees their own checks, and an officer sees everyone's.
pub fn read_check(caller: SignedIn<Text>, stored: Private<Check>) -> Check? {
  claim (result is not none) == (stored.owner == caller.id or caller.role == officer_role)

  stored.read(private_rows.read_as(if is_officer(caller) { stored.owner } else { caller.id }))
}

// The registry's own answer may have private fields, such as owners' names.
pub fn read_registry_body(caller: SignedIn<Text>, stored: Private<List<u8>>) -> List<u8> {
  claim succeeds == (caller.role == officer_role)

  if not is_officer(caller) {
    // Someone else's gets 404, as if it didn't exist.
    if stored.owner != caller.id { fail error.not_found() }
    fail error.forbidden("Only an officer may see the registry's own answer.")
  }

  stored.read(private_rows.read_as(stored.owner)) else panic("a row's owner can read it")
}
