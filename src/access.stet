// Who may see what. Handlers look inside stored rows only through this module.
import server/http { SignedIn }
import server/private_rows { Private }

pub const officer_role = 1

pub fn is_officer(caller: SignedIn<Text>) -> Bool { caller.role == officer_role }

// An applicant sees their own checks, and an officer sees everyone's.
pub fn read<T: Copy + Owned>(caller: SignedIn<Text>, stored: Private<T>) -> T? {
  claim (result is not none) == (stored.owner == caller.id or caller.role == officer_role)

  stored.read(private_rows.read_as(if is_officer(caller) { stored.owner } else { caller.id }))
}
