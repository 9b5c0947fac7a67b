// A member's role, which is saved with their account. Each may do all that a lower one may, and
// "staff" means a librarian or an admin.
pub const patron_role = 0
pub const librarian_role = 1
pub const admin_role = 2
