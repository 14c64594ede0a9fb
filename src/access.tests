// For a test that calls a query itself, with no request.
pub fn office_user() -> User { User { id: 1, role: :office } }
