// For a test that calls a query itself, with no request.
pub fn office_user() -> User { User { id: 1, role: :office } }
pub fn firm_user(id: Int) -> User { User { id, role: :subscriber } }
pub fn office_buyer() -> Buyer { Buyer { user: office_user() } }
