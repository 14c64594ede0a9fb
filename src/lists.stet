// What the query of a list or a checklist may hold. The library ignores a parameter that's empty or
// that it doesn't know, which would turn a search for one item into a list of them all.
import error
import format
import url
import server/db { PageRequest }
import server/http
import server/owned

// For a list that has no filters.
pub data Unfiltered is http.Query {}

const fields_of<F: http.Query>: List<Str> = format.names_of<F, http.InQuery>()

// Fails with 400 unless each parameter is one of the `others`, or is one of the filter's fields
// and has a value.
pub fn insist_on<F: http.Query>(request: http.Request, _filter: F, others: [Str] = []) {
  query = request.target().cut('?').1 else return
  for sent in url.parse_query(query) {
    if others.has(sent.name) { continue }
    if not fields_of<F>.has(sent.name) {
      fail error.with_field(error.bad_request("isn't a parameter of this route"), sent.name)
    }

    if sent.value.is_empty() {
      fail error.with_field(error.bad_request("can't be empty"), sent.name)
    }
  }
}

// Returns the page that's asked for, and fails with 400 if the query has anything else that the
// filter doesn't hold. package.stet leaves a list no other way to get its page.
pub fn page<F: http.Query, most>(
  request: http.Request,
  filter: F,
  paging: owned.Wanted<most>,
) -> PageRequest {
  insist_on(request, filter, others: ["after", "limit"])
  paging.page()
}
