// Reads the query string of a route that searches cells.
import error
import format
import url
import server/http

// Ignoring a parameter such as `centering` or `group` would quietly answer another question. Those
// are refused first, so that a misspelled `gamma` is named, and not just reported as missing.
pub fn read_strictly<T: http.Input + format.Coded<http.InQuery>>(
  request: http.Request,
  query: http.Later<T>,
) -> T {
  known = format.names_of<T, http.InQuery>() catch _ { panic("a query is a record") }
  (_, sent) = request.target().cut('?')
  for parameter in url.parse_query(sent else "") {
    if not known.has(parameter.name) {
      fail error.with_field(error.bad_request("isn't a known parameter"), parameter.name)
    }
  }

  query.read()
}
