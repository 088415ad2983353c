// The library ignores a query's unknown names, so a typing slip would quietly change the question.
import error
import format
import url
import server/http { Query }
import server/owned

// A list's `after` and `limit`.
pub type Paging = owned.Wanted<500>

// An input that refuses any parameter but those of these two queries, as a body's unknown field is
// refused. Take it before them, so that a slip is named ahead of the parameter that it left out.
pub type Only<One: Query, Other: Query = Nothing> {}

pub data Nothing is Query {}

const names_in<Q: Query>: List<Str> = format.names_of<Q, http.InQuery>()

pub Only<One: Query, Other: Query> is http.Input {
  source = :query
  fn read(request: http.Request, _name: Str) -> Only<One, Other> {
    for given in url.parse_query(request.target().cut('?').1 else "") {
      if names_in<One>.has(given.name) or names_in<Other>.has(given.name) { continue }
      unknown = error.bad_request("isn't a known field", code: "unknown_name")
      fail error.with_field(unknown, given.name)
    }

    Only {}
  }
}
